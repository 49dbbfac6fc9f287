import test_tabs { BrowserTab, css }
import ./helpers { Course, menu_kitchen, pie, soup, stew, stew_kitchen }
import ./kitchen { Kitchen }
import ./page_helpers { enter, go_to, open_kitchen }
import ./service { Recipe }

with test_tabs

// One batch does best with four trays, which earn $20 on a quiet day and $120 on a busy one.
fn open_quiet_or_busy() -> BrowserTab { open_kitchen(stew_kitchen([(20, false), (40, false)])) }

test "the backup has a price, a rule and a comparison" {
  tab = open_quiet_or_busy()
  expect tab.is_visible("Cook 4 trays") and tab.is_visible("A backup batch is worth $18.00 a day")
  expect tab.has_text(css(".offer"), "Start with 2 trays and keep a backup, to earn $18.00 more.")
  expect tab.texts(css("#backup li > *")) == [
    "Before service", "Start with 2 trays", "Keep 2 more ready to cook.",
    "40 minutes in", "Sold 13 or more?", "Then put 2 trays in the oven.",
    "50 minutes in", "Serve the backup", "You’ll cook it on 50% of days.",
  ]
  expect tab.texts(css("#backup .after")) == ["$88.00", "30.0", "0.0", "0%"]
  expect tab.texts(css("#backup .before"))
    == ["$70.00", "30.0", "10.0", "0%"].map(it => "{it} with one batch")
}

test "a backup is priced for the count that's tried, too" {
  tab = open_quiet_or_busy()
  expect tab.is_visible("If you start with 4 trays instead, a backup adds nothing.")
  tab.click("Try 3 trays")
  expect tab.has_text(
    css(".alternative"),
    "3 trays instead, a backup adds $13.00: cook 1 more if you’ve sold 13 ",
  )
}

test "a slow backup needs a larger first batch" {
  tab = open_quiet_or_busy()

  // On a busy day, 30 diners come before it's ready.
  enter(tab, "Cooking takes min", "35")
  expect tab.is_visible("Start with 3 trays") and tab.is_visible("Then put 1 tray in the oven.")
  expect tab.is_visible("A backup batch is worth $8.00 a day")
}

test "a backup that's dear or late is worth nothing" {
  tab = open_quiet_or_busy()
  enter(tab, "Extra cost a batch", "50")
  expect tab.is_visible("A backup batch wouldn’t pay") and tab.count(css(".offer")) == 0
  enter(tab, "Count sales after min", "60")
  enter(tab, "Service lasts min", "70")
  expect tab.is_visible("It wouldn’t be ready before service ends.")
}

test "the offer of a backup says if it would sell out more often" {
  expect not open_quiet_or_busy().has_text(css(".offer"), "sell out more often")

  // Four trays feed everyone, but two trays leave the 21st diner without.
  tab = open_kitchen(stew_kitchen([(21, false), (40, false)]))
  expect tab.has_text(css(".offer"), "sell out more often")
}

test "a backup is worth less if the count can mislead" {
  tab = open_quiet_or_busy()

  // A quiet day now counts from 4 to 12, and a busy one from 8 to 24.
  enter(tab, "Pace varies by %", "50")
  expect tab.is_visible("A backup batch is worth $8.83 a day")
    and tab.is_visible("Sold 12 or more?")
  expect tab.texts(css("#backup .after")) == ["$78.83", "28.2", "1.8", "22%"]
}

test "the backup that's offered fits the oven" {
  tab = open_kitchen(Kitchen { ..stew_kitchen([(90, false)]), oven: 3 })

  // 45 diners come after it's ready, so a fourth tray would sell out too.
  expect tab.is_visible("Start with 3 trays") and tab.is_visible("Then put 3 trays in the oven.")
  expect tab.is_visible("A backup batch is worth $86.00 a day")
  tab.click("Try 1 tray")
  expect tab.has_text(css(".alternative"), "a backup adds $86.00: cook 3 more")
  enter(tab, "Oven space trays", "2")
  expect tab.is_visible("Start with 2 trays") and tab.is_visible("Then put 2 trays in the oven.")
}

test "a backup can pay even if the count comes before any sales" {
  tab = open_kitchen(Kitchen { ..stew_kitchen([(40, false)]), oven: 2 })
  enter(tab, "Count sales after min", "1")
  expect tab.is_visible("A backup batch is worth $56.00 a day")
  expect tab.texts(css("#backup li > *"))[3..6]
    == ["1 minute in", "No need to count", "Put 2 trays in the oven."]
  tab.click("Try 1 tray")
  expect tab.has_text(css(".alternative"), "adds $56.00: cook 2 more, whatever you’ve sold.")
}

test "the two batches and their figures aren't mixed up" {
  tab = open_kitchen(stew_kitchen([(28, false), (28, false), (28, false), (49, false)]))

  // A quiet day has sold 11 by the count, and the busy one 20.
  expect tab.texts(css("#backup li > *")) == [
    "Before service", "Start with 3 trays", "Keep 2 more ready to cook.",
    "40 minutes in", "Sold 16 or more?", "Then put 2 trays in the oven.",
    "50 minutes in", "Serve the backup", "You’ll cook it on 25% of days.",
  ]
  expect tab.texts(css("#backup .after")) == ["$95.25", "33.3", "1.7", "0%"]
  expect tab.texts(css("#backup .before"))
    == ["$82.50", "28.5", "1.5", "25%"].map(it => "{it} with one batch")
}

test "a backup that only splits the same batch in two isn't offered" {
  tab = open_kitchen(stew_kitchen([(40, false)]))
  enter(tab, "Extra cost a batch", "0")
  expect tab.texts(css("#backup h2")) == ["A backup batch wouldn’t pay"]
  expect tab.is_visible("Cook 4 trays") and tab.count(css(".offer")) == 0
}

test "a backup that earns the same is offered for the waste that it saves" {
  tab = open_quiet_or_busy()

  // The fee on a busy day is just what the two trays save on a quiet one.
  enter(tab, "Extra cost a batch", "40")
  expect tab.texts(css("#backup h2")) == ["A backup batch earns the same, with less waste"]
  expect tab.has_text(css(".offer"), "keep a backup, to earn the same with less waste.")
  expect tab.texts(css("#backup .after")) == ["$70.00", "30.0", "0.0", "0%"]
}

test "a dish on the menu has its part in the backup plan, whose worth is the whole menu's" {
  tab = open_kitchen(menu_kitchen([stew, pie], oven: 3))
  go_to(tab, "Pie")
  expect tab.texts(css("#backup :is(h2, li strong, li span)")) == [
    "Backups are worth $46.00 a day to the whole menu",
    "Start with 1 tray",
    "Keep 1 more ready to cook.",
    "Sold 8 or more?",
    "Then put 1 tray in the oven.",
    "Serve the backup",
    "You’ll cook it on 50% of days.",
  ]
  expect tab.texts(css("#backup .after")) == ["$58.00", "15.0", "0.0", "50%"]
  expect tab.texts(css("#backup .before"))
    == ["$40.00", "10.0", "0.0", "50%"].map(it => "{it} with one batch")
  expect tab.has_text(
    css(".offer"),
    "start with 1 tray and keep a backup. That plan earns the whole menu $46.00 more. See how",
  )
  enter(tab, "Cooking takes min", "60")
  expect tab.is_visible("A backup batch wouldn’t pay") and tab.count(css(".offer, #backup ol")) == 0
}

test "a dish with no backup is told if the backup plan gives it more space" {
  thin_soup = Course { ..soup, recipe: Recipe { ..soup.recipe, price: 1.40 } }
  tab = open_kitchen(menu_kitchen([thin_soup, stew]))
  expect tab.is_visible("Cook 1 tray")
  expect tab.texts(css(".no-backup :not(small)"))
    == ["Start with 3 trays", "It has no backup in this plan."]
  expect tab.has_text(
    css(".offer"),
    "start with 3 trays and keep no backup. That plan earns the whole menu $26.00 more.",
  )
  expect tab.texts(css("#backup .after"))[0] == "$12.00"

  // Stew's own count doesn't fit beside those three trays, so it's no other way to start.
  go_to(tab, "Stew")
  expect tab.is_visible("Cook 4 trays") and tab.count(css(".alternative")) == 0
}

test "on the menu, a backup is only priced for a count that's open, in the room that's left" {
  dear_pie = Course { ..pie, recipe: Recipe { ..pie.recipe, price: 7.80 } }
  tab = open_kitchen(menu_kitchen([Course { ..stew, sales: [90] }, dear_pie], oven: 3))

  // By itself Stew would cook 3 more, but the third space earns it $30, and Pie's backup $32.
  tab.click("Try 1 tray")
  expect tab.has_text(css(".alternative"), "a backup adds $56.00: cook 2 more")
  tab.click("Try 3 trays (ruled out)")
  expect tab.count(css(".alternative")) == 0
  tab.click("Try 1 tray")
  enter(tab, "At least, for Stew", "2")
  expect tab.count(css(".alternative")) == 0
}

test "the menu's offer says if this dish would sell out more often" {
  tab = open_kitchen(
    menu_kitchen([stew, Course { ..stew, name: "Hash", sales: [21, 40] }], oven: 10)
  )
  expect not tab.has_text(css(".offer"), "sell out more often")
  go_to(tab, "Hash")
  expect tab.has_text(css(".offer"), "This dish would sell out more often, though.")
}
