import test_tabs { BrowserTab, css, open_blank_tab, open_tab, role, wait }
import ./helpers { Course, fruit, pie, soup, stew, untried }
import ./page_helpers { add_dish, enter, go_to, open_menu, remove_dish, toggle, totals, trays }
import ./service { Recipe }

with test_tabs

fn rows(tab: BrowserTab) -> List<Text> {
  tab.texts(css(".menu-table tbody :is(td, th)")).chunks(7).list().map(row => row.join(" | "))
}

test "the sheet has each dish's figures, and their totals" {
  tab = open_menu([stew, pie])
  expect rows(tab)
    == ["Stew | 2 | 20 | $60.00 | 20.0 | 0.0 | 50%", "Pie | 3 | 30 | $70.00 | 20.0 | 10.0 | 0%"]
  expect totals(tab) == ["$130.00", "40.0", "10.0"]
  expect tab.texts(css(".shelves > *")) == ["A", "A", "B", "B", "B"]
}

test "a large oven has spaces that stay empty" {
  tab = open_menu([stew, pie])
  enter(tab, "Oven space trays", "10")
  expect trays(tab) == ["4", "3"] and totals(tab)[0] == "$140.00"
  expect tab.count(css(".shelves b")) == 7 and tab.count(css(".shelves .free")) == 3
  expect tab.texts(css(".oven li > :last-child"))
    == ["Stew: 4 trays", "Pie: 3 trays", "Empty: 3 spaces"]
}

test "a dish that's taken off the menu leaves its space, and an empty menu says how to begin" {
  tab = open_menu([stew, pie])
  toggle(tab, "Pie")
  expect rows(tab) == ["Stew | 4 | 40 | $70.00 | 30.0 | 10.0 | 0%"] and totals(tab)[0] == "$70.00"
  toggle(tab, "Stew")
  expect tab.has_text(css(".sheet"), "To begin, tick today’s dishes") and totals(tab) == []
}

test "ties go to less waste, and then to the earlier tab" {
  tab = open_menu([pie, soup], oven: 3)
  expect trays(tab) == ["1", "2"] and totals(tab) == ["$70.00", "30.0", "0.0"]
  twins = open_menu([stew, Course { ..stew, name: "Twin" }], oven: 3)
  expect trays(twins) == ["2", "1"] and totals(twins)[0] == "$90.00"
}

test "least counts have a cost, and leave no plan if they exceed the oven" {
  tab = open_menu([stew, pie])
  enter(tab, "At least, for Stew", "4")
  expect trays(tab) == ["4", "1"]
  expect totals(tab) == ["$110.00", "40.0", "10.0", "The least counts cost $20.00."]
  enter(tab, "At least, for Pie", "2")
  for _ in 0..2 {
    expect tab.has_text(css(".sheet"), "The least counts are 1 tray over the oven’s space.")
    expect rows(tab) == [] and totals(tab) == [] and tab.count(css(".oven, #backup")) == 0
    tab.reload()
  }

  toggle(tab, "Pie")
  expect trays(tab) == ["4"] and totals(tab) == ["$70.00", "30.0", "10.0"]
}

test "a least count is cooked at a loss" {
  tab = open_menu([stew, pie, fruit.at_least(1)])
  expect trays(tab) == ["2", "2", "1"]
  expect rows(tab)[2] == "Fruit | 1 | 10 | -$10.00 | 10.0 | 0.0 | 0%"
  expect totals(tab) == ["$105.00", "45.0", "5.0", "The least counts cost $25.00."]
}

test "the totals say that they leave out a dish with no past days" {
  tab = open_menu([stew, pie, untried.at_least(1)])
  expect trays(tab) == ["2", "2", "1"]
  expect rows(tab)[2] == "Salad No past days | 1 | 10 | – | – | – | –"
  expect totals(tab) == [
    "$115.00",
    "35.0",
    "5.0",
    "The totals leave out what has no past days: Salad.",
    "The least counts cost $15.00.",
  ]
}

// The backups' worth, and then each dish's name and steps.
fn backups(tab: BrowserTab) -> List<Text> {
  tab.texts(css("#backup :is(h2, h3, li > *, .no-backup > *):not(small)"))
}

test "the sheet has the backups' worth, and each dish's steps" {
  expect backups(open_menu([stew, pie])) == [
    "Backups are worth $31.00 a day to the whole menu",
    "Stew earns $88.00",
    "Start with 2 trays",
    "Keep 2 more ready to cook.",
    "Sold 13 or more?",
    "Then put 2 trays in the oven.",
    "Serve the backup",
    "You’ll cook it on 50% of days.",
    "Pie earns $73.00",
    "Start with 2 trays",
    "Keep 1 more ready to cook.",
    "Sold 9 or more?",
    "Then put 1 tray in the oven.",
    "Serve the backup",
    "You’ll cook it on 50% of days.",
  ]
}

test "the backups fit the oven together, and aren't offered if they'd be late" {
  tab = open_menu([stew, pie], oven: 3)
  expect trays(tab) == ["2", "1"] and totals(tab)[0] == "$100.00"
  expect tab.texts(css("#backup :is(h2, h3, li:first-child > :not(small))")) == [
    "Backups are worth $46.00 a day to the whole menu",
    "Stew earns $88.00",
    "Start with 2 trays",
    "Keep 2 more ready to cook.",
    "Pie earns $58.00",
    "Start with 1 tray",
    "Keep 1 more ready to cook.",
  ]
  enter(tab, "Cooking takes min", "60")
  expect backups(tab) == ["A backup batch wouldn’t pay"]
  expect tab.is_visible("It wouldn’t be ready before service ends.")
}

test "a dish that has no backup still has its step in the plan" {
  expect backups(open_menu([fruit, untried.at_least(1), stew]))[..7] == [
    "Backups are worth $18.00 a day to the whole menu",
    "Fruit earns $0.00",
    "Don’t cook it",
    "It has no backup in this plan.",
    "Salad",
    "Start with 1 tray",
    "It has no backup in this plan.",
  ]
}

test "backups that earn the same are offered for the waste that they save" {
  tab = open_menu([stew])
  enter(tab, "Extra cost a batch", "40")
  expect backups(tab)[0] == "Backups earn the whole menu the same, with less waste"
  enter(tab, "Extra cost a batch", "41")
  expect tab.is_visible("No way of cooking one beats the menu’s single batches.")
}

test "on a first visit, the three samples share an oven of 18" {
  tab = open_tab("/")
  go_to(tab, "Today’s menu")
  expect trays(tab) == ["7", "6", "5"] and totals(tab)[0] == "$1,131.75"
  expect tab.texts(css(".menu-table .name"))
    == ["Chicken curry Sample", "Spinach lasagne Sample", "Fish tacos Sample Sold-out warning"]
  enter(tab, "Oven space trays", "10")
  expect trays(tab) == ["5", "0", "5"] and totals(tab)[0] == "$821.31"
  go_to(tab, "Spinach lasagne")
  expect tab.texts(css(".verdict :is(h2, .reason)"))
    == ["Don’t cook it", "The other dishes take oven space that it could profit from."]
  enter(tab, "At least, for Spinach lasagne", "2")
  go_to(tab, "Today’s menu")
  expect trays(tab) == ["4", "2", "4"] and totals(tab)[0] == "$797.11"
}

test "a long menu is all on the sheet" {
  tab = open_menu(List.filled(60, stew), oven: 2)
  expect trays(tab) == ["2"] + List.filled(59, Text("0"))
}

test "the oven's picture goes on from Z to AA" {
  tab = open_menu(List.filled(27, untried.at_least(1)), oven: 28)
  expect tab.texts(css(".shelves b")).join(" ")
    == "A B C D E F G H I J K L M N O P Q R S T U V W X Y Z AA"
  expect tab.count(css(".shelves .free")) == 1 and tab.is_visible("Empty: 1 space")
  expect totals(tab)[0] == "$0.00"
}

test "two tabs can each change the menu, and both show the same plan" {
  (first, second) = (open_menu([stew, pie, soup]), open_tab("/"))
  go_to(second, "Today’s menu")

  // The first is still typing when the second saves.
  first.type("At least, for Stew", "4")
  toggle(second, "Soup")
  first.press("enter")
  for tab in [first, second] {
    expect trays(tab) == ["4", "1"] and totals(tab)[0] == "$110.00"
  }
}

// What a dish's tab says of its count, and of its part in the backup plan.
fn advice_on(tab: BrowserTab, name: Str) -> (Text, List<Text>) {
  go_to(tab, name)
  (tab.texts(css(".best .count")).join(""), backups(tab))
}

test "in any oven, each sample's tab agrees with the sheet" {
  set_time_limit(120s)

  tab = open_tab("/")
  enter(tab, "Oven space trays", each("1", "4", "10", "18", "40"))
  go_to(tab, "Today’s menu")
  counts = trays(tab)
  worth = backups(tab)[0]
  names = ["Chicken curry", "Spinach lasagne", "Fish tacos"]
  steps = [1, 2, 3].map(
    at => tab.texts(css("#backup article:nth-of-type({at}) :is(li, p) > :not(small)"))
  )
  for at, name in names {
    expect advice_on(tab, name) == (counts[at], [worth] + steps[at])
  }
}

test "the sheet follows a dish that's removed in another tab" {
  tab = open_menu([stew, pie])
  other = open_tab("/")
  remove_dish(other)
  expect rows(tab) == ["Pie | 3 | 30 | $70.00 | 20.0 | 10.0 | 0%"]
}

// Stew and Pie, just as the page saved them before there was a menu.
const old_kitchen = `{"headcount":100,"headcount_leeway":0,"oven":5,"currency":"dollars","backup":`
  + `{"service":100,"count_after":40,"cooking":10,"fee":4.00,"pace_leeway":0},"dishes":[`
  + `{"id":1,"name":"Stew","recipe":{"cost":2.00,"price":5.00,"tray_size":10},"past":{"days":[`
  + `{"date":"2020-01-01","diners":100,"sold":20,"sold_out":false},`
  + `{"date":"2020-01-02","diners":100,"sold":40,"sold_out":false}]},"is_sample":false},`
  + `{"id":2,"name":"Pie","recipe":{"cost":1.00,"price":5.00,"tray_size":10},"past":{"days":[`
  + `{"date":"2020-01-01","diners":100,"sold":10,"sold_out":false},`
  + `{"date":"2020-01-02","diners":100,"sold":30,"sold_out":false}]},"is_sample":false}],`
  + `"last_id":2}`

test "a kitchen that was saved before there was a menu opens with an empty one" {
  tab = open_tab("/")
  tab.store(:local, "kitchen", old_kitchen)
  tab.reload()
  expect tab.is_visible("Cook 4 trays") and tab.is_visible("A backup batch is worth $18.00 a day")
  go_to(tab, "Pie")
  expect tab.is_visible("Cook 3 trays") and tab.is_visible("A backup batch is worth $3.00 a day")
  go_to(tab, "Today’s menu")
  expect tab.is_visible("Nothing is on today’s menu yet")
  toggle(tab, "Pie")
  toggle(tab, "Stew")
  expect trays(tab) == ["2", "3"] and totals(tab) == ["$130.00", "40.0", "10.0"]
  add_dish(tab, "Salad")
  expect tab.has_text(css(".history"), "Add a day or two")
  go_to(tab, "Today’s menu")
  expect trays(tab) == ["2", "3"] and totals(tab) == ["$130.00", "40.0", "10.0"]
}

test "the sheet fits a phone, even with the widest names and figures" {
  caviar = Course {
    name: "W".repeat(60),
    recipe: Recipe { cost: 1000, price: 999, tray_size: 500 },
    sales: [100],
    least: 20,
  }

  tab = open_menu([caviar, Course { ..untried, name: "M".repeat(60) }, stew], oven: 40)
  for width in [340, 700, 1000] {
    tab.resize(width, 700)
    settings = [".settings:first-child", ".choices"]
    for part in settings[..] + ["html", ".sheet", ".menu-table", ".totals", ".oven", "#backup"] {
      expect not tab.overflows_horizontally(css(part))
    }
  }
}

test "the list of dishes is below the plan on a phone, and beside it on a desktop" {
  tab = open_menu(List.filled(12, stew))
  tab.resize(390, 800)
  plan = tab.bounding_box(css(".results"))
  expect plan.y < 600.0 and plan.y + plan.height <= tab.bounding_box(css("#choose")).y
  expect tab.bounding_box(css("#today")).y < plan.y and not tab.overflows_horizontally(css("html"))
  tab.resize(1280, 800)
  (sheet, list) = (tab.bounding_box(css(".sheet")), tab.bounding_box(css(".choices")))
  expect list.x + list.width <= sheet.x and list.y < sheet.y + sheet.height
}

test "on a phone, the list stays under the chef's finger as the plan above it changes" {
  tab = open_menu([stew, pie, soup])
  tab.resize(390, 800)
  for name in ["Stew", "Pie", "Soup", "Stew", "Pie", "Soup"] {
    tab.hover(role(:checkbox, name))
    before = tab.bounding_box(css("#choose")).y
    toggle(tab, name)
    expect (tab.bounding_box(css("#choose")).y - before).abs() < 2.0
  }
}

test "the sheet prints without controls" {
  tab = open_menu([stew, pie])
  tab.store(:local, "kitchen.unread", "\{")
  controls = css("button, input, select, a, summary")
  expect tab.is_visible(controls) and tab.is_visible(css(".unreadable"))
  tab.set_printing(true)
  expect not tab.is_visible(controls) and tab.is_visible("Monday, March 1, 2027")
  expect trays(tab) == ["2", "3"] and totals(tab)[0] == "$130.00"
  expect tab.texts(css(".shelves b")).size == 5 and tab.texts(css("#backup ol")).size == 2
}

// A test's clock starts at 9:00 in UTC.
test "the sheet has today's date, with or without a plan, and keeps up at midnight" {
  tab = open_menu([stew.at_least(each(0, 6))])
  if each(false, true) { toggle(tab, "Stew") }
  wait(14h + 59m)
  expect tab.texts(css(".sheet .date")) == ["Monday, March 1, 2027"]
  wait(61s)
  expect tab.texts(css(".sheet .date")) == ["Tuesday, March 2, 2027"]
}

test "the sheet and the lunch form go by the kitchen's own date" {
  tab = open_blank_tab()
  tab.set_time_zone("Pacific/Honolulu")
  tab.visit("/")
  go_to(tab, "Today’s menu")
  expect tab.is_visible("Sunday, February 28, 2027")
  tab.click("Record lunch")
  expect tab.value("Date") == "2027-02-28"
}
