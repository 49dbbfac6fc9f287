import test_tabs { css, open_tab, role }
import ./helpers { history_of, menu_kitchen, pie, stew, stew_kitchen }
import ./history { Sold }
import ./kitchen { Kitchen }
import ./page_helpers { enter, go_to, open_four_days, open_kitchen, past_days, save, totals, trays }
import ./rush { Terms }
import ./service { Recipe }

with test_tabs

test "a first visit has a recommendation for a sample dish" {
  expect open_tab("/").is_visible("Cook 7 trays")
}

test "README.md's example runs as it's shown" {
  tab = open_tab("/")
  go_to(tab, "Today’s menu")
  expect trays(tab) == ["7", "6", "5"] and totals(tab)[0] == "$1,131.75"
  expect tab.is_visible("Backups are worth $57.42 a day to the whole menu")
  expect tab.texts(css("#backup article:first-of-type li > *"))[1..6] == [
    "Start with 5 trays", "Keep 2 more ready to cook.",
    "50 minutes in", "Sold 49 or more?", "Then put 2 trays in the oven.",
  ]
  tab.click("Record lunch")
  save(tab, [
    ("Left, for Chicken curry", "12"),
    ("Left, for Spinach lasagne", "5"),
    ("Left, for Fish tacos", "0"),
  ])
  expect tab.is_visible("Recorded 3 dishes") and totals(tab)[0] == "$1,139.43"
  expect past_days(tab, "Chicken curry")[0] == "Mar 1, 2027 Mon | 420 | 128 | 30.5% | Had enough"
  expect past_days(tab, "Fish tacos")[0]
    == "Mar 1, 2027 Mon | 420 | 150 | over 35.7% | Sold out: understates demand"
}

test "the recommendation shows an average day" {
  tab = open_four_days()
  expect tab.is_visible("Cook 3 trays")
  expect tab.is_visible("That’s 30 portions. Another tray would lose $7.50 on an average day.")
  expect tab.texts(css(".verdict dd")) == ["$56.25", "23.3", "6.7", "25%"]
}

test "a larger headcount fills the oven, and no more" {
  tab = open_four_days()
  enter(tab, "Expected headcount diners", "200")
  expect tab.is_visible("Cook 5 trays")
  enter(tab, "Oven space trays", "4")
  expect tab.is_visible("Cook 4 trays")
  expect tab.has_text(css(".reason"), "With room for another tray, you’d earn $5.00 more.")
}

test "a tie goes to the less wasteful count" {
  tab = open_four_days()

  // The third tray sells 4.5 portions on average, for $22.50.
  enter(tab, "Cost each", "2.25")
  expect tab.is_visible("Cook 2 trays")
  expect tab.has_text(css(".reason"), "Another tray would earn the same, and waste more.")
}

test "a dish that can't pay says why" {
  tab = open_four_days()
  enter(tab, "A tray holds portions", "100")
  expect tab.is_visible("Don’t cook it")
  expect tab.is_visible("Too few diners want it for even one tray to make a profit.")
  enter(tab, "Price each", "1.50")
  expect tab.is_visible("The price is no more than the cost, so no tray can earn anything.")
}

test "a mistyped headcount changes nothing" {
  tab = open_four_days()
  for text in ["", "0", "-5", "12.5", "lots", "10001"] {
    enter(tab, "Expected headcount diners", text)
    tab.focus("Cost each")
    expect tab.value("Expected headcount diners") == "100" and tab.is_visible("Cook 3 trays")
  }
}

test "a refused entry is explained" {
  tab = open_four_days()
  tab.type("Oven space trays", "41")
  tab.focus("Cost each")
  expect tab.has_text(css("body"), "Oven space: Value must be less than or equal to 40.")
}

test "what's entered outlasts a reload" {
  tab = open_four_days()
  enter(tab, "Price each", "6")
  tab.type("Currency", "£ Pounds")
  tab.reload()
  expect tab.texts(css(".verdict dd"))[0] == "£79.50"
}

test "a kitchen in the first saved layout still opens" {
  day = `{"date":"2020-01-01","diners":100,"sold":40,"sold_out":false}`
  recipe = `{"cost":2.00,"price":5.00,"tray_size":10}`
  dish =
    `{"id":1,"name":"Pie","is_sample":true,"recipe":` + recipe + `,"past":{"days":[` + day + "]}}"
  tab = open_four_days()
  tab.store(:local, "kitchen", `{"headcount":100,"last_id":1,"dishes":[` + dish + "]}")
  tab.reload()
  expect tab.is_visible("Cook 4 trays") and tab.has_text(css(".settings"), "made-up sales")
  expect tab.value("Oven space trays") == "10" and not tab.is_checked("On today’s menu")
}

test "the page says so if it can't read what was saved" {
  tab = open_four_days()
  tab.store(:local, "kitchen", `{"headcount":-1}`)
  tab.reload()
  expect tab.has_text(role(:alert), "couldn’t be read")
}

test "the oven's picture has each portion, as bright as its chance of selling" {
  tab = open_four_days()
  expect tab.count(css(".tray")) == 3 and tab.count(css(".shelf")) == 2
  counts = [100, 75, 50, 25].map(chance => tab.count(css("circle[fill-opacity='{chance}%']")))
  expect counts == [15, 5, 8, 2]
}

test "the page fits a small phone" {
  tab = open_tab("/")
  tab.resize(340, 700)
  enter(tab, "Oven space trays", "40")
  expect not tab.overflows_horizontally(css("html"))
}

// Everything is at its limit, and demand could be anything.
fn largest_kitchen() -> Kitchen {
  past = history_of(List.filled_by(1000, day => (Sold(day * 10), false)), diners: 10_000)
  backup = Terms { fee: 1000, pace_leeway: 50 }
  var kitchen = Kitchen { headcount: 10_000, headcount_leeway: 50, oven: 40, backup }
  _ = kitchen.add_dish("Caviar", Recipe { cost: 500, price: 1000, tray_size: 500 }, past)
  kitchen
}

test "the largest kitchen gets a recommendation" {
  set_time_limit(120s)

  // When the cost is half the price, it's best to cook the median demand, which is about 4,730.
  tab = open_kitchen(largest_kitchen())
  expect tab.is_visible("Cook 9 trays") and tab.has_text(css("#backup"), "is worth")
}

test "a menu of eight of the largest dishes gets a plan" {
  set_time_limit(240s)

  var kitchen = largest_kitchen()
  caviar = kitchen.dishes[0]
  for _ in 1..8 {
    _ = kitchen.add_dish(caviar.name, caviar.recipe, caviar.past)
  }

  for edit dish in kitchen.dishes { dish.is_on_menu = true }

  // Each tray earns less than the one before, so equal dishes get equal shares.
  tab = open_kitchen(kitchen)
  tab.click(role(:tab, "Today’s menu"))
  expect tab.texts(css(".oven li > :last-child")) == List.filled(8, Text("Caviar: 5 trays"))
  expect tab.texts(css("#backup li:first-child span")).size == 8
}

test "clicking and typing at random breaks nothing" {
  set_time_limit(120s)

  open_tab("/").run_random_steps(60)
}

test "a stray click beside a form keeps what was typed, and Escape still closes it" {
  tab = open_four_days()
  forms = [
    ("Add a day", "How many you sold portions"),
    ("Correct Jan 3, 2020", "How many you sold portions"),
    ("New dish", "Name"),
  ]
  for (button, field) in forms {
    tab.click(button)
    tab.type(field, "29")
    tab.point_at(css("dialog[open]"), -30.0, -30.0)
    tab.pointer_down()
    tab.pointer_up()
    expect tab.count(css("dialog form")) == 1 and tab.value(field) == "29"
    tab.press("escape")
    expect tab.count(css("dialog form")) == 0
  }
}

test "whatever a tooltip says, the keyboard can bring it up too" {
  tab = open_tab("/")
  tab.click(role(:tab, each("Chicken curry", "Spinach lasagne", "Fish tacos")))
  for summary in tab.texts(css("summary")) { tab.press_in(summary, "enter") }

  // A control shows its own tooltip when it has the focus.
  unreachable = "[data-tip]:not(button, a, input, select, [tabindex='0'])"
  var found = 0
  for position in 1..=30 {
    element = css("{unreachable}:nth-child({position})")
    if tab.count(element) == 0 { continue }
    expect tab.is_visible(tab.attribute(element, "data-tip") else panic("it has a tooltip"))
    found += 1
  }

  expect found == tab.count(css(unreachable))
}

// These figures were worked out by a separate program, which tried every count and every rule.
// They're for each dish by itself, so it's taken off the menu.
test "a sample's figures take in the leeway, the sold-out days and the pace" {
  tab = open_tab("/")
  enter(tab, "Oven space trays", "10")
  figures = css(
    ".verdict h2, .verdict dl > :first-child dd, #backup h2, #backup li:not(:last-child) strong"
  )
  tab.click(role(:tab, "Spinach lasagne"))
  tab.click("On today’s menu")
  expect tab.texts(figures) == [
    "Cook 7 trays",
    "$264.07",
    "A backup batch is worth $15.95 a day",
    "Start with 6 trays",
    "Sold 33 or more?",
  ]
  tab.click(role(:tab, "Fish tacos"))
  tab.click("On today’s menu")
  expect tab.texts(figures) == [
    "Cook 5 trays",
    "$459.90",
    "A backup batch is worth $21.92 a day",
    "Start with 5 trays",
    "Sold 70 or more?",
  ]
}

test "in every dialog, the heading is clear of what follows it" {
  tab = open_four_days()
  tab.resize(each(340, 1280), 800)
  tab.store(:local, "kitchen.unread", "\{")
  for button in ["Remove", "Rename", "Discard it", "Import", "Add a day", "New dish"] {
    if button is "Remove" | "Rename" { tab.click("Rename or remove") }
    tab.click(button)
    expect not tab.bounding_box(css("dialog h2")).overlaps(tab.bounding_box(css("dialog h2 + *")))
    tab.press("escape")
  }
}

test "the currency is the whole kitchen's, and not one dish's" {
  tab = open_kitchen(menu_kitchen([stew, pie]))
  tab.type("Currency", "€ Euros")
  tab.reload()
  go_to(tab, "Pie")
  expect tab.texts(css(".verdict dd"))[0] == "€70.00"
  go_to(tab, "Today’s menu")
  expect totals(tab)[0] == "€130.00"
  expect tab.is_visible("Backups are worth €31.00 a day to the whole menu")
}
