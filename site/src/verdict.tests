import test_tabs { BrowserTab, css, open_tab, role }
import ./helpers { fruit, history_from, history_of, menu_kitchen, pie, stew, stew_kitchen, untried }
import ./history { Diners, Sold }
import ./kitchen { Kitchen }
import ./page_helpers { enter, go_to, open_kitchen, open_menu }
import ./service { Recipe }

with test_tabs

fn warnings(tab: BrowserTab) -> List<Text> { tab.texts(css(".verdict .alert")) }

fn warning_that(days: Str) -> List<Text> {
  ["{days} sold out, so real demand may be quite different. Cook extra once to find out."]
}

fn figures(tab: BrowserTab) -> List<Text> {
  tab.texts(css(".verdict h2, .verdict dl > :first-child dd"))
}

fn sold_out_at(sold: Sold, days: Size) -> List<(Sold, Bool)> { List.filled(days, (sold, true)) }

test "one day that had enough doesn't hide five that sold out" {
  tab = open_kitchen(stew_kitchen(sold_out_at(30, 5) + [(31, false)]))
  expect figures(tab) == ["Cook 3 trays", "$90.00"]
  expect warnings(tab) == warning_that("4 of the 5 most popular days")
  expect tab.count(css(".alert")) == 1
}

test "the recommendation itself says that the most popular day sold out" {
  tab = open_kitchen(stew_kitchen(sold_out_at(20, 10)))
  expect figures(tab) == ["Cook 2 trays", "$60.00"]
  expect warnings(tab) == warning_that("The most popular day")
  expect tab.count(css(".alert")) == 1
}

test "either warning fits a small phone" {
  tab = open_kitchen(stew_kitchen(sold_out_at(30, 5) + [(each(30, 31), false)]))
  tab.resize(340, 700)
  expect warnings(tab).size == 1
  expect not tab.overflows_horizontally(css("html"))
  expect not tab.overflows_horizontally(css(".verdict"))
  expect not tab.overflows_horizontally(css(".verdict .alert"))
}

test "two of the five most popular days aren't enough to warn, but three are" {
  tab = open_kitchen(stew_kitchen(sold_out_at(30, 6) + [(33, false), (34, false), (35, false)]))
  expect tab.count(css(".alert")) == 0
  tab.click("Remove Jan 7, 2020")
  expect warnings(tab) == warning_that("3 of the 5 most popular days")
}

test "one day of two isn't more than half, but at an equal share it ranks first" {
  tab = open_kitchen(stew_kitchen([(30, true), (31, false)]))
  expect warnings(tab) == []
  tab.click("Correct Jan 2, 2020")
  enter(tab, "How many you sold portions", "30")
  expect warnings(tab) == warning_that("The most popular day")
}

test "of the samples, only the fish tacos warn" {
  tab = open_tab("/")
  for name in ["Chicken curry", "Spinach lasagne"] {
    tab.click(role(:tab, name))
    expect warnings(tab) == []
  }

  tab.click(role(:tab, "Fish tacos"))
  expect warnings(tab) == warning_that("The most popular day")
}

test "a day of ten diners doesn't hide the days that sold out" {
  var days: List<(Sold, Diners, Bool)> = [(9, 10, false)]
  days.grow_by(9, (120, 400, true))
  days.grow_by(5, (100, 400, false))
  var kitchen = Kitchen { headcount: 400, headcount_leeway: 0, oven: 20 }
  _ = kitchen.add_dish("Stew", Recipe { ..stew.recipe, tray_size: 20 }, history_from(days))
  tab = open_kitchen(kitchen)
  expect tab.is_visible("Cook 18 trays")
  expect warnings(tab) == warning_that("4 of the 5 most popular days")
}

test "a day that fed every diner is no reason to warn" {
  tab = open_kitchen(stew_kitchen([(100, true), (40, false)]))
  expect tab.texts(css(".alert"))
    == ["This rests on only 2 days. Real demand probably varies more."]
}

// With so few diners, days often have equal shares, or feed everyone.
type FewDiners = Int where 3 <= it <= 6
type Portions = Int where 0 <= it <= 6
type Days = List<(Portions, FewDiners, Bool)> where 1 <= it.size <= 12

// A slow model, from the rule's words. It picks out the highest day that's left, five times.
fn expected_warnings(take days: List<(Sold, Diners, Bool)>) -> List<Text> {
  var marks = List<Bool>()
  while marks.size < 5 and not days.is_empty() {
    var best = 0
    for at, (sold, diners, sold_out) in days {
      lead = sold * days[best].1 - days[best].0 * diners
      if lead > 0 or (lead == 0 and sold_out) { best = at }
    }

    marks.push(days[best].2 and days[best].0 != days[best].1)
    days.remove(best)
  }

  if marks[0] { return warning_that("The most popular day") }
  sold_out = marks.count(mark => mark)
  if sold_out <= marks.size - sold_out { return [] }
  warning_that("{sold_out} of the {marks.size} most popular days")
}

test "the recommendation warns just when the rule says, and no other panel does" (drawn: Days) {
  set_time_limit(120s)

  var days = List<(Sold, Diners, Bool)>()
  for (sold, diners, sold_out) in drawn { days.push((min(sold, diners), diners, sold_out)) }
  var kitchen = stew_kitchen([])
  kitchen.dishes[0].past = history_from(days)
  tab = open_kitchen(kitchen)
  expect warnings(tab) == expected_warnings(days)
  expect tab.texts(css(".alert")).filter(alert => alert.contains("sold out")) == warnings(tab)
}

// The count and its reason, on a dish's own tab.
fn verdict_on(tab: BrowserTab, name: Str) -> List<Text> {
  go_to(tab, name)
  tab.texts(css(".verdict :is(h2, .reason, .alone)"))
}

test "a dish on the menu has the sheet's count, and says if the others take its space" {
  tab = open_menu([stew, pie])
  expect verdict_on(tab, "Pie")
    == ["Cook 3 trays", "That’s 30 portions. Another tray would lose $10.00 on an average day."]
  expect verdict_on(tab, "Stew") == [
    "Cook 2 trays",
    "That’s 20 portions. The other dishes take oven space that it could profit from.",
  ]
  expect tab.texts(css(".verdict dd")) == ["$60.00", "20.0", "0.0", "50%"]
  expect [".tray", ".shelf", ".taken"].map(kind => tab.count(css(kind))) == [2, 3, 3]
  enter(tab, "Oven space trays", "10")
  expect verdict_on(tab, "Stew")
    == ["Cook 4 trays", "That’s 40 portions. Another tray would lose $20.00 on an average day."]
  expect [".tray", ".shelf", ".taken"].map(kind => tab.count(css(kind))) == [4, 6, 3]
}

test "a dish that's off the menu says so, and its least count doesn't apply" {
  tab = open_menu([stew, pie.at_least(5)])
  go_to(tab, "Pie")
  tab.click("On today’s menu")
  expect verdict_on(tab, "Pie") == [
    "Cook 3 trays",
    "That’s 30 portions. Another tray would lose $10.00 on an average day.",
    "It’s off today’s menu, so it’s planned by itself, with the whole oven.",
  ]
  expect tab.count(css(".taken, .ruled-out")) == 0
  expect verdict_on(tab, "Stew")[0] == "Cook 4 trays"
}

test "a dish says if its least count holds it above its best count" {
  tab = open_menu([stew, pie, fruit.at_least(1)])
  expect verdict_on(tab, "Fruit")
    == ["Cook 1 tray", "That’s 10 portions. Its least count holds it above its best count."]
  expect figures(tab)[1] == "-$10.00"
  enter(tab, "At least, for Fruit", "0")
  expect verdict_on(tab, "Fruit")
    == ["Don’t cook it", "The price is no more than the cost, so no tray can earn anything."]
}

test "a dish with no past days is told its least count" {
  tab = open_menu([stew, untried.at_least(2)])
  expect verdict_on(tab, "Salad") == [
    "Cook 2 trays",
    "That’s 20 portions. With no past days, it gets just its least count, and no backup or figures.",
  ]
  expect tab.count(css(".verdict dd")) == 0
}

test "with no plan, each of the menu's dishes says by how much, and recommends nothing" {
  tab = open_menu([stew.at_least(4), pie.at_least(2), untried])
  for name in ["Stew", "Pie", "Salad"] {
    expect verdict_on(tab, name) == [
      "There’s no plan",
      "The least counts are 1 tray over the oven’s space. Lower one, or take a dish off the menu.",
    ]
    expect tab.count(css(".verdict dd, .rack, .offer, .best, #backup ol, .alternative")) == 0
    tab.reload()
  }
}

test "the warning stays when the oven is full, and when there's no plan" {
  var kitchen = menu_kitchen([stew, pie.at_least(each(5, 6))])
  kitchen.dishes[0].past = history_of(sold_out_at(20, 10))
  expect warnings(open_kitchen(kitchen)) == warning_that("The most popular day")
}
