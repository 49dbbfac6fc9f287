import test_tabs { BrowserTab, css, open_tab, role }
import ./helpers { history_from }
import ./history { Diners, Sold }
import ./kitchen { Kitchen }
import ./page_helpers { enter, open_kitchen, stew_kitchen }

with test_tabs

fn warnings(tab: BrowserTab) -> List<Text> { tab.texts(css(".verdict .alert")) }

fn warning_that(days: Str) -> List<Text> {
  ["{days} sold out, so real demand may be quite different. Cook extra once to find out."]
}

fn figures(tab: BrowserTab) -> List<Text> {
  tab.texts(css(".verdict h2, .verdict dl > :first-child dd"))
}

fn sold_out_at(sold: Sold, days: Size) -> List<(Sold, Bool)> { List.filled(days, (sold, true)) }

test "one day that had enough doesn't hide five that sold out" {
  tab = open_kitchen(stew_kitchen(sold_out_at(30, 5) + [(31, false)]))
  expect figures(tab) == ["Cook 3 trays", "$90.00"]
  expect warnings(tab) == warning_that("4 of the 5 most popular days")
  expect tab.count(css(".alert")) == 1
}

test "the recommendation itself says that the most popular day sold out" {
  tab = open_kitchen(stew_kitchen(sold_out_at(20, 10)))
  expect figures(tab) == ["Cook 2 trays", "$60.00"]
  expect warnings(tab) == warning_that("The most popular day")
  expect tab.count(css(".alert")) == 1
}

test "either warning fits a small phone" {
  tab = open_kitchen(stew_kitchen(sold_out_at(30, 5) + [(each(30, 31), false)]))
  tab.resize(340, 700)
  expect warnings(tab).size == 1
  expect not tab.overflows_horizontally(css("html"))
  expect not tab.overflows_horizontally(css(".verdict"))
  expect not tab.overflows_horizontally(css(".verdict .alert"))
}

test "two of the five most popular days aren't enough to warn, but three are" {
  tab = open_kitchen(stew_kitchen(sold_out_at(30, 6) + [(33, false), (34, false), (35, false)]))
  expect tab.count(css(".alert")) == 0
  tab.click("Remove Jan 7, 2020")
  expect warnings(tab) == warning_that("3 of the 5 most popular days")
}

test "one day of two isn't more than half, but at an equal share it ranks first" {
  tab = open_kitchen(stew_kitchen([(30, true), (31, false)]))
  expect warnings(tab) == []
  tab.click("Correct Jan 2, 2020")
  enter(tab, "How many you sold portions", "30")
  expect warnings(tab) == warning_that("The most popular day")
}

test "of the samples, only the fish tacos warn" {
  tab = open_tab("/")
  for name in ["Chicken curry", "Spinach lasagne"] {
    tab.click(role(:tab, name))
    expect warnings(tab) == []
  }

  tab.click(role(:tab, "Fish tacos"))
  expect warnings(tab) == warning_that("The most popular day")
}

test "a day of ten diners doesn't hide the days that sold out" {
  var days: List<(Sold, Diners, Bool)> = [(9, 10, false)]
  days.grow_by(9, (120, 400, true))
  days.grow_by(5, (100, 400, false))
  var kitchen = Kitchen { headcount: 400, headcount_leeway: 0, oven: 20 }
  _ = kitchen.add_dish("Stew", Recipe { cost: 2, price: 5, tray_size: 20 }, history_from(days))
  tab = open_kitchen(kitchen)
  expect tab.is_visible("Cook 18 trays")
  expect warnings(tab) == warning_that("4 of the 5 most popular days")
}

test "a day that fed every diner is no reason to warn" {
  tab = open_kitchen(stew_kitchen([(100, true), (40, false)]))
  expect tab.texts(css(".alert"))
    == ["This rests on only 2 days. Real demand probably varies more."]
}

// With so few diners, days often have equal shares, or feed everyone.
type FewDiners = Int where 3 <= it <= 6
type Portions = Int where 0 <= it <= 6
type Days = List<(Portions, FewDiners, Bool)> where 1 <= it.size <= 12

// A slow model, from the rule's words. It picks out the highest day that's left, five times.
fn expected_warnings(take days: List<(Sold, Diners, Bool)>) -> List<Text> {
  var marks = List<Bool>()
  while marks.size < 5 and not days.is_empty() {
    var best = 0
    for at, (sold, diners, sold_out) in days {
      lead = sold * days[best].1 - days[best].0 * diners
      if lead > 0 or (lead == 0 and sold_out) { best = at }
    }

    marks.push(days[best].2 and days[best].0 != days[best].1)
    days.remove(best)
  }

  if marks[0] { return warning_that("The most popular day") }
  sold_out = marks.count(mark => mark)
  if sold_out <= marks.size - sold_out { return [] }
  warning_that("{sold_out} of the {marks.size} most popular days")
}

test "the recommendation warns just when the rule says, and no other panel does" (drawn: Days) {
  set_time_limit(120s)

  var days = List<(Sold, Diners, Bool)>()
  for (sold, diners, sold_out) in drawn { days.push((min(sold, diners), diners, sold_out)) }
  var kitchen = stew_kitchen([])
  kitchen.dishes[0].past = history_from(days)
  tab = open_kitchen(kitchen)
  expect warnings(tab) == expected_warnings(days)
  expect tab.texts(css(".alert")).filter(alert => alert.contains("sold out")) == warnings(tab)
}
