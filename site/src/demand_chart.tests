import test_tabs { css }
import ./helpers { stew_kitchen }
import ./history { Sold }
import ./page_helpers { enter, open_four_days, open_kitchen }

with test_tabs

test "the line and the chances follow the count that's tried" {
  tab = open_four_days()
  expect tab.is_visible("At least eight days in ten, diners will ask for 15 to 45 portions.")
  expect tab.is_visible("Enough: 75%") and tab.is_visible("Sells out: 25%")

  // The chart runs from 12 to 48.
  expect tab.is_visible("30 cooked") and tab.attribute(css(".cooked"), "style") == "left: 50%;"
  expect tab.count(css(".bin .covered[style*='100%']")) == 3
  expect tab.count(css("[data-tip='45 to 46 portions: 25% of days'] .short[style*='100%']")) == 1
  tab.click("Try 5 trays")
  expect tab.is_visible("50 cooked →") and tab.is_visible("Sells out: 0%")
}

test "a sold-out day is marked at its sales, and counted above them" {
  tab = open_kitchen(stew_kitchen([(15, false), (30, true), (45, false)]))
  expect tab.count(css(".past .day")) == 3
  expect tab.attribute(css(".past .sold-out"), "style") == "left: 50%;"
  tab.click("Try 3 trays")
  expect tab.is_visible("Sells out: 67%")
  expect tab.texts(css(".alert"))
    == ["This rests on only 3 days. Real demand probably varies more."]
}

test "the spread and the past days follow today's headcount" {
  tab = open_kitchen(stew_kitchen([(50, false)]))
  enter(tab, "Expected headcount diners", "200")
  enter(tab, "Give or take %", "10")
  expect tab.is_visible("At least eight days in ten, diners will ask for 94 to 106 portions.")

  // The day is at 100, on a chart from 88 to 111.
  expect tab.attribute(css(".past .day"), "style")?.starts_with("left: 52.17") == true
}

test "four days are too few to go without a warning" {
  expect open_four_days().has_text(css(".alert"), "This rests on only 4 days.")
}

test "the chart reaches down to a sold-out day that's below all of the spread" {
  tab = open_kitchen(stew_kitchen([(20, true), (37, false)]))

  // The chart runs from 18 to 38.
  expect tab.attribute(css(".past .sold-out"), "style") == "left: 10%;"
}

test "a bar's chance can be read with the keyboard alone" {
  tab = open_four_days()
  expect not tab.is_visible("45 to 46 portions: 25% of days")
  tab.press_in("Show each bar’s chance", "enter")
  expect tab.is_visible("45 to 46 portions: 25% of days")
}

test "a range that has every day isn't said to miss two days in ten" {
  tab = open_kitchen(stew_kitchen([(40, false)]))
  expect tab.is_visible("40 cooked") and tab.is_visible("Sells out: 0%")
  expect tab.is_visible("At least eight days in ten, diners will ask for 40 portions.")
}

test "the usual range is the middle of the days, and has as many of them as it says" {
  days = each(1, 2, 9, 10, 11, 19, 20, 21)
  tab = open_kitchen(stew_kitchen(List.filled_by(days, at => (Sold(at + 10), false))))
  sentence = tab.texts(css("#demand + p"))[0]
  ends = sentence.words().list().filter_map(word => word.to_int())
  (low, high) = (ends[0], ends[ends.size - 1])
  expect low == 10 + (days - 1) / 10 and high == 9 + days - days / 10
  expect sentence.starts_with("At least eight days in ten") and (high - low + 1) * 10 >= days * 8
}
