import test_tabs { css }
import ./page_helpers { enter, open_kitchen, open_stew, stew_kitchen }

with test_tabs

test "the chart has profit, waste and the chance of selling out for each count" {
  tab = open_stew()
  expect tab.texts(css(".profit .figure")) == ["$0", "$30", "$54", "$56", "$49", "$35"]
  expect tab.texts(css(".waste .figure")) == ["0.0", "0.0", "1.2", "6.7", "14.2", "23.0"]
  expect tab.texts(css(".sellout .figure")) == ["100%", "100%", "50%", "25%", "25%", "0%"]
  expect tab.texts(css(".best .count")) == ["3"]
  expect tab.attribute(css(".best .sellout .bar"), "style") == "bottom: 0%; height: 25%;"

  // The best count wastes 6.7 portions, and a full oven 23.
  expect tab.attribute(css(".best .waste .bar"), "style")?.contains("height: 29.13") == true
}

test "a loss hangs below the line" {
  tab = open_stew()

  // Profits now run from -$15 for five trays, up to $33.75 for two. That's 4 parts to 9.
  enter(tab, "Cost each", "3")
  expect tab.count(css(".loss")) == 1
  expect tab.attribute(css(".loss"), "style")?.starts_with("bottom: 0%; height: 30.76") == true
  expect tab.attribute(css(".best .profit .bar"), "style")?.starts_with("bottom: 30.76") == true
}

test "trying another count compares it with the recommendation" {
  tab = open_stew()
  tab.click("Try 5 trays")
  expect tab.is_visible("Cooking 5 trays earns $21.25 less than 3.")
  expect tab.is_visible("27.0 sold + 23.0 left = 50.0 cooked. It sells out on 0% of days.")
  expect tab.is_visible("Cook 3 trays")
}

test "a count that no longer fits the oven isn't tried" {
  tab = open_stew()
  tab.click("Try 5 trays")
  enter(tab, "Oven space trays", "2")
  expect tab.is_visible("Cooking 2 trays is the recommendation.")
}

test "going back to the recommendation follows it again" {
  tab = open_stew()
  tab.click("Try 5 trays")
  tab.click("Try 3 trays")
  enter(tab, "Cost each", "2.25")
  expect tab.is_visible("Cooking 2 trays is the recommendation.")
  tab.click("Try 3 trays")
  expect tab.is_visible("Cooking 3 trays earns the same as 2, but wastes more.")
}

test "the table has the exact figures" {
  tab = open_stew()
  tab.click("Show the exact figures")
  cells = tab.texts(css(".tray-table tbody :is(td, th)"))
  expect cells.size == 6 * 7
  expect cells[14..21] == ["2", "20", "18.8", "1.2", "8.3", "50%", "$53.75"]
}

test "cooking nothing sells out, if the only day sold out at nothing" {
  tab = open_kitchen(stew_kitchen([(0, true)]))
  expect tab.texts(css(".sellout .figure")) == ["100%", "0%", "0%", "0%", "0%", "0%"]
  expect tab.texts(css(".verdict dd")) == ["$0.00", "0.0", "0.0", "100%"]
}

test "a count that ties on waste too isn't said to waste more" {
  tab = open_stew()
  enter(tab, "Cost each", "5")
  tab.click("Try 1 tray")
  expect tab.texts(css(".readout strong")) == ["Cooking 1 tray earns and wastes the same as 0."]
}
