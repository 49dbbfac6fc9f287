import test_tabs { css }
import ./helpers { menu_kitchen, pie, stew, stew_kitchen }
import ./page_helpers { enter, go_to, open_four_days, open_kitchen }

with test_tabs

test "the chart has profit, waste and the chance of selling out for each count" {
  tab = open_four_days()
  expect tab.texts(css(".profit .figure")) == ["$0", "$30", "$54", "$56", "$49", "$35"]
  expect tab.texts(css(".waste .figure")) == ["0.0", "0.0", "1.2", "6.7", "14.2", "23.0"]
  expect tab.texts(css(".sellout .figure")) == ["100%", "100%", "50%", "25%", "25%", "0%"]
  expect tab.texts(css(".best .count")) == ["3"]
  expect tab.attribute(css(".best .sellout .bar"), "style") == "bottom: 0%; height: 25%;"

  // The best count wastes 6.7 portions, and a full oven 23.
  expect tab.attribute(css(".best .waste .bar"), "style")?.contains("height: 29.13") == true
}

test "a loss hangs below the line" {
  tab = open_four_days()

  // Profits now run from -$15 for five trays, up to $33.75 for two. That's 4 parts to 9.
  enter(tab, "Cost each", "3")
  expect tab.count(css(".loss")) == 1
  expect tab.attribute(css(".loss"), "style")?.starts_with("bottom: 0%; height: 30.76") == true
  expect tab.attribute(css(".best .profit .bar"), "style")?.starts_with("bottom: 30.76") == true
}

test "trying another count compares it with the recommendation" {
  tab = open_four_days()
  tab.click("Try 5 trays")
  expect tab.is_visible("Cooking 5 trays earns $21.25 less than 3.")
  expect tab.is_visible("27.0 sold + 23.0 left = 50.0 cooked. It sells out on 0% of days.")
  expect tab.is_visible("Cook 3 trays")
}

test "a count that no longer fits the oven isn't tried" {
  tab = open_four_days()
  tab.click("Try 5 trays")
  enter(tab, "Oven space trays", "2")
  expect tab.is_visible("Cooking 2 trays is the recommendation.")
}

test "going back to the recommendation follows it again" {
  tab = open_four_days()
  tab.click("Try 5 trays")
  tab.click("Try 3 trays")
  enter(tab, "Cost each", "2.25")
  expect tab.is_visible("Cooking 2 trays is the recommendation.")
  tab.click("Try 3 trays")
  expect tab.is_visible("Cooking 3 trays earns the same as 2, but wastes more.")
}

test "the table has the exact figures" {
  tab = open_four_days()
  tab.click("Show the exact figures")
  cells = tab.texts(css(".tray-table tbody :is(td, th)"))
  expect cells.size == 6 * 7
  expect cells[14..21] == ["2", "20", "18.8", "1.2", "8.3", "50%", "$53.75"]
}

test "cooking nothing sells out, if the only day sold out at nothing" {
  tab = open_kitchen(stew_kitchen([(0, true)]))
  expect tab.texts(css(".sellout .figure")) == ["100%", "0%", "0%", "0%", "0%", "0%"]
  expect tab.texts(css(".verdict dd")) == ["$0.00", "0.0", "0.0", "100%"]
}

test "a count that ties on waste too isn't said to waste more" {
  tab = open_four_days()
  enter(tab, "Cost each", "5")
  tab.click("Try 1 tray")
  expect tab.texts(css(".readout strong")) == ["Cooking 1 tray earns and wastes the same as 0."]
}

test "on the menu, the chart has every count, and marks those that the others' trays rule out" {
  tab = open_kitchen(menu_kitchen([stew, pie]))
  expect tab.texts(css(".profit .figure")) == ["$0", "$30", "$60", "$65", "$70", "$50"]
  expect tab.texts(css(".ruled-out .count")) == ["3", "4", "5"]
  expect tab.texts(css(".best .count")) == ["2"]
  expect tab.is_visible("Cooking 2 trays is the recommendation.")
  tab.click("Try 4 trays (ruled out)")
  expect tab.is_visible("Cooking 4 trays is ruled out by the other dishes’ trays.")
  tab.click("Try 1 tray")
  expect tab.is_visible("Cooking 1 tray earns $30.00 less than 2.")
  tab.click("Show the exact figures")
  expect tab.texts(css(".tray-table tbody tr > :first-child"))
    == ["0", "1", "2", "3 (ruled out)", "4 (ruled out)", "5 (ruled out)"]
}

test "a least count rules out the counts below it, and an empty space rules out nothing" {
  tab = open_kitchen(menu_kitchen([stew, pie.at_least(4)], oven: 9))
  go_to(tab, "Pie")
  expect tab.texts(css(".ruled-out .count")) == ["0", "1", "2", "3", "6", "7", "8", "9"]
  tab.click("Try 3 trays (ruled out)")
  expect tab.is_visible("Cooking 3 trays is ruled out by its least count.")
}

test "with no plan, every count is ruled out" {
  tab = open_kitchen(menu_kitchen([stew.at_least(each(4, 40)), pie.at_least(2)]))
  expect tab.count(css(".plan")) == 6 and tab.count(css(".plan.ruled-out")) == 6
  expect tab.texts(css(".readout strong")) == ["With no plan, no count is recommended."]
}

test "a picked count and an open table stay, as the dish leaves the menu or the plan goes" {
  tab = open_kitchen(menu_kitchen([stew, pie.at_least(1)]))
  tab.click("Try 1 tray")
  tab.click("Show the exact figures")
  tab.click("On today’s menu")
  expect tab.is_visible("Cooking 1 tray earns $40.00 less than 4.")
  enter(tab, "At least, for Stew", "5")
  tab.click("On today’s menu")
  expect tab.is_visible("There’s no plan") and tab.is_visible("← 10 cooked")
  expect tab.texts(css(".tray-table tbody tr > :first-child")).size == 6
}
