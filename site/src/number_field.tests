import test_tabs { BrowserTab }
import ./helpers { menu_kitchen, stew }
import ./page_helpers { go_to, open_kitchen }

// A field's least, and then its most and its step, if it has them.
fn limits(tab: BrowserTab, field: Str) -> Text {
  ["min", "max", "step"].filter_map(name => tab.attribute(field, name)).join(" ")
}

test "each number field has its own limits" with test_tabs {
  tab = open_kitchen(menu_kitchen([stew]))
  expect limits(tab, "Expected headcount diners") == "1 10000"
  expect limits(tab, "Oven space trays") == "1 40" and limits(tab, "At least, for Stew") == "0 40"
  expect limits(tab, "A tray holds portions") == "1 500"
  for field in ["Give or take %", "Pace varies by %"] { expect limits(tab, field) == "0 50" }
  for field in ["Cost each", "Price each", "Extra cost a batch"] {
    expect limits(tab, field) == "0 1000 0.01"
  }

  for field in ["Service lasts min", "Count sales after min", "Cooking takes min"] {
    expect limits(tab, field) == "1 720"
  }

  tab.click("Add a day")
  expect limits(tab, "Diners that day in all") == "1 10000"
  expect limits(tab, "How many you sold portions") == "0 10000"
  expect limits(tab, "Or share of diners %") == "0 100 0.1"
  expect tab.is_focused("How many you sold portions")
  tab.click("Cancel")
  go_to(tab, "Today’s menu")
  tab.click("Record lunch")
  expect limits(tab, "Diners who came in all") == "1 10000"
  expect limits(tab, "Cooked, for Stew") == "0 80" and limits(tab, "Left, for Stew") == "0"
}
