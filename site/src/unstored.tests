import test_tabs { BrowserTab, css, open_tab, wait }
import ./helpers { pie, stew }
import ./page_helpers { enter, go_to, import_rows, new_days, open_menu, save, totals }

with test_tabs

fn says(tab: BrowserTab, text: Str) -> Bool { tab.has_text(css("body"), text) }

fn says_unstored(tab: BrowserTab) -> Bool { says(tab, "Your latest changes aren’t stored") }

fn says_lost(tab: BrowserTab) -> Bool { says(tab, "changes that this tab couldn’t store are lost") }

fn record_left(tab: BrowserTab, name: Str, trays: Str, left: Str) {
  tab.click("Record lunch")
  save(tab, [("Cooked, for {name}", trays), ("Left, for {name}", left)])
}

// The storage is still full afterward.
fn record_stew_while_full() -> BrowserTab {
  tab = open_menu([stew, pie])
  tab.set_storage_full(true)
  record_left(tab, "Stew", "2", "2")
  tab
}

test "a lunch or an import that isn't stored says so, until a reload drops it" {
  tab = record_stew_while_full()
  expect totals(tab)[0] == "$126.67"
  expect not says(tab, "Recorded")
  expect says_unstored(tab) and not tab.is_visible("Dismiss")
  wait(5m)
  expect says_unstored(tab)
  go_to(tab, "Stew")
  expect says_unstored(tab) and not tab.is_visible("Dismiss")
  import_rows(tab, "2020-01-05,100,30,no")
  expect tab.is_visible("4 days, of which 0 sold out.")
  expect says_unstored(tab) and not says(tab, "Added")
  tab.reload()
  go_to(tab, "Today’s menu")
  expect totals(tab)[0] == "$130.00" and not says_unstored(tab)
}

test "the next save that works stores the earlier changes too" {
  tab = record_stew_while_full()
  expect says_unstored(tab)
  tab.set_storage_full(false)
  record_left(tab, "Pie", "3", "4")
  expect tab.is_visible("Recorded 1 dish") and not says_unstored(tab)
  tab.reload()
  expect new_days(tab, "Stew") == ["Mar 1, 2027 Mon | 100 | 18 | 18.0% | Had enough"]
  expect new_days(tab, "Pie") == ["Mar 1, 2027 Mon | 100 | 26 | 26.0% | Had enough"]
  expect totals(tab)[0] == "$136.67"
}

test "another tab's save is kept, and the chef is told of what it cost" {
  tab = record_stew_while_full()
  tab.set_storage_full(false)
  enter(open_tab("/"), "Oven space trays", "6")
  record_left(tab, "Pie", "3", "4")
  expect tab.is_visible("Recorded 1 dish") and not says_unstored(tab)
  wait(5m)
  was_told = says_lost(tab)
  tab.reload()
  expect new_days(tab, "Pie") == ["Mar 1, 2027 Mon | 100 | 26 | 26.0% | Had enough"]
  expect tab.value("Oven space trays") == "6"
  expect new_days(tab, "Stew") == [] and was_told
}
