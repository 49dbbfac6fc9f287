import json
import test_tabs { BrowserTab, css, open_blank_tab, role }
import ./advice { OvenSize }
import ./helpers { Course, history_of, menu_kitchen }
import ./history { Sold }
import ./kitchen { Dish, Kitchen }
import ./rush { Terms }
import ./service { Recipe }

// A kitchen that's small enough to work out by hand. It expects exactly 100 diners, as on each past
// day, so the demands are just the past sales.
pub fn stew_kitchen(sales: [(Sold, Bool)]) -> Kitchen {
  recipe = Recipe { cost: 2, price: 5, tray_size: 10 }
  backup = Terms { service: 100, count_after: 40, cooking: 10, fee: 4, pace_leeway: 0 }
  var kitchen = Kitchen { headcount: 100, headcount_leeway: 0, oven: 5, backup }
  _ = kitchen.add_dish("Stew", recipe, history_of(sales))
  kitchen
}

pub fn open_kitchen(kitchen: Kitchen) -> BrowserTab {
  tab = open_blank_tab()
  tab.store(:local, "kitchen", json.encode(kitchen))
  tab.visit("/")
  tab
}

pub fn open_stew() -> BrowserTab {
  open_kitchen(stew_kitchen([(15, false), (20, false), (28, false), (45, false)]))
}

pub fn enter(tab: BrowserTab, field: Str, text: Str) {
  tab.type(field, text)
  tab.press("enter")
}

pub fn go_to(tab: BrowserTab, name: Str) { tab.click(role(:tab, name)) }

// Opens the sheet, with these dishes on the menu.
pub fn open_menu(courses: [Course], oven: OvenSize = 5) -> BrowserTab {
  tab = open_kitchen(menu_kitchen(courses, oven: oven))
  go_to(tab, "Today’s menu")
  tab
}

pub fn trays(tab: BrowserTab) -> List<Text> {
  tab.texts(css(".menu-table tbody tr > :nth-child(2)"))
}

// The profit, the portions sold and left, and any notes.
pub fn totals(tab: BrowserTab) -> List<Text> { tab.texts(css(".totals :is(dd, p)")) }

pub fn toggle(tab: BrowserTab, name: Str) { tab.click(role(:checkbox, name)) }

pub fn save(tab: BrowserTab, entries: [(Str, Str)]) {
  for (field, text) in entries { tab.type(field, text) }
  tab.click("Save")
}

// A dish's days from the latest back, apart from the two that it began with.
pub fn new_days(tab: BrowserTab, name: Str) -> List<Text> {
  go_to(tab, name)
  cells = tab.texts(css(".history tbody tr:has(button) > :not(:last-child)"))
  go_to(tab, "Today’s menu")
  cells.chunks(5).list().map(row => row.join(" | ")).filter(row => not row.contains("2020"))
}

pub fn import_rows(tab: BrowserTab, rows: Str) {
  tab.add_file("days.csv", "text/csv", "date,diners,sold,sold out\n{rows}".bytes)
  tab.click("Import")
  tab.drop_files(css(".drop-zone"), ["days.csv"])
}
