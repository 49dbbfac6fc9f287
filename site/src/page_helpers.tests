import json
import test_tabs { BrowserTab, css, open_blank_tab, role }
import ./advice { OvenSize }
import ./helpers { Course, menu_kitchen, stew_kitchen }
import ./kitchen { Kitchen }

// Opens the page, with this text where its kitchen is saved.
pub fn open_saved(text: Str) -> BrowserTab {
  tab = open_blank_tab()
  tab.store(:local, "kitchen", text)
  tab.visit("/")
  tab
}

pub fn open_kitchen(kitchen: Kitchen) -> BrowserTab { open_saved(json.encode(kitchen)) }

// Its days are uneven, so that the figures are fractions, and a slip in one is likely to show.
pub fn open_four_days() -> BrowserTab {
  open_kitchen(stew_kitchen([(15, false), (20, false), (28, false), (45, false)]))
}

pub fn enter(tab: BrowserTab, field: Str, text: Str) {
  tab.type(field, text)
  tab.press("enter")
}

pub fn go_to(tab: BrowserTab, name: Str) { tab.click(role(:tab, name)) }

// Opens the sheet, with these dishes on the menu.
pub fn open_menu(courses: [Course], oven: OvenSize = 5) -> BrowserTab {
  tab = open_kitchen(menu_kitchen(courses, oven: oven))
  go_to(tab, "Today’s menu")
  tab
}

pub fn trays(tab: BrowserTab) -> List<Text> {
  tab.texts(css(".menu-table tbody tr > :nth-child(2)"))
}

// The profit, the portions sold and left, and any notes.
pub fn totals(tab: BrowserTab) -> List<Text> { tab.texts(css(".totals :is(dd, p)")) }

pub fn toggle(tab: BrowserTab, name: Str) { tab.click(role(:checkbox, name)) }

pub fn save(tab: BrowserTab, entries: [(Str, Str)]) {
  for (field, text) in entries { tab.type(field, text) }
  tab.click("Save")
}

pub fn add_dish(tab: BrowserTab, name: Str) {
  tab.click("New dish")
  enter(tab, "Name", name)
}

// Chooses Rename or Remove for the open dish.
pub fn choose(tab: BrowserTab, item: Str) {
  tab.click("Rename or remove")
  tab.click(role(:menuitem, item))
}

pub fn remove_dish(tab: BrowserTab) {
  choose(tab, "Remove")
  tab.click("Remove dish")
}

// The first page of a dish's days, from the latest back. It leaves the sheet open.
pub fn past_days(tab: BrowserTab, name: Str) -> List<Text> {
  go_to(tab, name)
  cells = tab.texts(css(".history tbody tr:has(button) > :not(:last-child)"))
  go_to(tab, "Today’s menu")
  cells.chunks(5).list().map(row => row.join(" | "))
}

// Those that come after the course's own days, which all have to be there still.
pub fn new_days(tab: BrowserTab, course: Course) -> List<Text> {
  days = past_days(tab, course.name)
  added = days.size - course.sales.size
  expect added >= 0
  for at, sold in course.sales.reversed() { expect days[added + at].contains(" | 100 | {sold} | ") }
  days[..added].list()
}

pub fn import_file(tab: BrowserTab, contents: [u8]) {
  tab.add_file("days.csv", "text/csv", contents)
  tab.click("Import")
  tab.drop_files(css(".drop-zone"), ["days.csv"])
}

// Imports a file that has the usual heading and these rows, and whose lines end in `ending`.
pub fn import_rows(tab: BrowserTab, rows: Str, ending: Str = "\n") {
  import_file(tab, "date,diners,sold,sold out\n{rows}".replace("\n", ending))
}
