import test_tabs { BrowserTab, css, open_tab }
import ./helpers { Course, menu_kitchen, pie, stew, stew_kitchen }
import ./page_helpers { go_to, import_file, import_rows, open_four_days, open_kitchen, totals }

with test_tabs

test "an import adds the new days, and leaves the others alone" {
  tab = open_four_days()
  import_rows(tab, "2020-01-04,100,99,no\n2020-01-05,100,30,yes")
  expect tab.is_visible("Added 1 of the file’s 2 days")
  expect tab.is_visible("5 days, of which 1 sold out.") and tab.is_visible("45.0%")
}

test "a file with a bad row adds nothing" {
  tab = open_four_days()
  import_rows(tab, "2020-01-05,100,30,no\n2020-01-06,100,lots,no")
  expect tab.is_visible("Line 3: sold must be a whole number. Nothing was added.")
  tab.click("Cancel")
  expect tab.is_visible("4 days, of which 0 sold out.")
}

test "an export has every day" {
  tab = open_kitchen(stew_kitchen([(20, false), (40, true)]))
  tab.click("Export")
  expect tab.downloads().map(file => file.name) == ["Stew.csv"]
  expect tab.downloads()[0].text().lines()
    == ["date,diners,sold,sold out", "2020-01-01,100,20,no", "2020-01-02,100,40,yes"]
}

test "an export is in order of date, however the days were added" {
  tab = open_kitchen(stew_kitchen([(20, false)]))
  import_rows(tab, "2019-12-31,90,30,no")
  tab.click("Export")
  expect tab.downloads()[0].text().lines()[1..] == ["2019-12-31,90,30,no", "2020-01-01,100,20,no"]
}

test "two files that are dropped together are refused" {
  tab = open_four_days()
  tab.add_file("a.csv", "text/csv", "date,diners,sold,sold out\n2020-02-01,100,30,no".bytes)
  tab.add_file("b.csv", "text/csv", "date,diners,sold,sold out\n2020-03-01,100,60,yes".bytes)
  tab.click("Import")
  tab.drop_files(css(".drop-zone"), ["a.csv", "b.csv"])
  expect tab.is_visible("Import one file at a time. Nothing was added.")
  tab.drop_files(css(".drop-zone"), ["b.csv"])
  expect tab.is_visible("5 days, of which 1 sold out.")
}

test "an import adds every day that was dropped, or says that it added none" {
  // Each file has two days, and the one at `spoiled` has a row that can't be read.
  files = each(1..4)
  spoiled = each(0..files + 1)
  tab = open_kitchen(stew_kitchen([]))
  names = List.filled_by(files, at => "{at}.csv")
  for at, name in names {
    sold = if at == spoiled { "lots" } else { "30" }
    rows = "2020-0{at + 1}-01,100,20,no\n2020-0{at + 1}-02,100,{sold},no"
    tab.add_file(name, "text/csv", "date,diners,sold,sold out\n{rows}".bytes)
  }

  tab.click("Import")
  tab.drop_files(css(".drop-zone"), names)
  is_refused = tab.has_text(css("body"), "Nothing was added.")
  if files == 1 { expect is_refused == (spoiled == 0) }
  expect tab.count(css(".day-buttons")) == if is_refused { 0 } else { 2 * files }
}

test "carriage returns, a line of spaces and a comma in a thousand are all accepted" {
  tab = open_kitchen(stew_kitchen([]))
  import_rows(tab, "2020-02-01,\"1,200\",300,no\n   \n2020-02-02,100,35,yes\n", ending: "\r")
  expect tab.is_visible("Added 2 of the file’s 2 days")
  cells = tab.texts(css(".history tbody tr:has(button) > *"))
  expect cells[..5]
    == ["Feb 2, 2020 Sun", "100", "35", "over 35.0%", "Sold out: understates demand"]
  expect cells[6..11] == ["Feb 1, 2020 Sat", "1200", "300", "25.0%", "Had enough"]
}

test "a comma that doesn't mark a thousand is refused" {
  tab = open_kitchen(stew_kitchen([]))
  import_rows(tab, "2020-02-01,\"12,00\",300,no\n   \n2020-02-02,100,35,yes\n", ending: "\r")
  expect tab.is_visible("Line 2: diners must be a whole number. Nothing was added.")
  expect tab.count(css(".day-buttons")) == 0
}

test "a row that has lost a cell is refused, with both counts" {
  tab = open_kitchen(stew_kitchen([]))
  import_rows(tab, "2020-02-01,\"1,200\",300,no\n   \n2020-02-02,100,35\n", ending: "\r")
  expect tab.is_visible("Line 4 has 3 cells, but the heading has 4. Nothing was added.")
  expect tab.count(css(".day-buttons")) == 0
}

test "a file with no sold-out column, or that isn't UTF-8, is refused" {
  files: List<(List<u8>, Str)> = [
    (concat(["date,diners,sold\n2020-02-01,100,30"]), "There’s no column called “sold out”."),
    ([100, 233, 10], "That isn’t a CSV file in UTF-8."),
  ]
  tab = open_kitchen(menu_kitchen([stew, pie]))
  for (bytes, reason) in files {
    import_file(tab, bytes)
    expect tab.is_visible("{reason} Nothing was added.")
    tab.click("Cancel")
    expect tab.is_visible("2 days, of which 0 sold out.")
  }
}

test "an import can fill a history, but one that would overfill it adds nothing" {
  tab = open_kitchen(menu_kitchen([Course { ..stew, sales: List.filled(999, 20) }, pie]))
  import_rows(tab, "2027-02-25,100,30,no\n2027-02-26,100,30,no")
  expect tab.is_visible("A dish can have at most 1,000 days. Nothing was added.")
  tab.click("Cancel")
  expect tab.is_visible("999 days, of which 0 sold out.")
  import_rows(tab, "2027-02-26,100,30,no")
  expect tab.is_visible("1,000 days, of which 0 sold out.")
}

test "an import doesn't replace a sample's made-up days" {
  tab = open_tab("/")
  import_rows(tab, "2027-02-26,420,40,yes")
  expect tab.is_visible("Added 0 of the file’s 1 day")
  expect tab.is_visible("15 days, of which 3 sold out.")
  go_to(tab, "Today’s menu")
  expect totals(tab)[0] == "$1,131.75"
  expect tab.is_visible(
    "A sold-out warning means that real demand may be quite different. Cook extra once to find out."
  )
}
