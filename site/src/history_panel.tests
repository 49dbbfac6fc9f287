import test_tabs { BrowserTab, css, open_tab, role }
import ./helpers { history_of, stew_kitchen }
import ./history { Diners, Sold }
import ./page_helpers { enter, open_four_days, open_kitchen }

with test_tabs

fn shares(tab: BrowserTab) -> List<Text> { tab.texts(css(".history tbody tr > :nth-child(4)")) }

fn add_day(tab: BrowserTab, date: Str, sold: Str) {
  tab.click("Add a day")
  tab.type("Date", date)
  tab.type("How many you sold portions", sold)
  tab.click("Save")
}

test "a dish gets a recommendation with its first day" {
  tab = open_kitchen(stew_kitchen([]))
  expect tab.count(css(".verdict")) == 0 and tab.has_text(css(".history"), "Add a day or two")
  add_day(tab, "2020-02-03", "40")
  expect tab.is_visible("Cook 4 trays")
  expect tab.texts(css(".history tbody tr:has(button) > *"))[..5]
    == ["Feb 3, 2020 Mon", "100", "40", "40.0%", "Had enough"]
}

test "a day can be entered as a share, which then follows the diners" {
  tab = open_kitchen(stew_kitchen([]))
  tab.click("Add a day")
  tab.type("How many you sold portions", "7")
  expect tab.value("Or share of diners %") == "7.0"
  tab.type("Or share of diners %", "20")
  tab.type("Diners that day in all", "250")
  expect tab.value("How many you sold portions") == "50"
  tab.click("Save")
  expect shares(tab) == ["20.0%"] and tab.is_visible("Cook 2 trays")
}

test "a sold-out day is marked, and raises the recommendation" {
  tab = open_four_days()
  tab.click("Correct Jan 3, 2020")
  tab.click("It sold out")
  tab.click("Save")
  expect shares(tab) == ["45.0%", "over 28.0%", "20.0%", "15.0%"]
  expect tab.texts(css(".history .badge")) == ["Sold out: understates demand"]
  expect tab.is_visible("4 days, of which 1 sold out.") and tab.is_visible("Cook 4 trays")
}

test "a day that can't be right is refused, with the reason" {
  tab = open_four_days()
  mistakes = [
    ("2020-02-03", "", "Fill in the date, the diners, and either the portions or the share."),
    ("2020-02-03", "101", "That’s more portions than there were diners."),
    ("2999-01-01", "30", "That day hasn’t happened yet."),
    ("2027-03-02", "101", "That day hasn’t happened yet."),
    ("2020-01-02", "30", "This dish already has a day with that date."),
  ]
  for (date, sold, reason) in mistakes {
    add_day(tab, date, sold)
    expect tab.texts(css("dialog .alert")) == [reason]
    tab.click("Cancel")
  }

  expect shares(tab) == ["45.0%", "28.0%", "20.0%", "15.0%"]
}

test "a correction that's abandoned leaves nothing behind" {
  tab = open_four_days()
  tab.click("Correct Jan 3, 2020")
  tab.type("How many you sold portions", "99")
  tab.press("escape")
  tab.click("Correct Jan 3, 2020")
  expect tab.value("How many you sold portions") == "28"
}

test "a removed day can be brought back" {
  tab = open_four_days()
  tab.click("Remove Jan 4, 2020")
  expect shares(tab) == ["28.0%", "20.0%", "15.0%"] and tab.is_visible("Cook 2 trays")
  tab.click(role(:button, "Undo"))
  expect shares(tab).size == 4 and tab.is_visible("Cook 3 trays")
}

test "two tabs that add days at once keep both" {
  first = open_kitchen(stew_kitchen([]))
  first.click("Add a day")
  first.type("How many you sold portions", "10")
  second = open_tab("/")
  add_day(second, "2020-02-03", "40")
  first.click("Save")
  expect shares(first) == ["10.0%", "40.0%"] and shares(second) == shares(first)
}

test "a run of shares can be entered without typing any dates" {
  tab = open_kitchen(stew_kitchen([]))
  for share in ["31", "27.5", "35"] {
    tab.click("Add a day")
    enter(tab, "Or share of diners %", share)
  }

  // A share is kept as whole portions, and there were 100 diners.
  expect shares(tab) == ["31.0%", "28.0%", "35.0%"]
}

test "a sold-out day keeps its mark and its diners through a correction and an undo" {
  tab = open_kitchen(stew_kitchen([(30, true)]))
  enter(tab, "Expected headcount diners", "200")
  tab.click("Correct Jan 1, 2020")
  tab.type("How many you sold portions", "40")
  tab.click("Save")
  expect shares(tab) == ["over 40.0%"]
  tab.click("Remove Jan 1, 2020")
  tab.click(role(:button, "Undo"))
  tab.reload()
  expect shares(tab) == ["over 40.0%"]
}

test "an undo doesn't replace a day that has since taken the date" {
  tab = open_kitchen(stew_kitchen([(30, false)]))
  tab.click("Remove Jan 1, 2020")
  add_day(tab, "2020-01-01", "40")
  tab.click(role(:button, "Undo"))
  expect shares(tab) == ["40.0%"] and tab.is_visible("This dish already has a day with that date.")
}

test "a correction doesn't wipe out a sold-out mark that another tab has made since" {
  first = open_kitchen(stew_kitchen([(30, false)]))
  first.click("Correct Jan 1, 2020")
  second = open_tab("/")
  second.click("Correct Jan 1, 2020")
  second.click("It sold out")
  second.click("Save")
  enter(first, "How many you sold portions", "31")
  expect shares(second) == ["over 30.0%"]
  expect first.has_text(css("dialog .alert"), "has changed since")
  expect first.value("How many you sold portions") == "31"
}

test "a correction doesn't count a day twice, if another tab has moved it" {
  first = open_kitchen(stew_kitchen([(30, false)]))
  first.click("Correct Jan 1, 2020")
  second = open_tab("/")
  second.click("Correct Jan 1, 2020")
  enter(second, "Date", "2020-01-09")
  enter(first, "How many you sold portions", "31")
  expect shares(second) == ["30.0%"]
  first.click("Cancel")
  first.click("Correct Jan 9, 2020")
  enter(first, "How many you sold portions", "31")
  expect shares(second) == ["31.0%"]
}

test "a sold-out day whose share shows as 100.0% isn't over that, and keeps its mark" {
  tab = open_kitchen(stew_kitchen([(100, true), (40, false), (20, true)]))
  tab.click("Add a day")
  tab.type("Diners that day in all", "10000")
  tab.type("How many you sold portions", "9999")
  tab.click("It sold out")
  tab.click("Save")
  expect shares(tab) == ["100.0%", "over 20.0%", "40.0%", "100.0%"]
  expect tab.texts(css(".history .badge")) == List.filled(3, "Sold out: understates demand")
}

test "a share is over its figure just when the day sold out and that figure is under 100" {
  diners: Diners = each(9, 1999, 2000, 10_000)
  sold_out = each(true, false)
  var kitchen = stew_kitchen([])
  kitchen.dishes[0].past =
    history_of(List.filled_by(8, at => (Sold(diners - at), sold_out)), diners: diners)
  tab = open_kitchen(kitchen)
  expect shares(tab).size == 8 and tab.count(css(".history .badge")) == if sold_out { 8 } else { 0 }
  for share in shares(tab) {
    figure = share.replace("over ", "").replace("%", "").to_float() else panic("it's a number")
    expect share.starts_with("over ") == (sold_out and figure < 100.0)
  }
}

test "a sample's days are the latest weekdays, ten to a page" {
  tab = open_tab("/")
  dates = css(".history tbody tr:has(button) > :first-child")
  expect tab.texts(dates) == [
    "Feb 26, 2027 Fri", "Feb 25, 2027 Thu", "Feb 24, 2027 Wed", "Feb 23, 2027 Tue",
    "Feb 22, 2027 Mon", "Feb 19, 2027 Fri", "Feb 18, 2027 Thu", "Feb 17, 2027 Wed",
    "Feb 16, 2027 Tue", "Feb 15, 2027 Mon",
  ]
  tab.click("Next page")
  expect tab.texts(dates) == [
    "Feb 12, 2027 Fri", "Feb 11, 2027 Thu", "Feb 10, 2027 Wed", "Feb 9, 2027 Tue",
    "Feb 8, 2027 Mon",
  ]
}
