import test_tabs { BrowserTab, css, open_tab, role, wait }
import ./helpers { Course, menu_kitchen, pie, stew, untried }
import ./page_helpers {
  enter, go_to, new_days, open_kitchen, open_menu, past_days, remove_dish, save, toggle, totals,
  trays,
}

with test_tabs

// A test's clock starts on Monday, March 1, 2027.
const diners = "Diners who came in all"

const wrap = Course { ..untried, name: "Wrap" }

fn open_form(courses: [Course] = [stew, pie]) -> BrowserTab {
  tab = open_menu(courses)
  tab.click("Record lunch")
  tab
}

// The date and the diners, and then each dish's trays and portions left.
fn typed(tab: BrowserTab) -> List<Text> {
  [tab.value("Date"), tab.value(diners)] + tab.texts(css(".lunch-row strong")).map(name => {
    "{name} {tab.value("Cooked, for {name}")}/{tab.value("Left, for {name}")}"
  })
}

fn refusal(tab: BrowserTab) -> Text { tab.texts(css("dialog [role=alert]")).join("") }

fn saved(tab: BrowserTab) -> Text? { tab.stored(:local, "kitchen") }

test "a lunch is recorded from its leftovers, and the plan takes it in" {
  tab = open_form()
  expect typed(tab) == ["2027-03-01", "100", "Stew 2/", "Pie 3/"]
  save(tab, [("Left, for Stew", "2"), ("Left, for Pie", "4")])
  expect tab.is_visible("Recorded 2 dishes") and tab.count(css("dialog form")) == 0
  for _ in 0..2 {
    expect trays(tab) == ["2", "3"] and totals(tab)[0] == "$136.67"
    expect new_days(tab, stew) == ["Mar 1, 2027 Mon | 100 | 18 | 18.0% | Had enough"]
    expect new_days(tab, pie) == ["Mar 1, 2027 Mon | 100 | 26 | 26.0% | Had enough"]
    tab.reload()
  }
}

test "an earlier lunch has its own diners and trays" {
  tab = open_form()
  save(tab, [
    ("Date", "2027-02-28"), (diners, "80"), ("Cooked, for Stew", "4"), ("Left, for Stew", "4"),
    ("Cooked, for Pie", "1"), ("Left, for Pie", "2"),
  ])
  expect new_days(tab, stew) == ["Feb 28, 2027 Sun | 80 | 36 | 45.0% | Had enough"]
  expect new_days(tab, pie) == ["Feb 28, 2027 Sun | 80 | 8 | 10.0% | Had enough"]
  expect tab.value("Expected headcount diners") == "100"
  expect trays(tab) == ["4", "1"] and totals(tab)[0] == "$126.67"
  tab.click("Record lunch")
  expect typed(tab) == ["2027-03-01", "100", "Stew 4/", "Pie 1/"]
}

test "a blank row is skipped, and a recorded day can be removed" {
  tab = open_form()
  save(tab, [("Cooked, for Stew", each("2", "")), ("Left, for Pie", "20")])
  expect tab.is_visible("Recorded 1 dish") and new_days(tab, stew) == []
  expect new_days(tab, pie) == ["Mar 1, 2027 Mon | 100 | 10 | 10.0% | Had enough"]
  expect trays(tab) == ["2", "3"] and totals(tab)[0] == "$113.33"
  go_to(tab, "Pie")
  tab.click("Remove Mar 1, 2027")
  go_to(tab, "Today’s menu")
  expect totals(tab)[0] == "$130.00"
}

test "a dish with no past days gets its first, and one that's off the menu has no row" {
  tab = open_menu([stew, pie, wrap.at_least(1)])
  toggle(tab, "Pie")
  expect totals(tab)[0] == "$70.00"
  tab.click("Record lunch")
  expect typed(tab)[2..] == ["Stew 4/", "Wrap 1/"]
  save(tab, [("Left, for Wrap", "3")])
  expect new_days(tab, wrap) == ["Mar 1, 2027 Mon | 100 | 7 | 7.0% | Had enough"]
  expect totals(tab)[0] == "$85.00" and not tab.has_text(css(".totals"), "leave out")
}

test "a dish that wasn't cooked is skipped, and isn't judged unwanted" {
  tab = open_form([stew, pie, wrap])
  before = saved(tab)
  expect typed(tab)[4] == "Wrap 0/"
  save(tab, [("Left, for Wrap", "0")])
  expect saved(tab) == before
  expect refusal(tab)
    == "A row with 0 trays is skipped. Fill in the portions left for a dish that was cooked. "
      + "Nothing was saved."
  save(tab, [("Left, for Wrap", "1")])
  expect refusal(tab).starts_with("Wrap: That’s more portions left than were cooked.")
  if each(true, false) { tab.click("It ran out, for Wrap") }
  save(tab, [("Left, for Wrap", "0"), ("Left, for Stew", "2")])
  expect tab.is_visible("Recorded 1 dish") and new_days(tab, wrap) == []
  expect totals(tab)[0] == "$126.67"
  expect totals(tab)[3] == "The totals leave out what has no past days: Wrap."
}

test "a date that one dish has stops the whole save, until its row is blank" {
  tab = open_menu([stew, pie])
  go_to(tab, "Pie")
  tab.click("Add a day")
  enter(tab, "How many you sold portions", "12")
  go_to(tab, "Today’s menu")
  before = saved(tab)
  tab.click("Record lunch")
  save(tab, [
    ("Cooked, for Stew", "2"), ("Left, for Stew", "2"),
    ("Cooked, for Pie", "3"), ("Left, for Pie", "4"),
  ])
  expect refusal(tab) == "Pie: This dish already has a day with that date. Nothing was saved."
  expect saved(tab) == before and typed(tab) == ["2027-03-01", "100", "Stew 2/2", "Pie 3/4"]
  save(tab, [("Left, for Pie", "")])
  expect new_days(tab, stew) == ["Mar 1, 2027 Mon | 100 | 18 | 18.0% | Had enough"]
  expect new_days(tab, pie) == ["Mar 1, 2027 Mon | 100 | 12 | 12.0% | Had enough"]
}

test "once a dish has today's day, the trays start blank until tomorrow" {
  set_time_limit(120s)

  why = "The trays start blank"
  tab = open_tab("/")
  go_to(tab, "Today’s menu")
  tab.click("Record lunch")
  expect typed(tab)[2..] == ["Chicken curry 7/", "Spinach lasagne 6/", "Fish tacos 5/"]
  expect not tab.has_text(css("dialog form"), why)
  save(tab, [("Left, for Chicken curry", "60")])
  tab.click("Record lunch")
  expect typed(tab)[2..] == ["Chicken curry /", "Spinach lasagne /", "Fish tacos /"]
  expect tab.has_text(css("dialog form"), why)
  save(tab, [("Left, for Spinach lasagne", "10")])
  expect refusal(tab).starts_with("Spinach lasagne: Fill in the trays that were cooked.")
  save(tab, [("Cooked, for Spinach lasagne", "6")])
  expect past_days(tab, "Spinach lasagne")[0] == "Mar 1, 2027 Mon | 420 | 62 | 14.8% | Had enough"
  wait(24h)
  split = trays(tab)
  tab.click("Record lunch")
  expect typed(tab) == [
    "2027-03-02", "420",
    "Chicken curry {split[0]}/", "Spinach lasagne {split[1]}/", "Fish tacos {split[2]}/",
  ]
  expect not tab.has_text(css("dialog form"), why)
}

test "a refusal gives its reason, saves nothing, and keeps what was typed" {
  mistakes: List<(List<(Str, Str)>, Str)> = [
    ([("Left, for Stew", "21")], "Stew: That’s more portions left than were cooked."),
    (
      [(diners, "20"), ("Left, for Stew", "2"), ("Left, for Pie", "4")],
      "Pie: That’s more portions sold than there were diners.",
    ),
    ([("Date", "2027-03-02"), ("Left, for Stew", "2")], "That day hasn’t happened yet."),
    ([], "Fill in the portions left for at least one dish."),
    ([("Date", ""), ("Left, for Stew", "2")], "Fill in the date."),
    ([(diners, ""), ("Left, for Stew", "2")], "Fill in the diners who came."),
    ([("Cooked, for Pie", ""), ("Left, for Pie", "0")], "Pie: Fill in the trays that were cooked."),
  ]
  tab = open_menu([stew, pie])
  before = saved(tab)
  for (entries, reason) in mistakes {
    tab.click("Record lunch")
    save(tab, entries)
    expect refusal(tab) == "{reason} Nothing was saved."
    for (field, text) in entries { expect tab.value(field) == text }
    tab.click("Cancel")
    expect saved(tab) == before and totals(tab)[0] == "$130.00"
  }
}

test "a full history is refused by name" {
  tab = open_form([stew, Course { ..pie, sales: List.filled(1000, 30) }])
  before = saved(tab)
  save(tab, [("Left, for Stew", "2"), ("Left, for Pie", "4")])
  expect refusal(tab) == "Pie: A dish can have at most 1,000 days. Nothing was saved."
  expect saved(tab) == before
}

test "a number that a field doesn't take stops the save, and isn't read as a blank" {
  (field, text) = each(
    ("Left, for Pie", "2.5"),
    ("Left, for Pie", "-1"),
    ("Left, for Pie", "99999999999999999999"),
    ("Cooked, for Stew", "81"),
    (diners, "0"),
  )
  tab = open_form()
  before = saved(tab)
  save(tab, [("Left, for Stew", "2"), (field, text)])
  tab.click("Save")
  expect saved(tab) == before and tab.value(field) == text and tab.is_focused(field)
}

test "Cancel and Escape save nothing, and the form starts afresh" {
  tab = open_form()
  before = saved(tab)
  tab.type("Left, for Stew", "2")
  if each(true, false) { tab.click("Cancel") } else { tab.press("escape") }
  tab.click("Record lunch")
  expect saved(tab) == before and typed(tab)[2..] == ["Stew 2/", "Pie 3/"]
}

test "a dish with nothing left is marked as sold out, and can be corrected and exported" {
  tab = open_form()
  save(tab, [("Left, for Stew", "0")])
  expect new_days(tab, stew)
    == ["Mar 1, 2027 Mon | 100 | 20 | over 20.0% | Sold out: understates demand"]
  go_to(tab, "Stew")
  tab.click("Correct Mar 1, 2027")
  enter(tab, "Diners that day in all", "90")
  tab.click("Export")
  expect tab.downloads()[0].text().lines()[3..] == ["2027-03-01,90,20,yes"]
}

test "a dish that ran out while its backup cooked is sold out, if it's ticked" {
  uneven = Course { ..stew, sales: [20, 80] }
  var kitchen = menu_kitchen([uneven], oven: 4)
  kitchen.backup.cooking = 25
  tab = open_kitchen(kitchen)
  go_to(tab, "Today’s menu")
  expect tab.texts(css("#backup li:not(:last-child) strong"))
    == ["Start with 4 trays", "Sold 21 or more?"]
  expect tab.is_visible("Then put 3 trays in the oven.")
  (is_ticked, outcome, worth) = each(
    (true, "over 68.0% | Sold out: understates demand", "$50.66"),
    (false, "68.0% | Had enough", "$44.00"),
  )
  tab.click("Record lunch")
  if is_ticked { tab.click("It ran out, for Stew") }
  save(tab, [("Cooked, for Stew", "7"), ("Left, for Stew", "2")])
  expect new_days(tab, uneven) == ["Mar 1, 2027 Mon | 100 | 68 | {outcome}"]
  expect tab.is_visible("Backups are worth {worth} a day to the whole menu")
}

test "a ticked row needs its portions left, and a refusal keeps the tick" {
  tab = open_form()
  before = saved(tab)
  expect not tab.is_checked("It ran out, for Stew") and not tab.is_checked("It ran out, for Pie")
  tab.click("It ran out, for Stew")
  save(tab, [("Left, for Pie", "4")])
  expect refusal(tab)
    == "Stew: Fill in the portions left, or untick “It ran out”. Nothing was saved."
  expect saved(tab) == before and tab.is_checked("It ran out, for Stew")
  tab.click("It ran out, for Stew")
  save(tab, [("Left, for Stew", "0")])
  expect new_days(tab, stew)
    == ["Mar 1, 2027 Mon | 100 | 20 | over 20.0% | Sold out: understates demand"]
  expect new_days(tab, pie) == ["Mar 1, 2027 Mon | 100 | 26 | 26.0% | Had enough"]
}

test "there's only a button while the sheet has a plan" {
  tab = open_menu([stew.at_least(4), pie.at_least(2)])
  expect not tab.is_visible("Record lunch")
  toggle(tab, "Pie")
  expect tab.is_visible("Record lunch")
  toggle(tab, "Stew")
  expect not tab.is_visible("Record lunch")
}

test "of two tabs that record the same lunch, the second is refused" {
  (first, second) = (open_form(), open_tab("/"))
  first.type("Left, for Stew", "2")
  go_to(second, "Today’s menu")
  second.click("Record lunch")
  save(second, [("Left, for Pie", "20")])
  save(first, [("Left, for Pie", "4")])
  expect refusal(first).starts_with("Pie: This dish already has")
  save(first, [("Left, for Pie", "")])
  for tab in [first, second] {
    expect new_days(tab, stew) == ["Mar 1, 2027 Mon | 100 | 18 | 18.0% | Had enough"]
    expect new_days(tab, pie) == ["Mar 1, 2027 Mon | 100 | 10 | 10.0% | Had enough"]
  }
}

test "a dish that another tab removes, or takes off the menu, is refused by name" {
  (tab, other) = (open_form(), open_tab("/"))
  tab.type("Left, for Stew", "2")
  if each(true, false) { other.click("On today’s menu") } else { remove_dish(other) }

  before = saved(tab)
  save(tab, [("Left, for Pie", "4")])
  expect refusal(tab).starts_with("Stew: This dish is no longer on the menu.")
  expect saved(tab) == before
  save(tab, [("Left, for Stew", "")])
  expect tab.is_visible("Recorded 1 dish")
}

test "the form keeps what was typed when another tab leaves the sheet with no plan" {
  (tab, other) = (open_form(), open_tab("/"))
  tab.type("Left, for Stew", "2")
  enter(other, "At least, for Stew", "6")
  expect typed(tab) == ["2027-03-01", "100", "Stew 2/2", "Pie 3/"]
  tab.click("Save")
  expect new_days(tab, stew).size == 1 and tab.value("At least, for Stew") == "6"
}

test "a long form fits a phone, and a refusal comes into sight" {
  set_time_limit(120s)

  tab = open_form(List.filled_by(12, at => Course { ..stew, name: "{at}{"W".repeat(58)}" }))
  width = each(340, 390, 700)
  tab.resize(width, 700)
  enter(tab, "Left, for 0{"W".repeat(58)}", "999")
  for part in [
    "html",
    "dialog[open]",
    "dialog form",
    ".lunch-row:first-of-type",
    "dialog [role=alert]",
  ] {
    expect not tab.overflows_horizontally(css(part))
  }

  (form, reason) = (tab.bounding_box(css("dialog[open]")), tab.bounding_box(css("#lunch-problem")))
  expect form.x >= 0.0 and form.x + form.width <= F64(width)
  expect form.y <= reason.y and reason.y + reason.height <= form.y + form.height
}

test "the button doesn't print, and an open form doesn't print as a blank page" {
  tab = open_form()
  tab.set_printing(true)
  expect tab.is_visible("Left, for Stew")
  tab.press("escape")
  expect tab.is_visible("$130.00") and not tab.is_visible("Record lunch")
}

test "of several faults, a refusal gives the first from the top of the form" {
  tab = open_form()
  save(tab, [
    ("Date", "2027-03-02"),
    (diners, ""),
    ("Left, for Stew", "21"),
    ("Left, for Pie", "31"),
  ])
  expect refusal(tab) == "That day hasn’t happened yet. Nothing was saved."
  save(tab, [("Date", "2027-03-01")])
  expect refusal(tab) == "Fill in the diners who came. Nothing was saved."
  save(tab, [(diners, "100")])
  expect refusal(tab) == "Stew: That’s more portions left than were cooked. Nothing was saved."
}

test "trays count at their size when the form is saved" {
  (tab, other) = (open_form(), open_tab("/"))
  tab.type("Left, for Stew", "2")
  enter(other, "A tray holds portions", "12")
  tab.click("Save")
  expect new_days(tab, stew) == ["Mar 1, 2027 Mon | 100 | 22 | 22.0% | Had enough"]
}

test "the form closes if another tab removes the kitchen's last dish" {
  (tab, other) = (open_form([stew]), open_tab("/"))
  expect tab.count(css("dialog form")) == 1
  remove_dish(other)
  expect tab.count(css("dialog form")) == 0
  expect tab.is_visible("There’s nothing on the menu. Choose New dish to begin.")
}

test "the diners start at the expected headcount, even in a second go" {
  tab = open_form()
  save(tab, [(diners, "80"), ("Left, for Stew", "2")])
  expect new_days(tab, stew) == ["Mar 1, 2027 Mon | 80 | 18 | 22.5% | Had enough"]
  tab.click("Record lunch")
  expect tab.value(diners) == "100"
}
