import json
import test_tabs { BrowserTab, css, open_blank_tab, open_tab, role, wait }
import ./helpers { stew_kitchen }
import ./page_helpers { enter, open_four_days, open_saved }

with test_tabs

const headcount = "Expected headcount diners"

fn notice(position: Int, button: Str) -> Text {
  css(".unreadable:nth-child({position} of .unreadable) button", text: button)
}

// Downloads all that's offered.
fn offered(tab: BrowserTab) -> List<Text> {
  before = tab.downloads().size
  for position in 1..=tab.count(css(".unreadable")) {
    wait(1s)
    tab.click(notice(position, "Download it"))
  }

  tab.downloads()[before..].map(file => file.text())
}

fn discard_first(tab: BrowserTab) {
  tab.click(notice(1, "Discard it"))
  tab.click("Discard for good")
}

test "what can't be read is offered through edits and reloads, until it's discarded" {
  text = `{"headcount":0}`
  tab = open_saved(text)
  expect tab.has_text(role(:alert), "couldn’t be read") and offered(tab) == [text]
  enter(tab, headcount, "300")
  expect offered(tab) == [text]
  tab.reload()
  expect tab.value(headcount) == "300" and offered(tab) == [text]
  discard_first(tab)
  expect tab.count(role(:alert)) == 0
  tab.reload()
  expect tab.count(role(:alert)) == 0 and tab.value(headcount) == "300"
}

table Damage | text: Str {
  emptied    | ""
  cut_short  | " \{\"dishes\":[\{\"name\":\"Crème 🍮\",\r\n"
  mistyped   | "\u{feff}\{\"oven\":41}\n"
}

type Step = damage(Damage) | change | change_while_full | reload | discard | think_better
type Steps = List<(Step, Bool)> where it.size <= 6

test "both tabs offer every text that couldn't be read, unless it was discarded" (steps: Steps) {
  set_time_limit(120s)

  // The time goes on planning the sample kitchen and drawing it. The notices are the same anywhere,
  // so this stays on the sheet, which has no charts, and only enters small headcounts.
  tabs = [open_blank_tab(), open_blank_tab()]
  tabs[0].store(:local, "kitchen", Damage.cut_short.text)
  for either in tabs {
    either.store(:session, "menu-open", "true")
    either.visit("/")
    expect either.count(css(".sheet")) == 1
  }

  var kept: List<Text> = [Damage.cut_short.text]
  for at, (step, is_first) in steps {
    tab = tabs[if is_first { 0 } else { 1 }]
    match step {
      :damage(damage) => {
        // The page saves first, since it can't keep a text that something else writes over.
        enter(tab, headcount, "{1 + at}")
        tab.store(:local, "kitchen", damage.text)
        if not kept.has(damage.text) { kept.push(damage.text) }
      }
      :change => enter(tab, headcount, "{7 + at}")
      :change_while_full => {
        tab.set_storage_full(true)
        enter(tab, headcount, "{13 + at}")
        tab.set_storage_full(false)
      }
      :reload => tab.reload()
      :discard => if offered(tab).first() is some(first) {
        discard_first(tab)
        kept.retain(text => text != first)
      }
      :think_better => if not kept.is_empty() {
        tab.click(notice(1, "Discard it"))
        tab.click("Cancel")
      }
    }

    for either in tabs { expect either.count(css(".unreadable")) == kept.size }
  }

  for either in tabs { expect offered(either).sorted() == kept.sorted() }
}

test "a text that an earlier version of the page set aside is offered too" {
  tab = open_blank_tab()
  tab.store(:local, "kitchen.unread", "months of days")
  tab.visit("/")
  expect offered(tab) == ["months of days"]
}

test "a text that's discarded before any edit stays gone" {
  tab = open_saved("\{")
  discard_first(tab)
  tab.reload()
  expect tab.count(role(:alert)) == 0 and tab.is_visible("Cook 7 trays")
}

test "a discard spares what another tab saved while its question was open" {
  first = open_saved("\{")
  first.click(notice(1, "Discard it"))
  second = open_tab("/")
  enter(second, headcount, "300")
  first.click("Discard for good")
  second.reload()
  expect second.value(headcount) == "300" and offered(second) == []
}

test "a tab that missed a save neither discards it nor calls it unreadable" {
  tab = open_saved("\{")
  tab.store(:local, "kitchen.unread", "\{", is_heard: false)
  tab.store(:local, "kitchen", json.encode(stew_kitchen([(40, false)])), is_heard: false)
  discard_first(tab)
  expect offered(tab) == []
  tab.reload()
  expect tab.is_visible("Cook 4 trays")
}

test "a text that's first met during a save is offered at once" {
  tab = open_four_days()
  tab.store(:local, "kitchen", "\{", is_heard: false)
  enter(tab, headcount, "300")
  expect offered(tab) == ["\{"]
}

test "the offer fits a small phone" {
  tab = open_saved("\{")
  tab.resize(340, 700)
  expect offered(tab) == ["\{"] and not tab.overflows_horizontally(css("html"))
}

test "a discarded text doesn't come back with a change that couldn't be saved at first" {
  tab = open_saved("\{")
  tab.set_storage_full(true)
  enter(tab, headcount, "300")
  tab.set_storage_full(each(true, false))
  discard_first(if each(true, false) { tab } else { open_tab("/") })
  tab.set_storage_full(false)
  enter(tab, "Oven space trays", "4")
  tab.reload()
  expect offered(tab) == [] and tab.value(headcount) == "300"
}

test "a tab that couldn't save doesn't write over one that could" {
  first = open_saved("\{")
  first.set_storage_full(true)
  enter(first, headcount, "300")
  first.set_storage_full(false)
  enter(open_tab("/"), headcount, "250")
  expect offered(first) == ["\{"]
  first.reload()
  expect first.value(headcount) == "250"
}

test "the question's heading doesn't run into its text" {
  tab = open_saved("\{")
  tab.click(notice(1, "Discard it"))
  expect not tab.bounding_box(css("dialog h2")).overlaps(tab.bounding_box(css("dialog p")))
}
