import test_tabs { BrowserTab, css, open_blank_tab, open_tab, role, wait }
import ./page_helpers { enter }

with test_tabs

const headcount = "Expected headcount diners"

fn open_saved(text: Str) -> BrowserTab {
  tab = open_blank_tab()
  tab.store(:local, "kitchen", text)
  tab.visit("/")
  tab
}

fn notice(position: Int, button: Str) -> Text {
  css(".unread:nth-child({position} of .unread) button", text: button)
}

// Downloads all that's offered.
fn offered(tab: BrowserTab) -> List<Text> {
  before = tab.downloads().size
  for position in 1..=tab.count(css(".unread")) {
    wait(1s)
    tab.click(notice(position, "Download it"))
  }

  tab.downloads()[before..].map(file => file.text())
}

fn discard_first(tab: BrowserTab) {
  tab.click(notice(1, "Discard it"))
  tab.click("Discard for good")
}

test "what can't be read is offered through edits and reloads, until it's discarded" {
  text = `{"headcount":0}`
  tab = open_saved(text)
  expect tab.has_text(role(:alert), "couldn’t be read") and offered(tab) == [text]
  enter(tab, headcount, "300")
  expect offered(tab) == [text]
  tab.reload()
  expect tab.value(headcount) == "300" and offered(tab) == [text]
  discard_first(tab)
  expect tab.count(role(:alert)) == 0
  tab.reload()
  expect tab.count(role(:alert)) == 0 and tab.value(headcount) == "300"
}

table Damage | text: Str {
  emptied    | ""
  cut_short  | " \{\"dishes\":[\{\"name\":\"Crème 🍮\",\r\n"
  mistyped   | "\u{feff}\{\"oven\":41}\n"
}

type Step = damage(Damage) | change | change_while_full | reload | discard | think_better
type Steps = List<(Step, Bool)> where it.size <= 8

test "both tabs offer every text that couldn't be read, unless it was discarded" (steps: Steps) {
  set_time_limit(120s)

  tabs = [open_saved(Damage.cut_short.text), open_tab("/")]
  var kept: List<Text> = [Damage.cut_short.text]
  for at, (step, is_first) in steps {
    tab = tabs[if is_first { 0 } else { 1 }]
    match step {
      :damage(damage) => {
        // The page saves first, since it can't keep a text that something else writes over.
        enter(tab, headcount, "{200 + at}")
        tab.store(:local, "kitchen", damage.text)
        if not kept.has(damage.text) { kept.push(damage.text) }
      }
      :change => enter(tab, headcount, "{300 + at}")
      :change_while_full => {
        tab.set_storage_full(true)
        enter(tab, headcount, "{400 + at}")
        tab.set_storage_full(false)
      }
      :reload => tab.reload()
      :discard => if offered(tab).first() is some(first) {
        discard_first(tab)
        kept.retain(text => text != first)
      }
      :think_better => if not kept.is_empty() {
        tab.click(notice(1, "Discard it"))
        tab.click("Cancel")
      }
    }

    for either in tabs { expect offered(either).sorted() == kept.sorted() }
  }
}
