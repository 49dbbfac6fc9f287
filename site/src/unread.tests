import test_tabs { BrowserTab, css, open_blank_tab, role, wait }
import ./page_helpers { enter }

with test_tabs

const headcount = "Expected headcount diners"

fn open_saved(text: Str) -> BrowserTab {
  tab = open_blank_tab()
  tab.store(:local, "kitchen", text)
  tab.visit("/")
  tab
}

fn notice(position: Int, button: Str) -> Text {
  css(".unread:nth-child({position} of .unread) button", text: button)
}

// Downloads all that's offered.
fn offered(tab: BrowserTab) -> List<Text> {
  before = tab.downloads().size
  for position in 1..=tab.count(css(".unread")) {
    wait(1s)
    tab.click(notice(position, "Download it"))
  }

  tab.downloads()[before..].map(file => file.text())
}

fn discard_first(tab: BrowserTab) {
  tab.click(notice(1, "Discard it"))
  tab.click("Discard for good")
}

test "what can't be read is offered through edits and reloads, until it's discarded" {
  text = `{"headcount":0}`
  tab = open_saved(text)
  expect tab.has_text(role(:alert), "couldn’t be read") and offered(tab) == [text]
  enter(tab, headcount, "300")
  expect offered(tab) == [text]
  tab.reload()
  expect tab.value(headcount) == "300" and offered(tab) == [text]
  discard_first(tab)
  expect tab.count(role(:alert)) == 0
  tab.reload()
  expect tab.count(role(:alert)) == 0 and tab.value(headcount) == "300"
}
