import json
import random
import test_tabs { BrowserTab, css, open_tab, role, wait }
import ./helpers { date, menu_kitchen, pie, stew }
import ./history { Day, History }
import ./kitchen { Kitchen }
import ./page_helpers {
  add_dish, enter, go_to, import_rows, new_days, open_kitchen, open_menu, save, totals,
}
import ./service { Recipe }

with test_tabs

fn says(tab: BrowserTab, text: Str) -> Bool { tab.has_text(css("body"), text) }

fn says_unstored(tab: BrowserTab) -> Bool { says(tab, "Your latest changes aren’t stored") }

fn says_lost(tab: BrowserTab) -> Bool { says(tab, "changes that this tab couldn’t store are lost") }

fn record_left(tab: BrowserTab, name: Str, trays: Str, left: Str) {
  tab.click("Record lunch")
  save(tab, [("Cooked, for {name}", trays), ("Left, for {name}", left)])
}

fn add_to_menu(tab: BrowserTab, name: Str) {
  add_dish(tab, name)
  tab.click("On today’s menu")
}

// The storage is still full afterward.
fn record_stew_while_full() -> BrowserTab {
  tab = open_menu([stew, pie])
  tab.set_storage_full(true)
  record_left(tab, "Stew", "2", "2")
  tab
}

test "a lunch or an import that isn't stored says so, until a reload drops it" {
  tab = record_stew_while_full()
  expect totals(tab)[0] == "$126.67"
  expect not says(tab, "Recorded")
  expect says_unstored(tab) and not tab.is_visible("Dismiss")
  wait(5m)
  expect says_unstored(tab)
  go_to(tab, "Stew")
  expect says_unstored(tab) and not tab.is_visible("Dismiss")
  import_rows(tab, "2020-01-05,100,30,no")
  expect tab.is_visible("4 days, of which 0 sold out.")
  expect says_unstored(tab) and not says(tab, "Added")
  tab.reload()
  go_to(tab, "Today’s menu")
  expect totals(tab)[0] == "$130.00" and not says_unstored(tab)
}

test "the next save that works stores the earlier changes too" {
  tab = record_stew_while_full()
  expect says_unstored(tab)
  tab.set_storage_full(false)
  record_left(tab, "Pie", "3", "4")
  expect tab.is_visible("Recorded 1 dish") and not says_unstored(tab)
  tab.reload()
  expect new_days(tab, stew) == ["Mar 1, 2027 Mon | 100 | 18 | 18.0% | Had enough"]
  expect new_days(tab, pie) == ["Mar 1, 2027 Mon | 100 | 26 | 26.0% | Had enough"]
  expect totals(tab)[0] == "$136.67"
}

test "another tab's save is kept, and the chef is told of what it cost" {
  tab = record_stew_while_full()
  tab.set_storage_full(false)
  enter(open_tab("/"), "Oven space trays", "6")
  record_left(tab, "Pie", "3", "4")
  expect tab.is_visible("Recorded 1 dish") and not says_unstored(tab)
  wait(5m)
  was_told = says_lost(tab)
  tab.reload()
  expect new_days(tab, pie) == ["Mar 1, 2027 Mon | 100 | 26 | 26.0% | Had enough"]
  expect tab.value("Oven space trays") == "6"
  expect new_days(tab, stew) == [] and was_told
}

test "Try again stores the changes once there's room, even if all that was stored is cleared" {
  tab = record_stew_while_full()
  if each(true, false) {
    tab.store(:local, "kitchen", none, is_heard: each(true, false))
  }

  tab.click("Try again")
  expect says_unstored(tab)
  tab.set_storage_full(false)
  tab.click("Try again")
  expect not says_unstored(tab) and not says_lost(tab)
  tab.reload()
  expect totals(tab)[0] == "$126.67"
}

test "a tab that didn't hear of another's save gives way to it at its next change" {
  tab = record_stew_while_full()
  tab.set_storage_full(false)
  tab.store(:local, "kitchen", json.encode(menu_kitchen([stew, pie], oven: 6)), is_heard: false)
  record_left(tab, "Pie", "3", "4")
  expect says_lost(tab) and tab.is_visible("Recorded 1 dish")
  tab.reload()
  expect tab.value("Oven space trays") == "6" and new_days(tab, pie).size == 1
}

test "a lunch that's entered again in another tab isn't called lost" {
  tab = record_stew_while_full()
  tab.set_storage_full(false)
  other = open_tab("/")
  go_to(other, "Today’s menu")
  record_left(other, "Stew", "2", "2")
  expect not says_unstored(tab) and not says_lost(tab) and totals(tab)[0] == "$126.67"
}

test "a row for a dish that was lost isn't saved to one that another tab has added" {
  (tab, other) = (open_kitchen(menu_kitchen([stew])), open_tab("/"))
  tab.set_storage_full(true)
  add_to_menu(tab, "Wrap")
  go_to(tab, "Today’s menu")
  tab.click("Record lunch")
  tab.set_storage_full(false)
  wait(1s)
  add_to_menu(other, "Soup")
  save(tab, [("Cooked, for Wrap", "1"), ("Left, for Wrap", "2")])
  expect other.has_text(css(".history"), "Add a day or two")
  expect says(tab, "Wrap: This dish is no longer on the menu.")
}

test "a refused save doesn't store the earlier changes, or hide their notice" {
  tab = record_stew_while_full()
  tab.set_storage_full(false)
  before = tab.stored(:local, "kitchen")
  record_left(tab, "Pie", "3", "31")
  tab.click("Cancel")
  expect tab.stored(:local, "kitchen") == before
  expect says_unstored(tab) and totals(tab)[0] == "$126.67"
}

test "a kitchen that unreadable text has replaced isn't shown as if it were stored" {
  tab = open_menu([stew, pie])
  tab.store(:local, "kitchen", "\{")
  expect totals(tab)[0] == "$130.00" and says_unstored(tab)
  if each(true, false) {
    enter(tab, "Oven space trays", "6")
  } else {
    tab.click("Discard it")
    tab.click("Discard for good")
  }

  shown = totals(tab)
  expect not says_unstored(tab)
  tab.reload()
  expect totals(tab) == shown
}

test "the notice doesn't print with the sheet" {
  tab = record_stew_while_full()
  expect tab.is_visible(css(".unstored"))
  tab.set_printing(true)
  expect totals(tab)[0] == "$126.67" and not tab.is_visible(css(".unstored"))
}

test "if unreadable text has replaced the kitchen, the notice asks for an edit" {
  tab = open_menu([stew, pie])
  tab.store(:local, "kitchen", "\{")
  expect totals(tab)[0] == "$130.00"
  expect tab.texts(css(".unstored p"))[0].ends_with("Make any edit to store them again.")
  expect not tab.is_visible("Try again")
}

test "the notice is in sight from the foot of the page, and fits a phone" {
  tab = open_kitchen(menu_kitchen([stew]))
  tab.resize(each(340, 1280), 700)
  tab.set_storage_full(true)
  tab.click("Remove Jan 1, 2020")
  notice = tab.bounding_box(css(".unstored"))
  expect tab.bounding_box(css("h1")).y < 0.0 and notice.y >= 0.0 and notice.height < 250.0
  expect not tab.overflows_horizontally(css("html"))
}

type Edit = lunch | import_day | add_day | remove_day | set_headcount | add_dish
type Step = make(Edit) | fill_or_free | reload | dismiss_all

// Makes an edit in a tab that shows Stew, and in the kitchen that the tab should show. No two edits
// have the same `number`.
fn make_edit(tab: BrowserTab, edit kitchen: Kitchen, kind: Edit, number: Int) {
  day = Day { date: date(10 + number), diners: kitchen.headcount, sold: 18 }
  match kind {
    :lunch => {
      go_to(tab, "Today’s menu")
      tab.click("Record lunch")
      save(tab, [("Date", "{day.date}"), ("Cooked, for Stew", "2"), ("Left, for Stew", "2")])
    }
    :import_day => import_rows(tab, "{day.date},{day.diners},18,no")
    :add_day => {
      tab.click("Add a day")
      save(tab, [("Date", "{day.date}"), ("How many you sold portions", "18")])
    }
    :remove_day => if kitchen.dishes[0].past.days.last() is some(latest) {
      tab.click(css(".history tbody tr:nth-child(1 of :has(button)) button:last-child"))
      kitchen.dishes[0].past.remove(copy latest.date)
    }
    :set_headcount => {
      kitchen.headcount = 101 + number
      enter(tab, "Expected headcount diners", "{kitchen.headcount}")
    }
    :add_dish => {
      add_dish(tab, "{number}")
      _ = kitchen.add_dish("{number}", Recipe { cost: 2.50, price: 6, tray_size: 20 }, History())
    }
  }

  if kind is :lunch | :import_day | :add_day { kitchen.dishes[0].past.add(day) }
  if kind is :lunch | :add_dish { go_to(tab, "Stew") }
}

fn shows(tab: BrowserTab, kitchen: Kitchen) -> Bool {
  days = kitchen.dishes[0].past.days.size
  tab.value("Expected headcount diners") == "{kitchen.headcount}"
    and tab.texts(role(:tab))[1..] == kitchen.dishes.map(dish => dish.name)
    and tab.texts(css(".history hgroup p"))[0]
      .starts_with(if days == 0 { "What" } else { "{days} " })
}

// A new dish's id depends on the moment when it was added.
fn without_ids(take kitchen: Kitchen) -> Kitchen {
  for edit dish in kitchen.dishes { dish.id = 0 }
  Kitchen { ..kitchen, last_id: 0 }
}

// Opening a page is slow, so this takes a few long walks in place of many short ones.
test "whatever two tabs do, no change is unstored or lost without a word" {
  set_time_limit(240s)

  var dice = random.new(each(1, 2, 3))
  var stored = menu_kitchen([stew]), is_full = false
  tabs = [open_kitchen(stored), open_tab("/")]
  var shown = [stored, stored], has_lost = [false, false]
  steps =
    Edit.all.map(kind => Step.make(kind)) + [:fill_or_free, :fill_or_free, :reload, :dismiss_all]
  for number in 0..50 {
    (at, step) = (dice.below(2), steps[dice.below(steps.size)])
    (tab, other) = (tabs[at], 1 - at)
    match step {
      :make(kind) => {
        before = copy shown[at]
        make_edit(tab, edit shown[at], kind, number)
        expect says(tab, "Recorded") == (kind == :lunch and not is_full)
        expect says(tab, "Added") == (kind == :import_day and not is_full)
        if not is_full and shown[at] != before and shown[at] != stored {
          if shown[other] != stored { has_lost[other] = true }
          stored = shown[at]
          shown[other] = stored
        }
      }
      :fill_or_free => {
        is_full = not is_full
        for either in tabs { either.set_storage_full(is_full) }
      }
      :reload => {
        tab.reload()
        shown[at] = stored
        has_lost[at] = false
      }
      :dismiss_all => {
        while tab.is_visible("Dismiss") { tab.click("Dismiss") }
        has_lost[at] = false
      }
    }

    // The toasts go, and the notices have to stay.
    tab.hover(css("h1"))
    wait(11s)
    expect without_ids(json.decode<Kitchen>(tab.stored(:local, "kitchen") else ""))
      == without_ids(stored)
    for which, either in tabs {
      expect shows(either, shown[which])
      expect says_unstored(either) == (shown[which] != stored)
      expect says_lost(either) == has_lost[which]
    }
  }
}
