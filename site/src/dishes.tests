import random
import test_tabs { BrowserTab, css, open_tab, role }
import ./helpers { Course, menu_kitchen, untried }
import ./page_helpers { add_dish, choose, enter, open_four_days, open_kitchen, remove_dish }

with test_tabs

test "each dish has its own recipe and days" {
  tab = open_four_days()
  tab.click("Try 5 trays")
  add_dish(tab, " Pie ")
  enter(tab, "Price each", "9")
  tab.reload()
  expect tab.texts(role(:tab)) == ["Today’s menu", "Stew", "Pie"]
  expect tab.value("Price each") == "9.00" and tab.count(css(".verdict")) == 0
  tab.click(role(:tab, "Stew"))
  expect tab.value("Price each") == "5.00"
    and tab.is_visible("Cooking 3 trays is the recommendation.")
}

test "a price that's typed just before switching goes to the dish that it was typed for" {
  tab = open_four_days()
  add_dish(tab, "Pie")
  tab.type("Price each", "9")
  tab.click(role(:tab, "Stew"))
  expect tab.value("Price each") == "5.00"
  tab.click(role(:tab, "Pie"))
  expect tab.value("Price each") == "9.00"
}

test "a dish can be renamed, but not to nothing" {
  tab = open_four_days()
  choose(tab, "Rename")
  enter(tab, "Name", "  ")
  expect tab.is_disabled("Save")
  enter(tab, "Name", "Goulash")
  expect tab.texts(role(:tab)) == ["Today’s menu", "Goulash"]
}

test "removing a dish asks first" {
  tab = open_four_days()
  choose(tab, "Remove")
  tab.click("Cancel")
  expect tab.is_visible("Cook 3 trays")
  remove_dish(tab)
  expect tab.has_text(css("main"), "nothing on the menu")
}

test "a removed dish's day can't be brought back into a new dish" {
  tab = open_four_days()
  tab.click("Remove Jan 4, 2020")
  remove_dish(tab)
  add_dish(tab, "Pie")
  tab.click(role(:button, "Undo"))
  expect tab.has_text(css(".history"), "Add a day or two")
}

test "a sample that's renamed still says that its sales were made up" {
  tab = open_tab("/")
  choose(tab, "Rename")
  enter(tab, "Name", "Goulash")
  expect tab.is_visible("15 days, of which 3 sold out.")
  expect tab.has_text(css(".settings"), "made-up sales")
  add_dish(tab, "Pie")
  expect not tab.has_text(css(".settings"), "made-up sales")
}

test "a long name fits a phone" {
  tab = open_four_days()
  tab.resize(390, 700)
  choose(tab, "Rename")
  enter(tab, "Name", "Rindergeschnetzeltes/Champignonrahmsauce")
  expect not tab.overflows_horizontally(css("html"))
}

test "the widest name fits wherever it's shown" {
  tab = open_four_days()
  tab.resize(each(340, 700, 1280), 700)
  choose(tab, "Rename")
  enter(tab, "Name", "W".repeat(60))
  for part in ["html", ".settings", ".verdict [role=status]"] {
    expect not tab.overflows_horizontally(css(part))
  }

  choose(tab, "Remove")
  expect not tab.overflows_horizontally(css("dialog[open]"))
}

test "a dish starts off the menu with no least count, and keeps its own two settings" {
  tab = open_four_days()
  expect not tab.is_checked("On today’s menu") and tab.value("At least, for Stew") == "0"
  tab.click("On today’s menu")
  enter(tab, "At least, for Stew", "40")
  add_dish(tab, "Pie")
  tab.reload()
  expect not tab.is_checked("On today’s menu") and tab.value("At least, for Pie") == "0"
  tab.click(role(:tab, "Stew"))
  expect tab.is_checked("On today’s menu") and tab.value("At least, for Stew") == "40"
}

test "a mistyped least count changes nothing" {
  tab = open_four_days()
  enter(tab, "At least, for Stew", "2")
  for text in ["", "-1", "1.5", "41"] {
    enter(tab, "At least, for Stew", text)
    tab.focus("Cost each")
    expect tab.value("At least, for Stew") == "2"
  }
}

const row = "[role=tablist]"
const open_one = "[role=tab][aria-selected=true]"

fn open_dishes(names: [Text], width: Int) -> BrowserTab {
  tab = open_kitchen(menu_kitchen(names.map(name => Course { ..untried, name })))
  tab.resize(width, 768)
  tab
}

fn is_in_sight(tab: BrowserTab, name: Str) -> Bool {
  (all, one) = (tab.bounding_box(css(row)), tab.bounding_box(css(open_one)))
  tab.texts(css(open_one)) == [name]
    and not tab.overflows_horizontally(css("html"))
    and all.x - 1.0 <= one.x
    and one.x + one.width <= all.x + all.width + 1.0
    and 0.0 <= one.y
    and one.y + one.height <= 768.0
}

// Clicks the tab that's nearest to this one, of those that show enough to hit, until it's open. A
// plain `click` would scroll to it first, which a mouse can't.
fn reach(tab: BrowserTab, name: Str) {
  names = tab.texts(role(:tab))
  wanted = names.find_where(other => other == name) else panic("it has a tab")
  for _ in names {
    all = tab.bounding_box(css(row))
    var spots = List<(Int, F64, F64)>()
    for at, one in tab.bounding_boxes(role(:tab)) {
      (left, right) = (max(one.x - all.x, 0.0), min(one.x + one.width - all.x, all.width))
      middle = one.y + one.height / 2.0 - all.y
      if right - left >= 24.0 {
        spots.push(((at - wanted).abs(), (left + right) / 2.0, middle))
      }
    }

    (distance, x, y) = spots.min_by(spot => spot.0) else panic("a tab shows")
    tab.point_at(css(row), x, y)
    tab.pointer_down()
    tab.pointer_up()
    if distance == 0 { break }
  }
}

test "each of twelve dishes is within reach of a plain mouse, and a new one is in sight" {
  set_time_limit(120s)

  names: List<Text> = [
    "Chicken curry", "Spinach lasagne", "Fish tacos", "Beef stew", "Shepherd's pie",
    "Mac and cheese", "Veggie burger", "Chili con carne", "Roast chicken", "Tomato soup",
    "Pad thai", "Baked potato",
  ]
  tab = open_dishes(names, each(1366, 390))
  for name in ["Baked potato", "Today’s menu"] {
    reach(tab, name)
    expect is_in_sight(tab, name)
  }

  add_dish(tab, "Falafel wrap")
  expect is_in_sight(tab, "Falafel wrap")
  tab.reload()
  expect is_in_sight(tab, "Falafel wrap")
}

// Opening a page is slow, so each width takes one walk of drawn steps.
test "whatever the names and the window, clicks reach every tab, and the open one is in sight" {
  set_time_limit(240s)

  widths = [340, 390, 850, 1000, 1366]
  first = each(0..widths.size)
  var dice = random.new(first)
  lengths = [0, 4, 12, 58]
  var names = List.filled_by(9, at => "{at}{"W".repeat(lengths[dice.below(4)])}")
  tab = open_dishes(names, widths[first])
  for round in 10..13 {
    at = dice.below(names.size)
    for name in ["Today’s menu", names[names.size - 1], names[at]] {
      reach(tab, name)
      expect is_in_sight(tab, name)
    }

    names[at] = "{round}{"W".repeat(lengths[dice.below(4)])}"
    choose(tab, "Rename")
    enter(tab, "Name", names[at])
    expect is_in_sight(tab, names[at])
    tab.reload()
    expect is_in_sight(tab, names[at])
    tab.resize(widths[dice.below(widths.size)], 768)
    expect is_in_sight(tab, names[at])
    added = "New{round}{"W".repeat(lengths[dice.below(3)])}"
    add_dish(tab, added)
    expect is_in_sight(tab, added)
    remove_dish(tab)
    expect is_in_sight(tab, names[0])
  }
}

test "on a phone, held either way, the tabs take one row" {
  tab = open_dishes(List.filled_by(12, at => "{at} and a long name for a dish"), 390)
  (width, height) = each((390, 850), (850, 390))
  tab.resize(width, height)
  expect tab.bounding_box(css(row)).height <= 38.0
}
