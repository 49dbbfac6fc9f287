// The saved kitchen, and the changes that the page can make to it.
import json
import locale
import storage
import time { Date }
import widgets/toasts
import ./advice { OvenSize }
import ./history { Day, Diners, History }
import ./kitchen { Currency, Kitchen, LeastTrays }
import ./lunch { Lunch, record }
import ./menu { plan_menu }
import ./rush { Terms }
import ./sample { sample_kitchen }
import ./service { Recipe }
import ./spread { Leeway }
import ./words

const first_recipe = Recipe { cost: 2.50, price: 6, tray_size: 20 }

var sample = sample_kitchen(today())
live saved = storage.slot("kitchen", @sample)
live open_id = storage.slot("open-dish", 0, area: :session)
live shows_menu = storage.slot("menu-open", false, area: :session)

pub live kitchen = @saved.value
pub live open_dish = @kitchen.dish(@open_id.value) else @kitchen.dishes.first()
pub live is_menu_open = @shows_menu.value

// This is only worked out while the sheet, or one of the menu's dishes, is showing.
pub live menu = plan_menu(@kitchen)

pub fn name(id: Int) -> Text { @kitchen.dish(id)?.name else "" }

// Each saved text that couldn't be read, and that the chef hasn't discarded.
pub var unread = List<Text>()

live other_tabs = storage.watch("kitchen", on.outside_change: find_unread())

task follow_unread {
  restart on @kitchen, @saved.is_unreadable

  find_unread()
}

// Before the slot saves over such a text, it copies it to "kitchen.unread", or if that's taken to
// "kitchen.unread.2" and so on.
fn unread_keys() -> List<Text> {
  // The slot can be out of date, but reading a large kitchen again would slow every edit.
  is_damaged = (@saved.is_unreadable or @saved.has_failed) and stored_kitchen() is none
  Storage.keys(:local).filter(key => {
    key.starts_with("kitchen.unread") or (key == "kitchen" and is_damaged)
  })
}

fn stored_kitchen() -> Kitchen? { json.try_decode<Kitchen>(try Storage.get(:local, "kitchen")) }

fn find_unread() {
  keys = unread_keys()
  @unread.clear()
  for text in keys.filter_map(key => Storage.get(:local, key)) {
    if not @unread.has(text) { @unread.push(text) }
  }

  // A slot that failed to save over such a text holds on to it, even once it's gone. It would then
  // bring the text back at each edit, and save nothing.
  if @saved.has_failed and @saved.is_unreadable and not keys.has("kitchen") {
    @saved.set(stored_kitchen() else @kitchen)
  }
}

// This goes by the text, since another tab may have saved a kitchen under its key meanwhile.
pub fn discard_unread(text: Str) {
  for key in unread_keys() {
    if Storage.get(:local, key) == text { _ = Storage.set(:local, key, none) }
  }

  find_unread()
}

pub fn today() -> Date {
  locale.local_date(Clock.now()) else panic("the device knows its date")
}

pub fn set_headcount(headcount: Diners) { @saved.change(it => it.headcount = headcount) }

pub fn set_headcount_leeway(leeway: Leeway) { @saved.change(it => it.headcount_leeway = leeway) }

pub fn set_oven(oven: OvenSize) { @saved.change(it => it.oven = oven) }

pub fn set_currency(currency: Currency) { @saved.change(it => it.currency = currency) }

pub fn set_backup(terms: Terms) { @saved.change(it => it.backup = terms) }

pub fn open(id: Int) {
  @open_id.set(id)
  @shows_menu.set(false)
}

pub fn open_menu() { @shows_menu.set(true) }

pub fn add_dish(name: Str) {
  open(@saved.change(it => it.add_dish(name, first_recipe, History())))
}

pub fn rename_dish(id: Int, name: Str) {
  @saved.change(it => if edit it.dish(id) is some(dish) { dish.name = name })
}

pub fn remove_dish(id: Int) { @saved.change(it => it.dishes.retain(dish => dish.id != id)) }

pub fn set_recipe(id: Int, recipe: Recipe) {
  @saved.change(it => if edit it.dish(id) is some(dish) { dish.recipe = recipe })
}

pub fn set_on_menu(id: Int, is_on_menu: Bool) {
  @saved.change(it => if edit it.dish(id) is some(dish) { dish.is_on_menu = is_on_menu })
}

pub fn set_least_trays(id: Int, trays: LeastTrays) {
  @saved.change(it => if edit it.dish(id) is some(dish) { dish.least_trays = trays })
}

pub fn save_day(id: Int, day: Day, replacing: Day? = none) {
  @saved.change(it => {
    edit dish = it.dish(id) else return
    if replacing is some(original) { dish.past.correct(original, day) } else { dish.past.add(day) }
  })
}

// Returns how many of the days were new.
pub fn import_days(id: Int, days: [Day]) -> Int {
  @saved.change(it => if edit it.dish(id) is some(dish) { dish.past.merge(days) } else { 0 })
}

// Returns how many dishes got a day.
pub fn record_lunch(lunch: Lunch) -> Int {
  date = today()
  @saved.change(it => record(edit it, lunch, date))
}

pub action remove_day(id: Int, date: Date) {
  overlap if running

  removed = @kitchen.dish(id)?.past.days.first_where(day => day.date == date) else return
  @saved.change(it => if edit it.dish(id) is some(dish) { dish.past.remove(date) })
  if await toasts.show_with_button("Removed {locale.date(date)}", "Undo") {
    save_day(id, removed) catch refusal { toasts.show(words.refusal(refusal), kind: :error) }
  }
}
