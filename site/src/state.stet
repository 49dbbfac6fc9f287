// The saved kitchen, and the changes that the page can make to it.
import json
import storage
import time { Date }
import ./advice { OvenSize }
import ./history { Day, Diners, History }
import ./kitchen { Currency, Kitchen, LeastTrays }
import ./lunch { Lunch, record }
import ./menu { plan_menu }
import ./rush { Terms }
import ./sample { sample_kitchen }
import ./service { Recipe }
import ./spread { Leeway }
import ./today { today }

const first_recipe = Recipe { cost: 2.50, price: 6, tray_size: 20 }

var sample = sample_kitchen(today())

// A slot's own notice can be dismissed, so the page draws one that stays.
live saved = storage.slot("kitchen", @sample, shows_notice: false)

pub live kitchen = @saved.value

// This is only worked out while the sheet, or one of the menu's dishes, is showing.
pub live menu = plan_menu(@kitchen)

pub fn name(id: Int) -> Text { @kitchen.dish(id)?.name else "" }

pub live has_save_failed = @saved.has_failed

// The slot goes on showing its kitchen if a save fails, or if unreadable text takes its place. Only
// a real edit saves over such a text.
pub live has_unstored_changes =
  @saved.has_failed or (@saved.is_unreadable and @saved.found is not none)

// Whether such changes gave way to another tab's save, until the chef dismisses the notice.
pub var has_lost_changes = false

// What was stored when this tab last looked, and so what any unstored changes were made from.
var last_seen: Text? = none

live other_tabs = storage.watch("kitchen", on.outside_change: follow_storage())

// Every edit of the kitchen goes through here, since a frozen tab doesn't hear of another's save.
fn change<R: Owned, E>(make_change: pure fn(edit Kitchen) -> R fails E) -> R fails E {
  catch_up()
  @saved.change(make_change)
}

// If what's stored changes under a slot that has failed to save, the slot neither takes that in nor
// saves again until it's set. Another tab's kitchen wins. Cleared or damaged text doesn't.
fn catch_up() {
  stored = Storage.get(:local, "kitchen")
  if @saved.has_failed and stored != @last_seen {
    winner = stored_kitchen() else copy @kitchen
    if winner != @kitchen { @has_lost_changes = true }
    @saved.set(winner)
  }

  @last_seen = stored
}

fn follow_storage() {
  catch_up()
  find_unread()
}

pub fn save_again() {
  change(_ => {})
}

pub fn dismiss_loss() { @has_lost_changes = false }

// Each saved text that couldn't be read, and that the chef hasn't discarded.
pub var unread = List<Text>()

task follow_unread {
  restart on @kitchen, @saved.is_unreadable

  find_unread()
}

// Before the slot saves over such a text, it copies it to "kitchen.unread", or if that's taken to
// "kitchen.unread.2" and so on.
fn unread_keys() -> List<Text> {
  // The slot can be out of date, but reading a large kitchen again would slow every edit.
  is_damaged = (@saved.is_unreadable or @saved.has_failed) and stored_kitchen() is none
  Storage.keys(:local).filter(key => {
    key.starts_with("kitchen.unread") or (key == "kitchen" and is_damaged)
  })
}

fn stored_kitchen() -> Kitchen? { json.try_decode<Kitchen>(try Storage.get(:local, "kitchen")) }

fn find_unread() {
  keys = unread_keys()
  @unread.clear()
  for text in keys.filter_map(key => Storage.get(:local, key)) {
    if not @unread.has(text) { @unread.push(text) }
  }
}

// This goes by the text, since another tab may have saved a kitchen under its key meanwhile.
pub fn discard_unread(text: Str) {
  for key in unread_keys() {
    if Storage.get(:local, key) == text { _ = Storage.set(:local, key, none) }
  }

  follow_storage()
}

pub fn set_headcount(headcount: Diners) { change(it => it.headcount = headcount) }

pub fn set_headcount_leeway(leeway: Leeway) { change(it => it.headcount_leeway = leeway) }

pub fn set_oven(oven: OvenSize) { change(it => it.oven = oven) }

pub fn set_currency(currency: Currency) { change(it => it.currency = currency) }

pub fn set_backup(terms: Terms) { change(it => it.backup = terms) }

// Returns the new dish's id.
pub fn add_dish(name: Str) -> Int {
  now = Clock.now()
  change(it => it.add_dish(name, first_recipe, History(), added_at: now))
}

pub fn rename_dish(id: Int, name: Str) {
  change(it => if edit it.dish(id) is some(dish) { dish.name = name })
}

pub fn remove_dish(id: Int) { change(it => it.dishes.retain(dish => dish.id != id)) }

pub fn set_recipe(id: Int, recipe: Recipe) {
  change(it => if edit it.dish(id) is some(dish) { dish.recipe = recipe })
}

pub fn set_on_menu(id: Int, is_on_menu: Bool) {
  change(it => if edit it.dish(id) is some(dish) { dish.is_on_menu = is_on_menu })
}

pub fn set_least_trays(id: Int, trays: LeastTrays) {
  change(it => if edit it.dish(id) is some(dish) { dish.least_trays = trays })
}

pub fn save_day(id: Int, day: Day, replacing: Day? = none) {
  change(it => {
    edit dish = it.dish(id) else return
    if replacing is some(original) { dish.past.correct(original, day) } else { dish.past.add(day) }
  })
}

// Returns how many of the days were new, or none if they couldn't be stored.
pub fn import_days(id: Int, days: [Day]) -> Int? {
  if_stored(change(it => if edit it.dish(id) is some(dish) { dish.past.merge(days) } else { 0 }))
}

// Returns how many dishes got a day, or none if the days couldn't be stored.
pub fn record_lunch(lunch: Lunch) -> Int? {
  date = today()
  if_stored(change(it => record(edit it, lunch, date)))
}

fn if_stored(count: Int) -> Int? {
  if @has_unstored_changes { none } else { count }
}

pub fn remove_day(id: Int, date: Date) {
  change(it => if edit it.dish(id) is some(dish) { dish.past.remove(date) })
}
