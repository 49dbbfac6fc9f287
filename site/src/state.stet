// The kitchen as the page shows it, and the edits that the chef can make to it.
import time { Date }
import ./advice { OvenSize }
import ./history { Day, Diners, History }
import ./kitchen { Currency, LeastTrays }
import ./lunch { Lunch, record }
import ./menu { plan_menu }
import ./rush { Terms }
import ./saving { change }
import ./service { Recipe }
import ./spread { Leeway }
import ./today { today }

const first_recipe = Recipe { cost: 2.50, price: 6, tray_size: 20 }

pub live kitchen = saving.kitchen

// This is only worked out while the sheet, or one of the menu's dishes, is showing.
pub live menu = plan_menu(@kitchen)

pub fn name(id: Int) -> Text { @kitchen.dish(id)?.name else "" }

pub fn set_headcount(headcount: Diners) { change(it => it.headcount = headcount) }

pub fn set_headcount_leeway(leeway: Leeway) { change(it => it.headcount_leeway = leeway) }

pub fn set_oven(oven: OvenSize) { change(it => it.oven = oven) }

pub fn set_currency(currency: Currency) { change(it => it.currency = currency) }

pub fn set_backup(terms: Terms) { change(it => it.backup = terms) }

// Returns the new dish's id.
pub fn add_dish(name: Str) -> Int {
  now = Clock.now()
  change(it => it.add_dish(name, first_recipe, History(), added_at: now))
}

pub fn rename_dish(id: Int, name: Str) {
  change(it => if edit it.dish(id) is some(dish) { dish.name = name })
}

pub fn remove_dish(id: Int) { change(it => it.dishes.retain(dish => dish.id != id)) }

pub fn set_recipe(id: Int, recipe: Recipe) {
  change(it => if edit it.dish(id) is some(dish) { dish.recipe = recipe })
}

pub fn set_on_menu(id: Int, is_on_menu: Bool) {
  change(it => if edit it.dish(id) is some(dish) { dish.is_on_menu = is_on_menu })
}

pub fn set_least_trays(id: Int, trays: LeastTrays) {
  change(it => if edit it.dish(id) is some(dish) { dish.least_trays = trays })
}

pub fn save_day(id: Int, day: Day, replacing: Day? = none) {
  change(it => {
    edit dish = it.dish(id) else return
    if replacing is some(original) { dish.past.correct(original, day) } else { dish.past.add(day) }
  })
}

// Returns how many of the days were new.
pub fn import_days(id: Int, days: [Day]) -> Int {
  change(it => if edit it.dish(id) is some(dish) { dish.past.merge(days) } else { 0 })
}

// Returns how many dishes got a day.
pub fn record_lunch(lunch: Lunch) -> Int {
  date = today()
  change(it => record(edit it, lunch, date))
}

pub fn remove_day(id: Int, date: Date) {
  change(it => if edit it.dish(id) is some(dish) { dish.past.remove(date) })
}
