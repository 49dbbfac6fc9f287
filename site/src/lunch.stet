// Turns a count of what's left after service into a past day for each dish.
import time { Date }
import ./advice { max_oven }
import ./history { Day, Diners, Refusal, max_days }
import ./kitchen { Dish, Kitchen }

// The first batch and a backup may each fill the oven.
pub const max_cooked = 2 * max_oven

pub type CookedTrays = Int where 0 <= it <= max_cooked

// A dish's row in the form. It keeps the name, in case the dish is removed while the form is open.
pub data Count { key id: Int, name: Text, trays: CookedTrays?, left: Size? = none }

// What's in the form, where any field may be blank.
pub data Lunch { date: Date?, diners: Diners?, counts: List<Count> }

pub type CountFault = off_menu | no_trays | left_over_cooked | sold_over_diners | history(Refusal)

pub type LunchRefusal =
  | no_date
  | future_date
  | no_diners
  | nothing_counted
  | bad_count(name: Text, fault: CountFault)

// Returns how many dishes got a day.
pub fn record(edit kitchen: Kitchen, lunch: Lunch, today: Date) -> Int {
  date = lunch.date else fail LunchRefusal.no_date
  if date > today { fail LunchRefusal.future_date }
  diners = lunch.diners else fail LunchRefusal.no_diners
  filled = lunch.counts.filter(count => count.left is not none)
  if filled.is_empty() { fail LunchRefusal.nothing_counted }

  var recorded = copy kitchen
  for count in filled {
    add_count(edit recorded, count, date, diners) catch fault {
      fail LunchRefusal.bad_count(count.name, fault)
    }
  }

  kitchen = recorded
  filled.size
}

fn add_count(edit kitchen: Kitchen, count: Count, date: Date, diners: Diners) {
  left = count.left else panic("blank rows are skipped")
  edit dish = kitchen.dish(count.id) else fail CountFault.off_menu
  if not dish.is_on_menu { fail CountFault.off_menu }
  trays = count.trays else fail CountFault.no_trays
  sold = trays * dish.recipe.tray_size - left
  if sold < 0 { fail CountFault.left_over_cooked }
  if sold > diners { fail CountFault.sold_over_diners }

  // With nothing left, more diners may have wanted it than got it.
  day = Day { date, diners, sold, sold_out: left == 0 }
  dish.past.add(day) catch refusal { fail CountFault.history(refusal) }
}
