// Turns a count of what's left after service into a past day for each dish.
import time { Date }
import ./advice { max_oven }
import ./history { Day, Diners, Refusal, max_days }
import ./kitchen { Dish, Kitchen }
import ./menu { MenuPlan }

// The first batch and a backup may each fill the oven.
pub const max_cooked = 2 * max_oven

pub type CookedTrays = Int where 0 <= it <= max_cooked

// A dish's row in the form. It keeps the name, in case the dish is removed while the form is open.
pub data LunchRow {
  key id: Int,
  name: Text,
  trays: CookedTrays?,
  left: Size? = none,
  // A dish can run out while its backup cooks, and still have portions left at the end.
  ran_out: Bool = false,
}

fn LunchRow.is_blank(self) -> Bool { @left is none and not @ran_out }

// Nobody could have had such a dish, so the lunch says nothing about who wants it.
fn LunchRow.is_uncooked(self) -> Bool { @trays == 0 and @left == 0 }

// What's in the form, where any field may be blank.
pub data Lunch { date: Date?, diners: Diners?, rows: List<LunchRow> }

pub type RowFault =
  | off_menu
  | no_trays
  | no_left
  | left_over_cooked
  | sold_over_diners
  | history(Refusal)

pub type LunchRefusal =
  | no_date
  | future_date
  | no_diners
  | nothing_filled
  | nothing_cooked
  | bad_row(name: Text, fault: RowFault)

// Whether today's sales have gone into the split, which may then differ from what was cooked.
pub fn is_replanned(kitchen: Kitchen, today: Date) -> Bool {
  kitchen.dishes.any(dish => dish.is_on_menu and dish.past.has(today))
}

// What the form starts with.
pub fn first_draft(kitchen: Kitchen, split: MenuPlan, today: Date) -> Lunch {
  has_moved_on = is_replanned(kitchen, today)
  rows = split.parts.map(part => {
    trays: CookedTrays? = if has_moved_on { none } else { CookedTrays(part.trays) }
    LunchRow { id: part.id, name: kitchen.dish(part.id)?.name else "", trays }
  })

  Lunch { date: today, diners: kitchen.headcount, rows }
}

// Returns how many dishes got a day.
pub fn record(edit kitchen: Kitchen, lunch: Lunch, today: Date) -> Int {
  spec filled_rows = lunch.rows.filter(row => {
    (row.left is not none or row.ran_out) and not (row.trays == 0 and row.left == 0)
  })

  claim succeeds == can_record(old kitchen, lunch, filled_rows, today)

  // Every filled row is recorded, or none is.
  claim if fails { identical(kitchen, old kitchen) }
  claim if succeeds {
    result == filled_rows.size and every row in filled_rows {
      is_recorded(old kitchen, kitchen, row, lunch.date, lunch.diners)
    }
  }

  // The chef loses nothing, and only a dish that's on the menu, has a filled row and was cooked
  // gains anything.
  claim only_adds_days(old kitchen, kitchen)
  claim every at, dish in old kitchen.dishes {
    kitchen.dishes[at] == dish
      or (dish.is_on_menu and any row in filled_rows { row.id == dish.id and was_cooked(row) })
  }

  // What ran out is never passed over, or taken for all that the diners wanted. `is_recorded` is
  // the rule, and covers this. It stays because it doesn't depend on which rows count as filled.
  claim if succeeds {
    every row in lunch.rows {
      if row.ran_out and row.trays != 0 {
        dish_of(kitchen, row)?.past.days.last()?.sold_out == true
      }
    }
  }

  date = lunch.date else fail LunchRefusal.no_date
  if date > today { fail LunchRefusal.future_date }
  diners = lunch.diners else fail LunchRefusal.no_diners
  filled = lunch.rows.filter(row => not row.is_blank() and not row.is_uncooked())
  if filled.is_empty() {
    if lunch.rows.any(row => row.is_uncooked()) { fail LunchRefusal.nothing_cooked }
    fail LunchRefusal.nothing_filled
  }

  var recorded = copy kitchen
  for at, row in filled {
    invariant only_adds_days(kitchen, recorded)
    invariant every done in 0..at {
      can_take(kitchen, filled[done], date, diners)
        and is_recorded(kitchen, recorded, filled[done], date, diners)
    }

    invariant every later in 0..at {
      every earlier in 0..later { filled[earlier].id != filled[later].id }
    }

    invariant every place, dish in kitchen.dishes {
      recorded.dishes[place] == dish
        or (dish.is_on_menu and any done in 0..at { filled[done].id == dish.id })
    }

    record_row(edit recorded, row, date, diners) catch fault {
      fail LunchRefusal.bad_row(row.name, fault)
    }
  }

  kitchen = recorded
  filled.size
}

fn record_row(edit kitchen: Kitchen, row: LunchRow, date: Date, diners: Diners) {
  claim succeeds == can_take(old kitchen, row, date, diners)
  claim if succeeds { is_recorded(old kitchen, kitchen, row, date, diners) }
  claim only_adds_days(old kitchen, kitchen)
  claim every at, dish in old kitchen.dishes { dish.id == row.id or kitchen.dishes[at] == dish }
  claim every at, dish in old kitchen.dishes { dish.is_on_menu or kitchen.dishes[at] == dish }

  edit dish = kitchen.dish(row.id) else fail RowFault.off_menu
  if not dish.is_on_menu { fail RowFault.off_menu }
  trays = row.trays else fail RowFault.no_trays
  left = row.left else fail RowFault.no_left
  sold = trays * dish.recipe.tray_size - left
  if sold < 0 { fail RowFault.left_over_cooked }
  if sold > diners { fail RowFault.sold_over_diners }

  // With nothing left, more diners may have wanted it than got it.
  day = Day { date, diners, sold, sold_out: left == 0 or row.ran_out }
  dish.past.add(day) catch refusal { fail RowFault.history(refusal) }
}

// The rest says what a save has to do.

spec fn dish_of(kitchen: Kitchen, row: LunchRow) -> Dish? {
  kitchen.dishes.first_where(dish => dish.id == row.id)
}

spec fn was_cooked(row: LunchRow) -> Bool { row.trays is some(trays) and trays > 0 }

spec fn can_record(kitchen: Kitchen, lunch: Lunch, filled_rows: [LunchRow], today: Date) -> Bool {
  date = lunch.date else return false
  diners = lunch.diners else return false
  date <= today and filled_rows.size > 0 and every at, row in filled_rows {
    can_take(kitchen, row, date, diners)
      and every earlier in 0..at { filled_rows[earlier].id != row.id }
  }
}

spec fn can_take(kitchen: Kitchen, row: LunchRow, date: Date, diners: Int) -> Bool {
  dish = dish_of(kitchen, row) else return false
  trays = row.trays else return false
  left = row.left else return false
  dish.is_on_menu
    and left <= trays * dish.recipe.tray_size <= left + diners
    and dish.past.days.size < max_days
    and every day in dish.past.days { day.date != date }
}

// Whether the row's dish has gained just one day, whose portions sold and left are all that was
// cooked.
spec fn is_recorded(
  before: Kitchen,
  after: Kitchen,
  row: LunchRow,
  date: Date?,
  diners: Diners?,
) -> Bool {
  was = dish_of(before, row) else return false
  dish = dish_of(after, row) else return false
  day = dish.past.days.last() else return false
  trays = row.trays else return false
  left = row.left else return false
  dish.past.days.size == was.past.days.size + 1
    and day.date == date
    and day.diners == diners
    and day.sold + left == trays * was.recipe.tray_size
    and day.sold_out == (left == 0 or row.ran_out)
}

// Whether every setting, dish and day is as it was, apart from any days at the end of a history.
spec fn only_adds_days(before: Kitchen, after: Kitchen) -> Bool {
  after == Kitchen { ..before, dishes: after.dishes }
    and after.dishes.size == before.dishes.size
    and every at, was in before.dishes {
      dish = after.dishes[at]
      dish == was.with_past(dish.past) and dish.past.days.starts_with(was.past.days)
    }
}
