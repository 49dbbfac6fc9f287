import ./helpers { Course, date, menu_kitchen, pie, soup, stew }
import ./menu { plan_menu }
import ./service { Recipe }

fn stew_row(trays: CookedTrays?, left: Size?) -> LunchRow {
  LunchRow { id: 1, name: "Stew", trays, left }
}

fn pie_row(trays: CookedTrays?, left: Size?) -> LunchRow {
  LunchRow { id: 2, name: "Pie", trays, left }
}

// The helpers' past days are the 1st and the 2nd, and today is the 9th.
fn lunch_of(rows: List<LunchRow>) -> Lunch { Lunch { date: date(9), diners: 100, rows } }

fn refusal_of(before: Kitchen, lunch: Lunch) -> LunchRefusal? {
  var kitchen = copy before
  _ = record(edit kitchen, lunch, date(9)) catch refusal {
    expect kitchen == before
    return refusal
  }

  none
}

test "each filled row adds a day, and nothing else changes" {
  var kitchen = menu_kitchen([stew, pie, soup])
  var expected = copy kitchen
  expected.dishes[0].past.add(Day { date: date(8), diners: 80, sold: 36 })
  expected.dishes[1].past.add(Day { date: date(8), diners: 80, sold: 8 })
  rows: List<LunchRow> = [
    stew_row(4, 4),
    pie_row(1, 2),
    LunchRow { id: 3, name: "Soup", trays: none },
  ]
  expect record(edit kitchen, Lunch { date: date(8), diners: 80, rows }, date(9)) == 2
  expect kitchen == expected
}

test "a day is sold out just when nothing is left, or it ran out" {
  (trays, left, ran_out, sold, sold_out) = each(
    (2, 0, false, 20, true),
    (1, 0, false, 10, true),
    (2, 1, false, 19, false),
    (2, 20, false, 0, false),
    (10, 0, false, 100, true),
    (2, 0, true, 20, true),
    (2, 1, true, 19, true),
    (2, 20, true, 0, true),
  )
  var kitchen = menu_kitchen([stew])
  row = LunchRow { ..stew_row(trays, left), ran_out }
  expect record(edit kitchen, lunch_of([row]), date(9)) == 1
  expect kitchen.dishes[0].past.days[2] == Day { date: date(9), diners: 100, sold, sold_out }
}

test "a row of 0 trays with 0 left is skipped, even if its dish couldn't take a day" {
  var kitchen = menu_kitchen([stew, pie])
  kitchen.dishes[1].is_on_menu = each(true, false)
  expect refusal_of(kitchen, lunch_of([stew_row(2, none), pie_row(0, 0)])) == :nothing_cooked
  expect refusal_of(kitchen, lunch_of([stew_row(2, none), pie_row(0, none)])) == :nothing_filled
  expect record(edit kitchen, lunch_of([stew_row(2, 2), pie_row(0, 0)]), date(9)) == 1
  expect kitchen.dishes.map(dish => dish.past.days.size) == [3, 2]
}

test "a lunch needs a date that has come, its diners and a filled row" {
  kitchen = menu_kitchen([stew, pie])
  lunch = lunch_of([stew_row(2, 2)])
  expect refusal_of(kitchen, Lunch { ..lunch, date: none }) == :no_date
  expect refusal_of(kitchen, Lunch { ..lunch, date: date(each(10, 99_999)) }) == :future_date
  expect refusal_of(kitchen, Lunch { ..lunch, diners: none }) == :no_diners
  expect refusal_of(kitchen, lunch_of([stew_row(2, none)])) == :nothing_filled
  expect refusal_of(kitchen, lunch_of([])) == :nothing_filled
}

test "a bad row is refused by name, and takes the good row before it along" {
  faults: List<(LunchRow, RowFault)> = [
    (pie_row(none, 0), :no_trays),
    (LunchRow { ..pie_row(3, none), ran_out: true }, :no_left),
    (LunchRow { ..pie_row(0, none), ran_out: true }, :no_left),
    (pie_row(3, 31), :left_over_cooked),
    (pie_row(0, 1), :left_over_cooked),
    (pie_row(11, 9), :sold_over_diners),
    (LunchRow { ..pie_row(3, 4), id: 7 }, :off_menu),
  ]
  for (row, fault) in faults {
    lunch = lunch_of([stew_row(2, 2), row])
    expect refusal_of(menu_kitchen([stew, pie]), lunch) == :bad_row("Pie", fault)
  }
}

test "a dish that can't take the day is refused, unless its row is blank" {
  var taken = menu_kitchen([stew, pie]), off = menu_kitchen([stew, pie])
  taken.dishes[1].past.add(Day { date: date(9), diners: 100, sold: 12 })
  off.dishes[1].is_on_menu = false
  full = menu_kitchen([stew, Course { ..pie, sales: List.filled(max_days, 10) }])
  kitchens: List<(Kitchen, Date, RowFault)> = [
    (taken, date(9), :history(:date_taken)),
    (off, date(9), :off_menu),
    (full, date(0), :history(:full)),
  ]
  for (kitchen, day, fault) in kitchens {
    var lunch = Lunch { date: day, diners: 100, rows: [stew_row(2, 2), pie_row(3, 4)] }
    expect refusal_of(kitchen, lunch) == :bad_row("Pie", fault)
    lunch.rows[1].left = none
    expect refusal_of(kitchen, lunch) is none
  }
}

test "the largest trays can hold more than there can be diners" {
  kitchen = menu_kitchen([Course { ..stew, recipe: Recipe { ..stew.recipe, tray_size: 500 } }])
  lunch = Lunch { date: date(9), diners: 10_000, rows: [stew_row(80, 30_000)] }
  expect refusal_of(kitchen, lunch) is none
  expect refusal_of(kitchen, Lunch { ..lunch, rows: [stew_row(80, 29_999)] })
    == :bad_row("Stew", :sold_over_diners)
}

fn suggested(kitchen: Kitchen, today: Date) -> List<CookedTrays?> {
  split = plan_menu(kitchen).plans()?.split else panic("there are no least counts")
  first_draft(kitchen, split, today).rows.map(row => row.trays)
}

fn planned(kitchen: Kitchen) -> List<CookedTrays?> {
  split = plan_menu(kitchen).plans()?.split else panic("there are no least counts")
  split.parts.map(part => CookedTrays.of(part.trays))
}

test "only a day for today, in a dish that's on the menu, blanks the trays" {
  var kitchen = menu_kitchen([stew, pie, soup])
  kitchen.dishes[2].is_on_menu = false
  kitchen.dishes[2].past.add(Day { date: date(9), diners: 100, sold: 30 })
  expect suggested(kitchen, date(9)) == [2, 3]
  expect suggested(kitchen, date(2)) == [none, none]
}

type Place = Int where 0 <= it <= 2
type Served = Int where 0 <= it <= 100

test "in however many goes a lunch is entered, only the morning's trays are suggested" (
  goes: List<(Place, Served)>,
) {
  var kitchen = menu_kitchen([stew, pie, soup], oven: 7)
  cooked = planned(kitchen)
  expect suggested(kitchen, date(9)) == cooked
  for (place, sold) in goes {
    _ = kitchen.dishes[place].past.merge([Day { date: date(9), diners: 100, sold }])
    for at, trays in suggested(kitchen, date(9)) { expect trays is none or trays == cooked[at] }
  }

  expect suggested(kitchen, date(10)) == planned(kitchen)
}
