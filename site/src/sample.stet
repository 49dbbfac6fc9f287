// A made-up kitchen, so that a first visit has something to show.
import time { Date }
import ./history { Day, Diners, History, Sold }
import ./kitchen { Kitchen }
import ./service { Recipe }

// The diners, the portions sold and whether the dish sold out, from the latest day back.
type Sales = List<(Diners, Sold, Bool)>

const curry: Sales = [
  (412, 131, false), (438, 140, true), (395, 98, false), (421, 152, false), (367, 83, false),
  (430, 120, true), (404, 118, false), (445, 171, false), (388, 107, false), (352, 72, false),
  (426, 143, false), (417, 126, false), (441, 140, true), (399, 105, false), (361, 116, false),
]

const lasagne: Sales = [
  (412, 71, false), (438, 66, false), (395, 88, false), (421, 59, false), (367, 72, true),
  (430, 97, false), (404, 52, false), (445, 80, false), (388, 63, false), (352, 41, false),
]

const tacos: Sales = [
  (412, 150, true), (438, 139, false), (395, 150, true), (421, 180, true), (367, 141, false),
  (430, 172, false), (404, 121, false),
]

pub fn sample_kitchen(today: Date) -> Kitchen {
  menu = [
    ("Chicken curry", Recipe { cost: 2.80, price: 6.50, tray_size: 20 }, curry),
    ("Spinach lasagne", Recipe { cost: 1.60, price: 5.75, tray_size: 12 }, lasagne),
    ("Fish tacos", Recipe { cost: 3.90, price: 7.25, tray_size: 30 }, tacos),
  ]
  var kitchen = Kitchen { oven: 18 }
  for (name, recipe, sales) in menu {
    _ = kitchen.add_dish(name, recipe, weekdays_before(today, sales), is_sample: true)
  }

  for edit dish in kitchen.dishes { dish.is_on_menu = true }
  kitchen
}

fn weekdays_before(today: Date, sales: Sales) -> History {
  var past = History(), date = today
  for (diners, sold, sold_out) in sales {
    date = previous_weekday(date)
    past.add(Day { date, diners, sold, sold_out }) catch _ { panic("each date is a new one") }
  }

  past
}

fn previous_weekday(date: Date) -> Date {
  days_back = match date.weekday() {
    1 => 3
    7 => 2
    else => 1
  }

  date.plus_days(-days_back) else panic("the calendar goes back that far")
}
