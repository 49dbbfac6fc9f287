// A made-up kitchen, so that a first visit has something to show.
import time { Date }
import ./history { Day, Diners, History, Sold }
import ./kitchen { Dish, Kitchen }
import ./service { Recipe }

// The diners, the portions sold and whether the dish sold out, from the latest day back.
type Sales = List<(Diners, Sold, Bool)>

const curry: Sales = [
  (412, 131, false), (438, 140, true), (395, 98, false), (421, 152, false), (367, 83, false),
  (430, 120, true), (404, 118, false), (445, 171, false), (388, 107, false), (352, 72, false),
  (426, 143, false), (417, 126, false), (441, 140, true), (399, 105, false), (361, 116, false),
]

pub fn sample_kitchen(today: Date) -> Kitchen {
  Kitchen {
    dishes: [
      Dish {
        id: 1,
        name: "Chicken curry",
        recipe: Recipe { cost: 2.80, price: 6.50, tray_size: 20 },
        past: weekdays_before(today, curry),
      },
    ],
  }
}

fn weekdays_before(today: Date, sales: Sales) -> History {
  var past = History(), date = today
  for (diners, sold, sold_out) in sales {
    date = previous_weekday(date)
    past.add(Day { date, diners, sold, sold_out }) catch _ { panic("each date is a new one") }
  }

  past
}

fn previous_weekday(date: Date) -> Date {
  days_back = match date.weekday() {
    1 => 3
    7 => 2
    else => 1
  }

  date.plus_days(-days_back) else panic("the calendar goes back that far")
}
