import time { Date }
import ./advice { OvenSize }
import ./history { Day, Diners, History, Sold }
import ./kitchen { Kitchen, LeastTrays }
import ./rush { Terms }
import ./service { Recipe }
import ./spread { Spread, forecast }

pub fn date(number: Int) -> Date {
  Date.of(2020, 1, 1)?.plus_days(number - 1) else panic("that's a date")
}

// Makes a history of consecutive days from (portions sold, whether it sold out).
pub fn history_of(sales: [(Sold, Bool)], diners: Diners = 100) -> History {
  history_from(sales.map(((sold, sold_out)) => (sold, diners, sold_out)))
}

// The same, where each day has its own number of diners.
pub fn history_from(days: [(Sold, Diners, Bool)]) -> History {
  var past = History()
  for index, (sold, diners, sold_out) in days {
    past.add(Day { date: date(index + 1), diners, sold, sold_out }) catch _ { panic("it fits") }
  }

  past
}

// Makes a spread in which these demands are equally likely.
pub fn spread_of(demands: [Sold]) -> Spread {
  forecast(history_of(demands.map(sold => (sold, false))), 100, 0) else panic("it has days")
}

// A dish whose past days each had 100 diners, and didn't sell out.
pub data Course { name: Text, recipe: Recipe, sales: List<Sold>, least: LeastTrays = 0 }

pub fn Course.at_least(self, least: LeastTrays) -> Course { Course { ..self, least } }

// With 1, 2, 3 and 4 trays, this earns $30, $60, $65 and $70.
pub const stew = Course {
  name: "Stew",
  recipe: Recipe { cost: 2, price: 5, tray_size: 10 },
  sales: [20, 40],
}

// This earns $40, $55, $70 and $60.
pub const pie = Course {
  name: "Pie",
  recipe: Recipe { cost: 1, price: 5, tray_size: 10 },
  sales: [10, 30],
}

// This earns $15, $30, $45 and $35.
pub const soup = Course {
  name: "Soup",
  recipe: Recipe { cost: 1, price: 2.50, tray_size: 10 },
  sales: [30],
}

// This loses $10 a tray.
pub const fruit = Course {
  name: "Fruit",
  recipe: Recipe { cost: 1, price: 0, tray_size: 10 },
  sales: [10],
}

pub const untried = Course { ..stew, name: "Salad", sales: [] }

// The diners come at an even pace, so by the count 40% of them have come.
pub const steady = Terms { service: 100, count_after: 40, cooking: 10, fee: 4, pace_leeway: 0 }

// A kitchen that has these dishes on its menu. It expects exactly 100 diners, as on each past day,
// so the demands are just the past sales.
pub fn menu_kitchen(courses: [Course], oven: OvenSize = 5) -> Kitchen {
  var kitchen = Kitchen { headcount: 100, headcount_leeway: 0, oven, backup: steady }
  for at, course in courses {
    past = history_of(course.sales.map(sold => (sold, false)))
    _ = kitchen.add_dish(course.name, course.recipe, past)
    kitchen.dishes[at].is_on_menu = true
    kitchen.dishes[at].least_trays = course.least
  }

  kitchen
}

// The same kitchen with just Stew, which is off the menu and has these days in place of its own.
pub fn stew_kitchen(sales: [(Sold, Bool)]) -> Kitchen {
  var kitchen = menu_kitchen([stew])
  kitchen.dishes[0].is_on_menu = false
  kitchen.dishes[0].past = history_of(sales)
  kitchen
}
