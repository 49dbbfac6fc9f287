import time { Date }
import ./history { Day, Diners, History, Sold }
import ./spread { Spread, forecast }

pub fn date(number: Int) -> Date {
  Date.of(2020, 1, 1)?.plus_days(number - 1) else panic("that's a date")
}

// Makes a history of consecutive days from (portions sold, whether it sold out).
pub fn history_of(sales: [(Sold, Bool)], diners: Diners = 100) -> History {
  history_from(sales.map(((sold, sold_out)) => (sold, diners, sold_out)))
}

// The same, where each day has its own number of diners.
pub fn history_from(days: [(Sold, Diners, Bool)]) -> History {
  var past = History()
  for index, (sold, diners, sold_out) in days {
    past.add(Day { date: date(index + 1), diners, sold, sold_out }) catch _ { panic("it fits") }
  }

  past
}

// Makes a spread in which these demands are equally likely.
pub fn spread_of(demands: [Sold]) -> Spread {
  forecast(history_of(demands.map(sold => (sold, false))), 100, 0) else panic("it has days")
}
