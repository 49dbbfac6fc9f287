import ./helpers { date, history_of, spread_of }
import ./history { Day, Sold }

expect forecast(History(), 100, 10) is none
expect [rounded(14, 10), rounded(15, 10), rounded(-15, 10), rounded(-16, 10)] == [1, 2, -1, -2]
expect [chance(0, 900), chance(1, 900), chance(300, 900), chance(899, 900)] == [0, 1, 33, 99]

test "past shares are scaled to today's headcount" {
  spread = forecast(history_of([(40, false), (20, false)]), 250, 0) else panic("it has days")
  expect spread.outcomes.map(outcome => outcome.demand) == [50, 100]
  expect [49, 50, 99, 100].map(portions => spread.chance_above(portions)) == [100, 50, 50, 0]
}

test "an unsure headcount widens the spread, and its middle is likeliest" {
  spread = forecast(history_of([(50, false)]), 200, 10) else panic("it has days")
  expect [0, 50, 100].map(percent => spread.percentile(percent)) == [90, 100, 110]

  // Of 121 parts, 5 + 4 + 3 + 2 + 1 are above 105.
  expect spread.chance_above(105) == 12
}

test "a percentile is the first demand to cover that many days" {
  spread = spread_of([10, 20, 30, 40])
  expect [25, 26, 50, 90].map(percent => spread.percentile(percent)) == [10, 20, 20, 40]
}

test "the smallest and largest headcounts have a spread" {
  everyone_ate = history_of([(100, true)])
  expect forecast(everyone_ate, 1, 50)?.percentile(100) == 2
  expect forecast(everyone_ate, 10_000, 50)?.percentile(100) == 15_000
}

test "what sold out isn't enough for the same diners again" (day: Day) {
  var past = History()
  past.add(Day { ..day, sold_out: true })
  spread = forecast(past, day.diners, 0) else panic("it has days")
  expect spread.chance_above(day.sold) == if day.sold < day.diners { 100 } else { 0 }
}

test "a guess that would round down to the sales is one portion more" {
  demands = [0, 1, 5, 9].map(sold => {
    spread = forecast(history_of([(Sold(sold), true)]), 100, 0) else panic("it has days")
    spread.outcomes.map(outcome => Int(outcome.demand))
  })

  expect demands == [[1], [2], [6], [10, 11]]
}

test "a day that sold out at nothing has some demand at any headcount" (
  headcount: Diners,
  leeway: Leeway,
) {
  expect forecast(history_of([(0, true)]), headcount, leeway)?.chance_above(0) == 100
}

test "a sold-out day stays above its sales, even if a higher day rounds to the same portions" {
  past = history_of([(300, true), (301, false)], diners: 1000)
  spread = forecast(past, 100, 0) else panic("it has days")
  expect [29, 30, 31].map(portions => spread.chance_above(portions)) == [100, 50, 0]
}
