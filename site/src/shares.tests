import ./doubt { doubt_about }
import ./helpers { history_of }
import ./history { Sold }

type Percent = Int where 0 <= it <= 100

fn weights(sales: [(Sold, Bool)]) -> List<(Int, Int)> {
  likely_shares(history_of(sales)).map(likely => (Int(likely.share), Int(likely.weight)))
}

fn weight_above(sales: [(Sold, Bool)], percent: Int) -> Int {
  weights(sales).sum(((share, weight)) => if share > percent * 10_000 { weight } else { 0 })
}

expect weights([]) == []

test "days that had enough count equally" {
  expect weights([(40, false), (20, false)]) == [(200_000, 840), (400_000, 840)]
}

test "a sold-out day passes its weight to the higher days alone" {
  sales: List<(Sold, Bool)> = [(40, false), (30, true), (30, false), (50, false)]
  expect weights(sales)
    == [(300_000, 840), (400_000, 840), (400_000, 420), (500_000, 840), (500_000, 420)]
  expect doubt_about(history_of(sales)) is none
}

test "if the best day sold out, demand is guessed to be higher" {
  sales: List<(Sold, Bool)> = [(40, true), (40, false)]
  expect weights(sales)
    == [(400_000, 840), (420_000, 210), (440_000, 210), (460_000, 210), (480_000, 210)]
  expect doubt_about(history_of(sales)) == :top_day_sold_out
}

test "no guess is that more than everyone wants the dish" {
  expect weights([(100, true)]) == List.filled(4, (everyone, 210))
}

test "marking a day as sold out never lowers demand" (
  others: List<(Percent, Bool)>,
  sold: Percent,
  level: Percent,
) {
  var before = List<(Sold, Bool)>()
  for (other, sold_out) in others { before.push((other, sold_out)) }
  var after = copy before
  before.push((sold, false))
  after.push((sold, true))
  expect weight_above(after, level) >= weight_above(before, level)
  if sold < 100 {
    expect weight_above(after, sold) > weight_above(before, sold)
  }
}

// The textbook's product: at each share, the chance of going higher is that of outlasting the days
// that stopped there. It says nothing of the guesses, which are all above the best day.
test "the weights are the Kaplan-Meier estimate" (days: List<(Percent, Bool)>) {
  var sales = List<(Sold, Bool)>()
  for (sold, sold_out) in days { sales.push((sold, sold_out)) }
  var above = F64(sales.size * day_weight)
  for level in 0..=(sales.map(day => Int(day.0)).max() else 0) {
    stopped = sales.count(((sold, sold_out)) => sold == level and not sold_out)
    if stopped > 0 {
      above *= 1.0 - F64(stopped) / F64(sales.count(day => day.0 >= level))
    }

    // No more than everyone can want it, even if it sold out then.
    if level == 100 { above = 0.0 }

    // Each day's weight is rounded down to a whole number.
    expect (F64(weight_above(sales, level)) - above).abs() <= F64(sales.size)
  }
}
