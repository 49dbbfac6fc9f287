import ./helpers { history_of }
import ./history { Sold }

type Percent = Int where 0 <= it <= 100

fn weights(sales: [(Sold, Bool)]) -> List<(Int, Int)> {
  likely_shares(history_of(sales)).map(likely => (Int(likely.share), Int(likely.weight)))
}

fn weight_above(sales: [(Sold, Bool)], percent: Int) -> Int {
  weights(sales).sum(((share, weight)) => if share > percent * 10_000 { weight } else { 0 })
}

expect weights([]) == []

test "days that had enough count equally" {
  expect weights([(40, false), (20, false)]) == [(200_000, 840), (400_000, 840)]
}

test "a sold-out day passes its weight to the higher days alone" {
  sales: List<(Sold, Bool)> = [(40, false), (30, true), (30, false), (50, false)]
  expect weights(sales)
    == [(300_000, 840), (400_000, 840), (400_000, 420), (500_000, 840), (500_000, 420)]
  expect not has_unknown_peak(history_of(sales))
}

test "if the best day sold out, demand is guessed to be higher" {
  sales: List<(Sold, Bool)> = [(40, true), (40, false)]
  expect weights(sales)
    == [(400_000, 840), (420_000, 210), (440_000, 210), (460_000, 210), (480_000, 210)]
  expect has_unknown_peak(history_of(sales))
}

test "no guess is that more than everyone wants the dish" {
  expect weights([(100, true)]) == List.filled(4, (everyone, 210))
}

test "marking a day as sold out never lowers demand" (
  others: List<(Percent, Bool)>,
  sold: Percent,
  level: Percent,
) {
  var before = List<(Sold, Bool)>()
  for (other, sold_out) in others { before.push((other, sold_out)) }
  var after = copy before
  before.push((sold, false))
  after.push((sold, true))
  expect weight_above(after, level) >= weight_above(before, level)
  if sold < 100 {
    expect weight_above(after, sold) > weight_above(before, sold)
  }
}
