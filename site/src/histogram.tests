import ./helpers { spread_of }
import ./history { Sold }

type Demand = Int where 0 <= it <= 100

test "a demand that's just met is covered" {
  chart = histogram(spread_of([20, 21, 22, 60]), 21, [])
  bars = chart.bars.filter(bar => bar.covered + bar.short > 0)
  expect bars.map(bar => (bar.to, bar.covered > 0, bar.short > 0))
    == [(20, true, false), (22, true, true), (60, false, true)]
  expect chart.ticks() == [20, 30, 40, 50, 60]
}

test "the bars hold the whole spread" (first: Demand, others: List<Demand>, cooked: Demand) {
  var demands: List<Sold> = [first]
  for other in others { demands.push(other) }
  spread = spread_of(demands)
  expect histogram(spread, cooked, []).bars.sum(bar => bar.covered + bar.short) == spread.weight
}
