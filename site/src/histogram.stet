// Groups a spread of demand into bars of a round width.
import ./spread { Spread }

const max_bars = 24

// A bar has the demands above `from`, up to and including `to`. Its weight is split between those
// that the cooked portions cover and those that they don't.
pub data Bar { from: Int, to: Int, covered: Int, short: Int }

pub data Histogram { from: Int, to: Int, bars: List<Bar> }

// The bars reach far enough to take in `marks` too, with an empty one at each end.
pub fn histogram(spread: Spread, cooked: Int, marks: [Int]) -> Histogram {
  demands = spread.outcomes.map(outcome => Int(outcome.demand)) + marks
  (low, high) = (demands.min() else 0, demands.max() else 0)
  width = round_width((high - low).ceil_div(max_bars))
  from = (low.ceil_div(width) - 2) * width
  to = (high.ceil_div(width) + 1) * width
  var bars = List.filled_by((to - from) / width, at => Bar {
    from: from + at * width,
    to: from + (at + 1) * width,
    covered: 0,
    short: 0,
  })

  for outcome in spread.outcomes {
    edit bar = bars[(outcome.demand - from - 1) / width]
    if outcome.demand <= cooked {
      bar.covered += outcome.weight
    } else {
      bar.short += outcome.weight
    }
  }

  Histogram { from, to, bars }
}

// How far along the chart a number of portions is, in percent. One that's off it is at its edge.
pub fn Histogram.position(self, portions: Int) -> F64 {
  100.0 * F64(portions.clamp(@from, @to) - @from) / F64(@to - @from)
}

pub fn Histogram.ticks(self) -> List<Int> {
  step = round_width((@to - @from).ceil_div(8))
  first = max(0, @from).ceil_div(step)
  List.filled_by(@to / step - first + 1, at => (first + at) * step)
}

// The first of 1, 2, 5, 10, 20, 50 and so on that's wide enough.
fn round_width(least: Int) -> Int {
  var unit = 1
  loop {
    for factor in [1, 2, 5] {
      if unit * factor >= least { return unit * factor }
    }

    unit *= 10
  }
}
