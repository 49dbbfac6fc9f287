// The spread of likely demand: how many portions diners may ask for today, and how likely each
// number is.
import ./history { Diners, History }
import ./shares { likely_shares }

pub const max_leeway = 50

// How many percent a guess may be off by, either way.
pub type Leeway = Int where 0 <= it <= max_leeway

// The headcount is tried at this many steps on each side of the expected one.
const headcount_steps = 10

// The chance of an outcome is its weight divided by the whole spread's.
pub data Outcome { demand: Size, weight: Size }

// The outcomes are in order of demand.
pub type Spread { pub readonly outcomes: List<Outcome>, pub readonly weight: Int }
  claim @weight == @outcomes.sum(outcome => outcome.weight) and @weight > 0

// Pairs each likely share with each likely headcount. There's no spread without any past days.
pub fn forecast(past: History, headcount: Diners, leeway: Leeway) -> Spread? {
  var weights = List.filled(headcount * 2 + 1, 0)
  for likely in likely_shares(past) {
    for (step, weight) in triangle(headcount_steps) {
      diners = rounded(headcount * (100 * headcount_steps + step * leeway), 100 * headcount_steps)
      weights[likely.demand(diners)] += likely.weight * weight
    }
  }

  var outcomes = List<Outcome>()
  for demand, weight in weights {
    if weight > 0 { outcomes.push(Outcome { demand, weight }) }
  }

  weight = outcomes.sum(outcome => outcome.weight)
  if weight > 0 { Spread { outcomes, weight } } else { none }
}

// The steps from -steps to steps, with weights that peak in the middle: 1, 2, 3, 2, 1.
pub fn triangle(steps: Int) -> List<(Int, Int)> {
  List.filled_by(2 * steps + 1, at => (at - steps, steps + 1 - (at - steps).abs()))
}

// Divides to the nearest whole number, and rounds a half up.
pub fn rounded(amount: Int, parts: Int) -> Int {
  require parts > 0
  claim -parts < 2 * (result * parts - amount) <= parts

  (amount + parts / 2).floor_div(parts)
}

// The fewest portions that are enough on at least this many percent of days.
pub fn Spread.percentile(self, percent: Int) -> Int {
  var covered = 0
  for outcome in @outcomes {
    covered += outcome.weight
    if covered * 100 >= percent * @weight { return outcome.demand }
  }

  panic("a percentile is at most 100")
}

// The chance, in percent, that diners ask for more than this many portions.
pub fn Spread.chance_above(self, portions: Int) -> Int {
  chance(
    @outcomes.sum(outcome => if outcome.demand > portions { outcome.weight } else { 0 }),
    @weight,
  )
}

// A chance in percent, which is only rounded to 0 or 100 if that's exact.
pub fn chance(weight: Int, whole: Int) -> Int {
  require 0 <= weight <= whole and whole > 0
  claim (result == 0) == (weight == 0) and (result == 100) == (weight == whole)
  claim -whole < result * whole - 100 * weight < whole

  if weight == 0 { return 0 }
  if weight == whole { return 100 }
  rounded(weight * 100, whole).clamp(1, 99)
}
