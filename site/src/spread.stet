// The spread of likely demand: how many portions diners may ask for today, and how likely each
// number is.
import ./history { Day, Diners, History, Sold, Turnout, everyone, portions_for }
import ./shares { LikelyShare, day_weight, least_demand, likely_shares, shares_above, surely_above }

pub const max_leeway = 50

// How many percent a guess may be off by, either way.
pub type Leeway = Int where 0 <= it <= max_leeway

// The headcount is tried at this many steps on each side of the expected one.
const headcount_steps = 10

// The weights of the headcounts add up to this.
const headcount_weight = 121

data LikelyHeadcount { diners: Turnout, weight: Size }

// The chance of an outcome is its weight divided by the whole spread's.
pub data Outcome { demand: Size, weight: Size }

pub type Spread { pub readonly outcomes: List<Outcome>, pub readonly weight: Int }
  claim @weight == @outcomes.sum(outcome => outcome.weight) and @weight > 0
  // The outcomes are in order of demand.
  claim every later in 0..@outcomes.size {
    every earlier in 0..later { @outcomes[earlier].demand < @outcomes[later].demand }
  }

// The weight of the outcomes in which diners ask for more than this many portions.
pub spec fn weight_above(outcomes: [Outcome], portions: Int) -> Int {
  outcomes.sum(outcome => if outcome.demand > portions { outcome.weight } else { 0 })
}

// Pairs each likely share with each likely headcount. There's no spread without any past days.
pub fn forecast(past: History, headcount: Diners, leeway: Leeway) -> Spread? {
  claim (result is none) == past.days.is_empty()
  claim if result is some(spread) {
    spread.weight == past.days.size * day_weight * headcount_weight
  }

  // This fixes the weight of each demand, which is the difference between two of these.
  claim if result is some(spread) {
    every portions: Int {
      weight_above(spread.outcomes, portions)
        == pairs_above(likely_shares(past), likely_headcounts(headcount, leeway), portions)
    }
  }

  outcomes = paired(likely_shares(past), likely_headcounts(headcount, leeway), headcount * 2)
  weight = outcomes.sum(outcome => outcome.weight)
  if weight > 0 { Spread { outcomes, weight } } else { none }
}

// The harm: a kitchen that ran short is told that the same again is sure to be enough. Here that's
// cooking no more for each expected diner than a day sold out at, and too few to feed them all.
pub proof fn what_sold_out_can_sell_out_again(
  past: History,
  headcount: Diners,
  leeway: Leeway,
  day: Day,
  cooked: Size,
) {
  require past.days.has(day) and day.sold_out
  require cooked * day.diners <= day.sold * headcount and cooked < headcount
  claim if forecast(past, headcount, leeway) returns some(spread) {
    weight_above(spread.outcomes, cooked) > 0
  }

  prove least_demand(day, headcount) > cooked by { sales_are_scaled(day, headcount, cooked) }

  // So the shares have weight above it at the expected headcount, which is the middle one.
  prove surely_above(past.days, headcount, cooked) > 0

  if forecast(past, headcount, leeway) returns some(_) {
    shares = likely_shares(past)
    headcounts = likely_headcounts(headcount, leeway)
    one_pair_is_enough(shares, headcounts, 10, cooked)
  }
}

proof fn sales_are_scaled(day: Day, headcount: Diners, cooked: Size) {
  require cooked * day.diners <= day.sold * headcount
  claim cooked <= portions_for(day.share(), headcount)

  prove day.sold * everyone < (day.share() + 1) * day.diners
  prove day.sold * everyone * headcount < (day.share() + 1) * day.diners * headcount
}

proof fn one_pair_is_enough(
  shares: [LikelyShare],
  headcounts: [LikelyHeadcount],
  at: Size,
  portions: Int,
) {
  require at < headcounts.size and headcounts[at].weight > 0
  require shares_above(shares, headcounts[at].diners, portions) > 0
  claim pairs_above(shares, headcounts, portions) > 0
}

// The weight of the pairs of a share and a headcount that come to more than this many portions.
spec fn pairs_above(shares: [LikelyShare], headcounts: [LikelyHeadcount], portions: Int) -> Int {
  headcounts.sum(count => count.weight * shares_above(shares, count.diners, portions))
}

// No pair may come to more than `most` portions.
fn paired(shares: [LikelyShare], headcounts: [LikelyHeadcount], most: Turnout) -> List<Outcome> {
  claim result.sum(outcome => outcome.weight)
    == shares.sum(likely => likely.weight) * headcounts.sum(count => count.weight)
  claim every portions: Int {
    weight_above(result, portions) == pairs_above(shares, headcounts, portions)
  }

  claim every later in 0..result.size {
    every earlier in 0..later { result[earlier].demand < result[later].demand }
  }

  // Until the empty ones are dropped, an outcome's position is its demand.
  var outcomes = List.filled_by(most + 1, demand => Outcome { demand, weight: 0 })
  for step, count in headcounts {
    invariant outcomes.sum(outcome => outcome.weight)
      == shares.sum(done => done.weight) * headcounts[..step].sum(done => done.weight)
    invariant every portions: Int {
      weight_above(outcomes, portions) == pairs_above(shares, headcounts[..step], portions)
    }

    spec before = outcomes
    for at, likely in shares {
      invariant outcomes.sum(outcome => outcome.weight)
        == before.sum(outcome => outcome.weight)
          + count.weight * shares[..at].sum(done => done.weight)
      invariant every portions: Int {
        weight_above(outcomes, portions)
          == weight_above(before, portions)
            + count.weight * shares_above(shares[..at], count.diners, portions)
      }

      outcomes[likely.demand(count.diners)].weight += likely.weight * count.weight
    }
  }

  outcomes.filter(outcome => outcome.weight > 0)
}

// The headcount is tried in even steps across the leeway, and the middle counts most.
fn likely_headcounts(headcount: Diners, leeway: Leeway) -> List<LikelyHeadcount> {
  claim result.size == 21 and result.sum(count => count.weight) == headcount_weight
  claim result[10].diners == headcount

  // Each step is a tenth of the leeway, and each headcount is to the nearest diner.
  claim every at, count in result {
    count.weight == 11 - (at - 10).abs()
      and -500 < 1000 * (count.diners - headcount) - headcount * (at - 10) * leeway <= 500
  }

  scale = 100 * headcount_steps
  triangle(headcount_steps).map(((step, weight)) => LikelyHeadcount {
    diners: rounded(headcount * (scale + step * leeway), scale),
    weight,
  })
}

// The steps from -steps to steps, with weights that peak in the middle: 1, 2, 3, 2, 1.
pub fn triangle(steps: Int) -> List<(Int, Int)> {
  List.filled_by(2 * steps + 1, at => (at - steps, steps + 1 - (at - steps).abs()))
}

// Divides to the nearest whole number, and rounds a half up.
pub fn rounded(amount: Int, parts: Int) -> Int {
  require parts > 0
  claim is_rounded(result, amount, parts) and result == nearest(amount, parts)

  (amount + parts / 2).floor_div(parts)
}

// The same for claims, whose numbers may be too large for code.
pub spec fn nearest(amount: Int, parts: Int) -> Int {
  opaque

  claim if parts > 0 { is_rounded(result, amount, parts) }

  if parts > 0 { (amount + parts / 2).floor_div(parts) } else { 0 }
}

pub spec fn is_rounded(figure: Int, amount: Int, parts: Int) -> Bool {
  -parts < 2 * (figure * parts - amount) <= parts
}

// The fewest portions that are enough on at least this many percent of days.
pub fn Spread.percentile(self, percent: Int) -> Int {
  spec allowed = (100 - percent) * @weight
  claim weight_above(@outcomes, result) * 100 <= allowed
  claim if percent > 0 { weight_above(@outcomes, result - 1) * 100 > allowed }

  var covered = 0
  for at, outcome in @outcomes {
    invariant covered == @outcomes[..at].sum(done => done.weight)
    invariant percent <= 0 or covered * 100 < percent * @weight

    prove weight_above(@outcomes[..at], outcome.demand - 1) == 0
    prove weight_above(@outcomes[at..], outcome.demand - 1)
      == @outcomes[at..].sum(rest => rest.weight)
    covered += outcome.weight
    if covered * 100 >= percent * @weight { return outcome.demand }
  }

  panic("a percentile is at most 100")
}

// The chance, in percent, that diners ask for more than this many portions.
pub fn Spread.chance_above(self, portions: Int) -> Int {
  claim is_chance(result, weight_above(@outcomes, portions), @weight)

  chance(
    @outcomes.sum(outcome => if outcome.demand > portions { outcome.weight } else { 0 }),
    @weight,
  )
}

// A share of diners as the page shows it, to the nearest tenth of a percent.
pub fn share_in_tenths(sold: Sold, diners: Diners) -> Int { rounded(sold * 1000, diners) }

// A chance in percent, which is only rounded to 0 or 100 if that's exact.
pub fn chance(weight: Int, whole: Int) -> Int {
  require 0 <= weight <= whole and whole > 0
  claim is_chance(result, weight, whole)

  if weight == 0 { return 0 }
  if weight == whole { return 100 }
  rounded(weight * 100, whole).clamp(1, 99)
}

// Whether `percent` is the nearest to this chance, of those that don't overstate how sure it is.
pub spec fn is_chance(percent: Int, weight: Int, whole: Int) -> Bool {
  if weight == 0 or weight == whole { return percent * whole == 100 * weight }
  error = 2 * (percent * whole - 100 * weight)
  1 <= percent <= 99 and (percent == 99 or -whole < error) and (percent == 1 or error <= whole)
}
