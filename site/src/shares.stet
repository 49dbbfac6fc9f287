// Turns past sales into the shares of diners who may want the dish today.
//
// A day that sold out only says that demand was higher than its sales. Taking it at face value
// would teach a kitchen that ran short to go on running short. So such a day passes its weight on,
// in equal parts, to the days with a higher share. This is the Kaplan-Meier estimate.
import ./history { Day, History, Share, Turnout, everyone, portions_for }

// Each day starts with this weight, which splits evenly in up to eight ways.
pub const day_weight = 840

// If even the best day sold out, nothing says how high demand goes. The weight that's left is then
// split among guesses that are this many percent higher.
const guesses = [5, 10, 15, 20]

// If the weight was passed on by sold-out days, `sold_out_at` is the highest of their shares.
pub data LikelyShare { share: Share, weight: Size, sold_out_at: Share? = none }

// How many of these diners want the dish. A higher share can round to the very portions that sold
// out, and then it's one more, unless that's more than there are diners.
pub fn LikelyShare.demand(self, diners: Turnout) -> Int {
  spec extra = result - portions_for(@share, diners)
  claim result <= diners and if @sold_out_at is none { extra == 0 }
  claim if @sold_out_at is some(lower) and lower <= @share { 0 <= extra <= 1 }

  nearest = portions_for(@share, diners)
  too_few = portions_for(@sold_out_at else return nearest, diners)
  max(nearest, min(too_few + 1, diners))
}

pub fn likely_shares(past: History) -> List<LikelyShare> {
  // No day is lost, not even one that sold out.
  claim result.sum(likely => likely.weight) == past.days.size * day_weight

  // A sold-out day's sales are never taken for its demand. Each share is either that of a day that
  // had enough, or above those of all the days.
  claim every likely in result {
    was_seen(past.days, likely.share) or is_above(past.days, likely.share)
  }

  // Its weight never goes to a lower share.
  claim every likely in result { (likely.sold_out_at else 0) <= likely.share }

  // That outlasts the rounding to portions, however many diners come. Demand is above a number of
  // portions at least as often as the past days' surely was, and no more often than it may have
  // been.
  claim every diners: Turnout {
    every portions: Int {
      day_weight * surely_above(past.days, diners, portions)
        <= shares_above(result, diners, portions)
    }
  }

  claim every diners: Turnout {
    every portions: Int {
      shares_above(result, diners, portions)
        <= day_weight * maybe_above(past.days, diners, portions)
    }
  }

  days = past.days.sorted_by(rank)
  best = days.last() else return []
  var shares = List<LikelyShare>(), unplaced = days.size * day_weight
  var sold_out_at: Share? = none
  for at, day in days {
    invariant shares.sum(likely => likely.weight) + unplaced == days.size * day_weight
    invariant unplaced >= (days.size - at) * day_weight
    invariant at < days.size or best.sold_out or unplaced == 0
    invariant sold_out_at is not none or unplaced == (days.size - at) * day_weight
    invariant if sold_out_at is some(share) { at > 0 and share <= days[at - 1].share() }
    invariant every diners: Turnout {
      every portions: Int {
        day_weight * surely_above(days[..at], diners, portions)
          <= shares_above(shares, diners, portions)
            + (if sold_out_at is some(share) and one_more(share, diners) > portions {
              unplaced - (days.size - at) * day_weight
            } else {
              0
            })
      }
    }

    invariant every diners: Turnout {
      every portions: Int {
        shares_above(shares, diners, portions) + unplaced - (days.size - at) * day_weight
          <= day_weight * maybe_above(days[..at], diners, portions)
      }
    }

    if day.sold_out {
      sold_out_at = day.share()
      continue
    }

    weight = unplaced / (days.size - at)
    shares.push(LikelyShare { share: day.share(), weight: day_weight })
    if weight > day_weight {
      shares.push(LikelyShare { share: day.share(), weight: weight - day_weight, sold_out_at })
    }

    unplaced -= weight
  }

  if best.sold_out { shares.append(guesses_above(best.share(), unplaced)) }
  shares
}

// The weight of the shares that come to more than this many portions.
pub spec fn shares_above(shares: [LikelyShare], diners: Turnout, portions: Int) -> Int {
  shares.sum(likely => if likely.demand(diners) > portions { likely.weight } else { 0 })
}

// On how many past days these portions would surely have been too few for this many diners.
pub spec fn surely_above(days: [Day], diners: Turnout, portions: Int) -> Int {
  days.count(day => least_demand(day, diners) > portions)
}

pub spec fn maybe_above(days: [Day], diners: Turnout, portions: Int) -> Int {
  days.count(day => day.sold_out or portions_for(day.share(), diners) > portions)
}

// A day that sold out turned at least one diner away, unless it fed them all.
pub spec fn least_demand(day: Day, diners: Turnout) -> Int {
  if day.sold_out { one_more(day.share(), diners) } else { portions_for(day.share(), diners) }
}

spec fn one_more(share: Share, diners: Turnout) -> Int {
  min(portions_for(share, diners) + 1, diners)
}

spec fn was_seen(days: [Day], share: Int) -> Bool {
  any day in days { not day.sold_out and day.share() == share }
}

spec fn is_above(days: [Day], share: Int) -> Bool {
  share == everyone or every day in days { day.share() < share }
}

// Of two days with the same share, demand was higher on the one that sold out.
fn rank(day: Day) -> Int {
  day.share() * 2 + (if day.sold_out { 1 } else { 0 })
}

fn guesses_above(share: Share, weight: Size) -> List<LikelyShare> {
  claim result.sum(likely => likely.weight) == weight
  claim every likely in result { likely.share > share or likely.share == everyone }
  claim every likely in result { likely.sold_out_at == share }
  claim every diners: Turnout {
    every portions: Int { shares_above(result, diners, portions) <= weight }
  }

  var shares = List<LikelyShare>(), unplaced: Int = weight
  for at, percent in guesses {
    part = unplaced / (guesses.size - at)
    higher = share + max(1, share * percent / 100)
    shares.push(LikelyShare { share: min(higher, everyone), weight: part, sold_out_at: share })
    unplaced -= part
  }

  shares
}
