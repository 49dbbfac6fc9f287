// When diners arrive during service, and so what a late batch can still sell.
import json { Json }
import ./advice { total_sold }
import ./service { Amount, Service, serve }
import ./spread { Leeway, Spread, rounded, triangle }

pub const max_minutes = 720

pub type Minutes = Int where 1 <= it <= max_minutes

// The pace of the first part of service is tried at this many steps on each side of an even one.
const pace_steps = 2

// The weights of the paces add up to this.
pub const pace_weight = 9

// What a second batch takes. The chef counts sales `count_after` minutes into service, and can then
// cook more, for a `fee` on top of the ingredients.
pub data Terms {
  service: Minutes = 120,
  count_after: Minutes = 50,
  cooking: Minutes = 25,
  fee: Amount = 8,
  pace_leeway: Leeway = 15,
}

pub Terms is Json

pub fn Terms.ready_after(self) -> Int { @count_after + @cooking }

pub fn Terms.is_too_late(self) -> Bool { @ready_after() >= @service }

// One way that diners could arrive: how many have asked for the dish by the count, by the time that
// a backup would be ready, and by the end.
pub data Rush { by_count: Size, by_ready: Size, demand: Size, weight: Size }
  where by_count <= by_ready <= demand

// The rush may come early or late, so the count is only a hint of the day's demand. After the
// count, the remaining diners arrive evenly. The rushes with the busiest starts come first.
pub fn likely_rushes(spread: Spread, terms: Terms) -> List<Rush> {
  require not terms.is_too_late()
  claim is_busiest_first(result)

  // Timing doesn't change how likely a demand is, so any one batch sells what it would by the
  // spread.
  claim total_weight(result) == pace_weight * spread.weight
  claim every portions: Int {
    sold_from(result, portions) == pace_weight * total_sold(spread.outcomes, portions)
  }

  (before, after) = (terms.count_after, terms.service - terms.count_after)
  scale = 100 * pace_steps
  var rushes = List<Rush>()
  paces = triangle(pace_steps)
  for tried, (step, weight) in paces {
    invariant total_weight(rushes) == paces[..tried].sum(pace => pace.1) * spread.weight
    invariant every portions: Int {
      sold_from(rushes, portions)
        == paces[..tried].sum(pace => pace.1) * total_sold(spread.outcomes, portions)
    }

    spec others = rushes

    // The leeway applies to the shorter part of service, so that the other can always make it up.
    early = before * scale + min(before, after) * step * terms.pace_leeway
    for at, outcome in spread.outcomes {
      invariant total_weight(rushes)
        == total_weight(others) + weight * spread.outcomes[..at].sum(done => done.weight)
      invariant every portions: Int {
        sold_from(rushes, portions)
          == sold_from(others, portions) + weight * total_sold(spread.outcomes[..at], portions)
      }

      demand = outcome.demand
      by_count = rounded(demand * early, terms.service * scale)
      by_ready = by_count + rounded((demand - by_count) * terms.cooking, after)
      rushes.push(Rush { by_count, by_ready, demand, weight: outcome.weight * weight })
    }
  }

  rushes.sorted_by(rush => -rush.by_count)
}

pub spec fn is_busiest_first(rushes: [Rush]) -> Bool {
  every later in 0..rushes.size {
    every earlier in 0..later { rushes[earlier].by_count >= rushes[later].by_count }
  }
}

pub spec fn total_weight(rushes: [Rush]) -> Int { rushes.sum(rush => rush.weight) }

// What these portions sell without a backup, with each rush multiplied by its weight.
pub spec fn sold_from(rushes: [Rush], portions: Int) -> Int {
  rushes.sum(rush => min(portions, rush.demand) * rush.weight)
}

// What the chef can see at the count. Diners who found the counter empty aren't in it.
pub fn Rush.counted(self, first: Size) -> Size {
  claim result == serve(first, @by_count).sold

  min(@by_count, first)
}

// The diners that `first` portions won't feed, and a backup could.
pub fn Rush.unfed(self, first: Size) -> Int { max(0, @demand - max(first, @by_ready)) }

// Serves a rush from `first` portions, and from `backup` more once those are ready.
pub fn Rush.serve(self, first: Size, backup: Size) -> Service {
  claim result.cooked == first + backup and result.sold + result.missed == @demand

  // A backup never feeds someone who came before it was ready.
  claim result.missed >= @by_ready - first

  // Nobody else is turned away while there's food.
  claim result.left == 0 or result.missed == max(0, @by_ready - first)
  claim result.sold == min(first, @demand) + min(@unfed(first), backup)

  serve(first, @by_ready).continued(backup, @demand - @by_ready)
}
