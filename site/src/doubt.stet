// Decides whether a recommendation rests so much on sold-out days that the chef should be warned.
import ./history { Day, History, max_diners }

// How many of the most popular days are looked at.
const top_days = 5

// Two shares can differ by less than the millionth that Day.share counts in, but never by less than
// one of this many parts.
const parts = max_diners * max_diners

pub type Doubt = top_day_sold_out | most_sold_out(sold_out: Int, among: Int)

pub fn doubt_about(past: History) -> Doubt? {
  spec ranked = most_popular_first(past)
  spec top = ranked[..min(5, ranked.size)]
  spec short = top.count(day => day.sold_out and day.sold != day.diners)
  claim (result == :top_day_sold_out) == any best in past.days {
    best.sold_out and best.sold != best.diners and every day in past.days { lead(best, day) >= 0 }
  }

  claim if result != :top_day_sold_out { (result is not none) == (short > top.size - short) }
  claim if result is some(:most_sold_out(sold_out, among)) {
    sold_out == short and among == top.size
  }

  // A kitchen that has always run short is told so, and one that never has isn't alarmed.
  claim if past.days.size > 0 and past.days.all(ran_short) { result is not none }
  claim if not past.days.any(ran_short) { result is none }

  days = most_popular_first(past)
  if ran_short(try days.first()) { return :top_day_sold_out }
  among = min(top_days, days.size)
  sold_out = days[..among].count(ran_short)
  if 2 * sold_out > among { :most_sold_out(sold_out, among) } else { none }
}

// A day that fed every diner hid no demand, even if it sold out.
fn ran_short(day: Day) -> Bool { day.sold_out and day.sold < day.diners }

fn most_popular_first(past: History) -> List<Day> {
  claim is_permutation(result, past.days)
  claim every later in 0..result.size {
    every earlier in 0..later { may_precede(result[earlier], result[later]) }
  }

  days = past.days.sorted_by(day => -popularity(day))
  prove every later in 0..days.size {
    every earlier in 0..later { may_precede(days[earlier], days[later]) }
  } by {
    popularity_is_exact(days[earlier], days[later])
  }

  days
}

fn popularity(day: Day) -> Int {
  fine_share(day) * 2 + (if ran_short(day) { 1 } else { 0 })
}

fn fine_share(day: Day) -> Int { day.sold * parts / day.diners }

// This is above 0 if the first day's share is higher, and 0 if they're exactly equal.
spec fn lead(day: Day, other: Day) -> Int { day.sold * other.diners - other.sold * day.diners }

spec fn may_precede(day: Day, other: Day) -> Bool {
  lead(day, other) > 0 or (lead(day, other) == 0 and (ran_short(day) or not ran_short(other)))
}

proof fn popularity_is_exact(day: Day, other: Day) {
  require popularity(day) >= popularity(other)
  claim may_precede(day, other)

  // Over a common denominator, rounding moves each share by less than the least lead there can be.
  spec both = day.diners * other.diners

  // The same bounds hold for each of the two days.
  prove fine_share(day) * both <= day.sold * other.diners * parts < (fine_share(day) + 1) * both
  prove fine_share(other) * both <= other.sold * day.diners * parts < (fine_share(other) + 1) * both
}
