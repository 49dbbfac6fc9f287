// What a dish sold on past days.
import json { Json }
import time { Date }

// The limits on what a chef enters are far above a cafeteria's needs. They keep every sum inside
// an Int, and the page quick.
pub const max_diners = 10_000
pub const max_days = 1_000

// Shares are counted in millionths, so that all of the arithmetic is in whole numbers.
pub const everyone = 1_000_000

pub type Diners = Int where 1 <= it <= max_diners
pub type Sold = Int where 0 <= it <= max_diners
pub type Share = Int where 0 <= it <= everyone

// How many diners may come today, which can be more than were expected.
pub type Turnout = Int where 1 <= it <= 2 * max_diners

pub data Day { date: Date, diners: Diners, sold: Sold, sold_out: Bool = false } where sold <= diners
pub Day is Json

// The share of diners who got the dish. If it sold out, more than this wanted it.
pub fn Day.share(self) -> Share {
  // At the day's own headcount, the share comes to just what was sold.
  claim portions_for(result, @diners) == @sold

  @sold * everyone / @diners
}

// How many of these diners a share comes to, to the nearest person.
pub fn portions_for(share: Share, diners: Turnout) -> Int {
  claim -everyone < 2 * (result * everyone - share * diners) <= everyone

  (share * diners + everyone / 2) / everyone
}

pub type DayFault = incomplete | future_date | sold_over_diners

// The day that's in a form, where any field may be blank.
pub fn entered_day(date: Date?, diners: Diners?, sold: Sold?, sold_out: Bool, today: Date) -> Day {
  (some(day), some(came), some(portions)) = (date, diners, sold) else fail DayFault.incomplete
  if day > today { fail DayFault.future_date }
  if portions > came { fail DayFault.sold_over_diners }
  Day { date: day, diners: came, sold: portions, sold_out }
}

pub type Refusal = date_taken | full | changed

pub type History { pub readonly days: List<Day> }
  claim @days.size <= max_days
  // No day is counted twice.
  // allow(slow-guard): A history has at most max_days days.
  claim every later in 0..@days.size {
    every earlier in 0..later { @days[earlier].date != @days[later].date }
  }

pub History is Json

pub fn History.new() -> History { History { days: [] } }

pub fn History.has(self, date: Date) -> Bool { @days.any(day => day.date == date) }

// The latest date that has no day yet, on or before this one.
pub fn History.latest_gap(self, date: Date) -> Date? {
  var gap = date
  while @has(gap) { gap = try gap.plus_days(-1) }
  gap
}

pub fn History.add(edit self, day: Day) {
  claim succeeds == (not old @has(day.date) and old @days.size < max_days)
  claim if fails { identical(self, old self) } else { @days == old @days + [day] }

  if @has(day.date) { fail Refusal.date_taken }
  if @days.size >= max_days { fail Refusal.full }
  @days.push(day)
}

pub fn History.remove(edit self, date: Date) {
  claim @days == (old @days).filter(day => day.date != date)

  @days.retain(day => day.date != date)
}

// Puts `day` in place of the `original` that the chef saw. The two dates may differ.
pub fn History.correct(edit self, original: Day, day: Day) {
  spec others = (old @days).filter(other => other.date != original.date)
  claim succeeds == (old @days.has(original) and others.all(other => other.date != day.date))
  claim if fails { identical(self, old self) } else { @days == others + [day] }

  // Another tab may have changed it while the form was open.
  if not @days.has(original) { fail Refusal.changed }
  var corrected = copy self
  corrected.remove(original.date)
  corrected.add(day)
  self = corrected
}

// Adds the days whose dates are new, and returns how many there were.
pub fn History.merge(edit self, days: [Day]) -> Int {
  claim if fails { identical(self, old self) }
  claim every day in old @days { @days.has(day) }
  claim if old @days.size + days.count(day => not old @has(day.date)) <= max_days { succeeds }
  claim if succeeds { result == @days.size - old @days.size }
  claim if succeeds {
    every day in days { @has(day.date) }
  }

  claim every day in @days { old @days.has(day) or days.has(day) }

  var merged = copy self
  for at, day in days {
    invariant merged.days.size <= @days.size + days[..at].count(done => not @has(done.date))

    if not merged.has(day.date) { merged.add(day) }
  }

  added = merged.days.size - @days.size
  self = merged
  added
}
