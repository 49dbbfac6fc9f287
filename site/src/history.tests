import json
import ./helpers { date, history_of }

test "a day's share gives back its sales at the same headcount" (day: Day) {
  expect portions_for(day.share(), day.diners) == day.sold
}

test "a date is only recorded once" {
  var past = history_of([(30, false)])
  expect past.add(Day { date: date(1), diners: 90, sold: 5 }) fails Refusal.date_taken
  expect past.days.map(day => day.sold) == [30]
}

test "a correction can move a day, but not onto another" {
  var past = history_of([(30, false), (40, false)])
  first = past.days[0]
  expect past.correct(first, Day { date: date(2), diners: 90, sold: 5 }) fails Refusal.date_taken
  past.correct(first, Day { date: date(3), diners: 90, sold: 5 })
  expect past.days.map(day => (day.date, day.sold)) == [(date(2), 40), (date(3), 5)]
}

test "a full history takes corrections, but no more days" {
  var past = history_of(List.filled(max_days, (30, false)))
  first = past.days[0]
  expect past.add(Day { date: date(0), diners: 90, sold: 5 }) fails Refusal.full
  past.correct(first, Day { date: date(1), diners: 90, sold: 5 })
  expect past.days.size == max_days
}

test "a saved day can't have sold more portions than there were diners" {
  expect json.try_decode<Day>(`{"date":"2020-01-01","diners":9,"sold":9}`) is not none
  expect json.try_decode<Day>(`{"date":"2020-01-01","diners":9,"sold":10}`) is none
}
