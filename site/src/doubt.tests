import ./helpers { history_from, history_of }

expect doubt_about(History()) is none

test "with fewer than five days, more than half of them all have to sell out" {
  expect doubt_about(history_of([(30, true), (30, true), (31, false)])) == :most_sold_out(2, 3)
  expect doubt_about(history_of([(30, true), (30, true), (31, false), (5, false)])) is none
}

test "a day that fed every diner still takes its place among the five" {
  expect doubt_about(history_of([(100, true), (30, true)])) is none
  expect doubt_about(history_of([(100, true), (30, true), (20, true)])) == :most_sold_out(2, 3)
}

test "shares that differ by less than a millionth aren't equal" {
  expect doubt_about(history_from([(9997, 9998, true), (9998, 9999, false)])) is none
  expect doubt_about(history_from([(9997, 9998, false), (9998, 9999, true)])) == :top_day_sold_out
}
