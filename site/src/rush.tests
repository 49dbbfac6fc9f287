import ./helpers { spread_of }

test "the rush may come early or late" {
  terms = Terms { service: 100, count_after: 50, cooking: 25, pace_leeway: 20 }
  rushes = likely_rushes(spread_of([80]), terms)
  expect rushes.map(rush => rush.by_count) == [48, 44, 40, 36, 32]
  expect rushes.map(rush => rush.by_ready) == [64, 62, 60, 58, 56]
  expect rushes.map(rush => rush.weight / rushes[0].weight) == [1, 2, 3, 2, 1]
}

test "diners who come between the batches are lost" {
  service = Rush { by_count: 40, by_ready: 60, demand: 80, weight: 1 }.serve(50, 30)
  expect [service.sold, service.left, service.missed] == [70, 10, 10]
}

test "timing doesn't change how likely a demand is" (terms: Terms) {
  if terms.is_too_late() { return }
  rushes = likely_rushes(spread_of([0, 1, 99, 99]), terms)
  busy = rushes.filter(rush => rush.demand == 99)
  expect busy.sum(rush => rush.weight) * 2 == rushes.sum(rush => rush.weight)
}

test "a late count varies by a share of the diners who are still to come" {
  terms = Terms { service: 10, count_after: 8, cooking: 1, pace_leeway: 40 }
  rushes = likely_rushes(spread_of([100]), terms)
  expect rushes.map(rush => rush.by_count) == [88, 84, 80, 76, 72]
  expect rushes.map(rush => rush.by_ready) == [94, 92, 90, 88, 86]
}
