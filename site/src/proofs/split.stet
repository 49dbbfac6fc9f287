// Why the best split of all the dishes is one way for the first, and a best split of the rest.
part of split

spec fn is_square(splits: Splits, oven: Int) -> Bool {
  splits.size == oven + 1 and every row in splits { row.size == oven + 1 }
}

spec fn are_best_splits(splits: Splits, dishes: [List<Way>], oven: Int) -> Bool {
  is_square(splits, oven) and every first in 0..=oven {
    every later in 0..=oven {
      is_best_split(splits[first][later]?.ways, dishes, first, later)
    }
  }
}

// The split that's kept for the rest of the dishes, in the room that this way leaves.
spec fn beside(way: Way, first: Int, later: Int, rest: Splits) -> List<Way>? {
  row = try rest.get(first - way.trays)
  (try row.get(later - way.backup_trays))?.ways
}

// Whether it's the best of the splits that are one of these ways, and what's kept beside that.
spec fn is_best_extension(
  split: List<Way>?,
  first: Int,
  later: Int,
  ways: [Way],
  rest: Splits,
) -> Bool {
  best = split else return every way in ways { beside(way, first, later, rest) is none }
  best.size > 0
    and ways.has(best[0])
    and beside(best[0], first, later, rest) == best[1..]
    and every way in ways {
      if beside(way, first, later, rest) is some(others) {
        standing([way] + others) <= standing(best)
      }
    }
}

spec fn are_best_extensions(splits: Splits, ways: [Way], rest: Splits, oven: Int) -> Bool {
  is_square(splits, oven) and every first in 0..=oven {
    every later in 0..=oven {
      is_best_extension(splits[first][later]?.ways, first, later, ways, rest)
    }
  }
}

proof fn extensions_are_best(splits: Splits, rest: Splits, dishes: [List<Way>], oven: OvenSize) {
  require dishes.size > 0 and are_best_splits(rest, dishes[1..], oven)
  require are_best_extensions(splits, dishes[0], rest, oven)
  claim are_best_splits(splits, dishes, oven)

  prove every first in 0..=oven {
    every later in 0..=oven {
      is_best_split(splits[first][later]?.ways, dishes, first, later)
    }
  } by {
    extension_is_best(splits[first][later]?.ways, first, later, rest, dishes, oven)
  }
}

proof fn extension_is_best(
  split: List<Way>?,
  first: Size,
  later: Size,
  rest: Splits,
  dishes: [List<Way>],
  oven: OvenSize,
) {
  require first <= oven and later <= oven
  require dishes.size > 0 and are_best_splits(rest, dishes[1..], oven)
  require is_best_extension(split, first, later, dishes[0], rest)
  claim is_best_split(split, dishes, first, later)

  if split is some(best) {
    prove is_best_split(best[1..], dishes[1..], first - best[0].trays, later - best[0].backup_trays)
  }

  prove every other: List<Way> {
    if is_possible(other, dishes, first, later) {
      split is some(best) and standing(other) <= standing(best)
    }
  } by {
    if is_possible(other, dishes, first, later) {
      possible_by_parts(other, dishes, first, later)
      way = other[0]
      prove is_best_split(
        beside(way, first, later, rest),
        dishes[1..],
        first - way.trays,
        later - way.backup_trays,
      )
      if beside(way, first, later, rest) is some(others) { a_better_rest_is_better(other, others) }
    }
  }
}

proof fn possible_by_parts(split: [Way], dishes: [List<Way>], first: Int, later: Int) {
  require split.size > 0 and dishes.size > 0
  claim is_possible(split, dishes, first, later)
    == (dishes[0].has(split[0])
      and is_possible(
        split[1..],
        dishes[1..],
        first - split[0].trays,
        later - split[0].backup_trays,
      ))
  claim if is_possible(split, dishes, first, later) {
    split[0].trays <= first and split[0].backup_trays <= later
  }
}

proof fn a_better_rest_is_better(split: [Way], rest: [Way]) {
  require split.size > 0 and standing(split[1..]) <= standing(rest)
  claim standing(split) <= standing([split[0]] + rest)
}
