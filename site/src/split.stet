// Chooses one way to cook each dish, so that they share the oven as well as they can.
//
// Profit to the cent needn't rise evenly with trays, and a backup's doesn't at all, so handing out
// a tray at a time could miss the best split. This works back from the last dish instead, and keeps
// the best split of the dishes so far for every amount of room.
import ./advice { OvenSize }

part proofs/split

// One way to cook a dish. Its profit is in cents, and the portions left are in tenths.
pub data Way { trays: Size, backup_trays: Size = 0, profit: Int = 0, left: Int = 0 }

// A way for each of the dishes so far.
type Split { ways: List<Way>, profit: Int }
  claim @profit == @ways.sum(way => way.profit)

// `splits[first][later]` is the best split that has room for `first` trays before service, and for
// `later` trays of backups. It's none if no split fits.
type Splits = List<List<Split?>>

// `dishes` has the ways to cook each dish.
pub fn best_split(dishes: [List<Way>], oven: OvenSize) -> List<Way>? {
  claim is_best_split(result, dishes, oven, oven)

  var splits: Splits = List.filled(oven + 1, List.filled(oven + 1, Split { ways: [], profit: 0 }))
  for at, ways in reverse dishes {
    invariant are_best_splits(splits, dishes[at..], oven)

    longer = with_dish(ways, splits, oven)
    proof extensions_are_best(longer, splits, dishes[at..], oven)
    splits = longer
  }

  splits[oven][oven]?.ways
}

fn with_dish(ways: [Way], rest: Splits, oven: OvenSize) -> Splits {
  proved require is_square(rest, oven)
  claim are_best_extensions(result, ways, rest, oven)

  List.filled_by(oven + 1, first => {
    List.filled_by(oven + 1, later => best_within(first, later, ways, rest))
  })
}

// Tries each of a dish's ways, with the best split of the rest in the room that it leaves.
fn best_within(first: Size, later: Size, ways: [Way], rest: Splits) -> Split? {
  proved require is_square(rest, rest.size - 1) and first < rest.size and later < rest.size
  claim is_best_extension(result?.ways, first, later, ways, rest)

  var best: Split? = none
  for at, way in ways {
    invariant is_best_extension(best?.ways, first, later, ways[..at], rest)

    if way.trays > first or way.backup_trays > later { continue }
    others = rest[first - way.trays][later - way.backup_trays] else continue
    profit = way.profit + others.profit
    prove beside(way, first, later, rest) == others.ways
    prove standing([way] + others.ways).0 == profit

    // Most are behind on profit, and ranking every one would be slow.
    if best is some(leader) and profit < leader.profit { continue }
    split = Split { ways: [way] + others.ways, profit }
    if best is some(leader) and rank(split.ways) <= rank(leader.ways) { continue }
    best = split
  }

  best
}

// The split with the higher rank wins.
fn rank(ways: [Way]) -> (Int, Int, Int, Int, List<Size>, Int, List<Size>) {
  claim (result.0, result.1, result.2, result.3, result.4) == standing(ways)

  (
    ways.sum(way => way.profit),
    -ways.sum(way => way.left),
    -ways.count(way => way.backup_trays > 0),
    -ways.sum(way => way.trays),
    ways.map(way => way.trays),
    -ways.sum(way => way.backup_trays),
    ways.map(way => way.backup_trays),
  )
}

// Whether it takes one of each dish's ways, and both the first batches and the backups have room.
pub spec fn is_possible(split: [Way], dishes: [List<Way>], first: Int, later: Int) -> Bool {
  split.size == dishes.size
    and (every at, way in split { dishes[at].has(way) })
    and split.sum(way => way.trays) <= first
    and split.sum(way => way.backup_trays) <= later
}

// More profit comes first, then less waste, fewer backups, fewer trays, and more trays for the
// earliest dish that differs.
pub spec fn standing(split: [Way]) -> (Int, Int, Int, Int, List<Size>) {
  (
    split.sum(way => way.profit),
    -split.sum(way => way.left),
    -split.count(way => way.backup_trays > 0),
    -split.sum(way => way.trays),
    split.map(way => way.trays),
  )
}

// There's a split whenever one is possible, and no other stands higher.
pub spec fn is_best_split(split: List<Way>?, dishes: [List<Way>], first: Int, later: Int) -> Bool {
  best = split else return every other: List<Way> { not is_possible(other, dishes, first, later) }
  is_possible(best, dishes, first, later) and every other: List<Way> {
    if is_possible(other, dishes, first, later) { standing(other) <= standing(best) }
  }
}
