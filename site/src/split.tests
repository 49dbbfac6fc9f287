fn single(trays: Size, profit: Int, left: Int = 0) -> Way { Way { trays, profit, left } }

fn backed(trays: Size, more: Size, profit: Int, left: Int = 0) -> Way {
  Way { trays, backup_trays: more, profit, left }
}

// The trays of each dish's first batch, and of its backup.
fn trays_for(dishes: List<List<Way>>, oven: OvenSize) -> List<(Int, Int)> {
  split = best_split(dishes, oven) else panic("a split fits")
  split.map(way => (Int(way.trays), Int(way.backup_trays)))
}

test "no dishes need no room, and dishes that can't fit have no split" {
  expect trays_for([], 1) == []
  expect best_split([[single(2, 9)], [single(2, 9)]], 3) is none
}

test "the best split isn't always reached by the best next tray" {
  late_bloomer: List<Way> = [single(0, 0), single(1, 1), single(2, 20)]
  expect trays_for([late_bloomer, [single(0, 0), single(1, 9), single(2, 18)]], 2)
    == [(2, 0), (0, 0)]
}

test "each tie is settled before the next is looked at" {
  // The winner is the second of each pair, and the first would win on all that comes later.
  (loser, winner) = each(
    (single(1, 5), backed(2, 1, 6, left: 9)),
    (single(1, 5, left: 1), backed(2, 1, 5)),
    (backed(1, 1, 5), single(2, 5)),
    (backed(2, 1, 5), backed(1, 2, 5)),
    (backed(1, 2, 5), backed(1, 1, 5)),
  )
  expect best_split([[loser, winner]], 3) == some([winner])
  expect best_split([[winner, loser]], 3) == some([winner])
}

test "the earliest dish gets the last tray, and the last room for a backup" {
  ways: List<Way> = [single(0, 0), single(1, 5), single(2, 10)]
  expect trays_for([ways, ways, ways], 3) == [(2, 0), (1, 0), (0, 0)]
  with_backup: List<Way> = [single(1, 5), backed(1, 2, 9)]
  expect trays_for([with_backup, with_backup], 3) == [(1, 2), (1, 0)]
}

test "a backup counts once, however many trays it has" {
  small: List<Way> = [single(1, 0), backed(1, 1, 5)]
  expect trays_for([small, small, [single(1, 0), backed(1, 3, 10)]], 3) == [(1, 0), (1, 0), (1, 3)]
}

// With so few values, splits often tie.
type Few = Int where 0 <= it <= 2
type DrawnWays = List<(Few, Few, Few, Few)> where 1 <= it.size <= 6
type DrawnDishes = List<DrawnWays> where it.size <= 4
type SmallOven = Int where 1 <= it <= 6

// A slow model, from the rule's words. Of two lists of these figures, the earlier in order wins.
fn demerits(split: [Way]) -> List<Int> {
  var figures: List<Int> = [0, 0, 0, 0], backups: List<Int> = [0]
  for way in split {
    figures[0] -= way.profit
    figures[1] += way.left
    if way.backup_trays > 0 { figures[2] += 1 }
    figures[3] += way.trays
    figures.push(-way.trays)
    backups[0] += way.backup_trays
    backups.push(-way.backup_trays)
  }

  figures + backups
}

test "the split is the best of all that fit" (drawn: DrawnDishes, oven: SmallOven) {
  dishes = drawn.map(ways => ways.map(((trays, more, profit, left)) => {
    if more == 0 {
      single(trays, profit - 1, left: left)
    } else {
      backed(trays, more, profit, left: left)
    }
  }))

  var splits: List<List<Way>> = [[]]
  for ways in dishes {
    splits = splits.flat_map(split => ways.map(way => split + [way]))
  }

  splits.retain(split => split.sum(way => way.trays) <= oven)
  splits.retain(split => split.sum(way => way.backup_trays) <= oven)
  expect best_split(dishes, oven).map(split => demerits(split))
    == splits.map(split => demerits(split)).min()
}
