import ./advice { advise }
import ./helpers { history_of, spread_of, steady, stew }
import ./service { Money }
import ./spread { Leeway, forecast, rounded }

type Demand = Int where 0 <= it <= 40
type Small = Int where 1 <= it <= 9

fn backed(
  spread: Spread,
  terms: Terms,
  oven: OvenSize = 5,
  recipe: Recipe = stew.recipe,
) -> Advice {
  advise_backups(advise(spread, recipe, oven), spread, recipe, terms)
}

test "a backup lets the chef start small" {
  best = backed(spread_of([20, 40]), steady).best
  expect best.trays == 2
    and best.backup == Backup { rule: Rule { trigger: 13, trays: 2 }, chance: 50 }

  // A quiet day earns $60, and a busy one $120 less the fee.
  expect best.outlook.profit == 8800 and best.outlook.left == 0
}

test "a backup that's late or dear isn't planned" {
  terms = each(
    Terms { ..steady, cooking: 60 },
    Terms { ..steady, count_after: 500 },
    Terms { ..steady, fee: 100 },
  )
  expect backed(spread_of([20, 40]), terms).plans.all(plan => plan.backup is none)
}

test "a backup that only breaks even isn't planned" {
  expect backed(spread_of([20, 40]), Terms { ..steady, fee: 60 }).plans[2].backup is none
}

test "of backups that earn the same, the least wasteful wins" {
  // One tray has gone by the count on both days, and 20 or 30 diners come once the backup is ready.
  // So its third tray sells on half of the days, at twice its cost.
  plan = backed(spread_of([40, 60]), steady, recipe: Recipe { ..stew.recipe, price: 4 }).plans[1]
  expect plan.backup?.rule.trays == 2 and plan.outlook.profit == 5600 and plan.outlook.left == 0
}

test "a fraction of a cent is no reason for a more wasteful backup" {
  // The third tray costs $10, and sells one portion on a third of the days, for $30.01.
  recipe = Recipe { cost: 1, price: 30.01, tray_size: 10 }
  plan = backed(spread_of([40, 40, 42]), steady, recipe: recipe).plans[1]
  expect plan.backup?.rule.trays == 2 and plan.outlook.profit == 86_630 and plan.outlook.left == 0
}

test "the second batch has to fit in the oven too" {
  best = backed(spread_of([100]), steady, oven: 2).best
  expect best.trays == 2 and best.backup?.rule.trays == 2
}

test "with less room, a backup is the best of those that fit" {
  spread = spread_of([20, 40])
  plan = advise(spread, stew.recipe, 5).plans[2]
  expect [0, 1, 2, 3].map(
    room => with_backup(plan, spread, stew.recipe, steady, room).outlook.profit
  ) == [6000, 7300, 8800, 8800]
  expect backup_ways([plan], spread, stew.recipe, steady, 5) == [
    Way { trays: 2, backup_trays: 1, profit: 7300 },
    Way { trays: 2, backup_trays: 2, profit: 8800 },
  ]
}

test "the largest takings and the largest loss don't overflow" {
  past = history_of(List.filled(1000, (10_000, true)), diners: 10_000)
  spread = forecast(past, 10_000, 50) else panic("it has days")
  (cost, price) = each((0, 1000), (1000, 0), (1000, 1000))
  recipe = Recipe { cost: Money.units(cost * 100), price: Money.units(price * 100), tray_size: 500 }
  terms = Terms { service: 720, count_after: 1, cooking: 1, fee: 1000, pace_leeway: 50 }
  advice = backed(spread, terms, oven: 40, recipe: recipe)
  expect advice.plans[40].outlook.profit == (10_000 * price - 20_000 * cost) * 100
  expect advice.best.outlook.profit == 10_000 * max(0, price - cost) * 100
}

// What the slow model counts. Each rush is multiplied by its weight.
data Totals {
  weight: Int = 0,
  backups: Int = 0,
  sellouts: Int = 0,
  cooked: Int = 0,
  sold: Int = 0,
  left: Int = 0,
  missed: Int = 0,
  cents: Int = 0,
}

fn Totals.profit(self) -> Int { rounded(@cents, @weight) }

// Follows a rule one diner at a time.
fn slow_totals(rushes: [Rush], first: Int, rule: Rule, recipe: Recipe, fee: Amount) -> Totals {
  var totals = Totals {}
  for rush in rushes {
    var stock = first, cooked = first, sold = 0, missed = 0, is_cooking = false
    for diner in 0..=rush.demand {
      if diner == rush.by_count { is_cooking = sold >= rule.trigger }
      if diner == rush.by_ready and is_cooking {
        stock += rule.trays * recipe.tray_size
        cooked += rule.trays * recipe.tray_size
      }

      if diner == rush.demand { break }
      if stock > 0 { (stock, sold) = (stock - 1, sold + 1) } else { missed += 1 }
    }

    paid = cooked * recipe.cost.units + (if is_cooking { fee.units } else { 0 })
    totals.weight += rush.weight
    if is_cooking { totals.backups += rush.weight }
    if missed > 0 { totals.sellouts += rush.weight }
    totals.cooked += cooked * rush.weight
    totals.sold += sold * rush.weight
    totals.left += stock * rush.weight
    totals.missed += missed * rush.weight
    totals.cents += (sold * recipe.price.units - paid) * rush.weight
  }

  totals
}

// For each amount of room, the last way that fits has the figures of the best backup that does.
fn expect_ways_match(spread: Spread, recipe: Recipe, terms: Terms) {
  for plan in advise(spread, recipe, 3).plans {
    ways = backup_ways([plan], spread, recipe, terms, 3)
    for room in 0..=3 {
      best = with_backup(plan, spread, recipe, terms, room)
      if room >= max(1, plan.trays) {
        expect best == backed(spread, terms, oven: room, recipe: recipe).plans[plan.trays]
      }

      backup = best.backup else continue
      (profit, left) = (best.outlook.profit, best.outlook.left)
      expect ways.last_where(way => way.backup_trays <= room)
        == Way { trays: plan.trays, backup_trays: backup.rule.trays, profit, left }
    }

    for way in ways {
      best = with_backup(plan, spread, recipe, terms, way.backup_trays).outlook
      expect (way.profit, -way.left) <= (best.profit, -best.left)
    }
  }
}

// Compares each plan's figures with the slow model's, and its rule with every other rule.
fn expect_best_rules(spread: Spread, recipe: Recipe, terms: Terms) {
  expect_ways_match(spread, recipe, terms)
  rushes = likely_rushes(spread, terms)
  never_cook = Rule { trigger: 99, trays: 0 }
  for plan in backed(spread, terms, oven: 3, recipe: recipe).plans {
    first = plan.trays * recipe.tray_size
    slow = slow_totals(rushes, first, plan.backup?.rule else never_cook, recipe, terms.fee)
    day = plan.outlook
    expect day.profit == slow.profit()
    expect [day.cooked, day.sold, day.missed]
      == [slow.cooked, slow.sold, slow.missed].map(total => rounded(total * 10, slow.weight))

    // What's left is the difference of two rounded figures.
    expect (day.left * slow.weight - slow.left * 10).abs() < slow.weight
    expect day.sellout_chance == chance(slow.sellouts, slow.weight)
    expect (plan.backup?.chance else 0) == chance(slow.backups, slow.weight)

    // The first trigger always cooks the backup, and the last never does.
    for trigger in 0..=first + 1 {
      for trays in 1..=3 {
        other = slow_totals(rushes, first, Rule { trigger, trays }, recipe, terms.fee)
        expect other.profit() <= day.profit
        if other.profit() == day.profit { expect slow.left <= other.left }
      }
    }
  }
}

test "no rule earns more than the one that's found, or the same with less waste" (
  a: Demand,
  b: Demand,
  c: Demand,
  size: Small,
  cost: Small,
  fee: Small,
  count: Small,
  pace_leeway: Leeway,
) {
  recipe = Recipe { cost: Money.units(cost * 50), price: 4, tray_size: size }
  terms = Terms {
    service: 12,
    count_after: count,
    cooking: 2,
    fee: Money.units((fee - 1) * 100),
    pace_leeway,
  }

  expect_best_rules(spread_of([a, b, c]), recipe, terms)
}

// Generated prices seldom tie. These do, exactly when the price is twice the cost, and to the cent
// when a portion is worth only a few.
test "the least wasteful rule is found in small kitchens that are full of ties" {
  (cost, price) = each((200, 400), (100, 300), (0, 1), (1, 3), (2, 5))
  recipe = Recipe { cost: Money.units(cost), price: Money.units(price), tray_size: 2 }
  terms = Terms { service: 12, count_after: 3, cooking: 1, fee: 0, pace_leeway: each(0, 50) }
  for quiet in 0..=8 {
    for busy in quiet..=8 {
      expect_best_rules(spread_of([quiet, busy, 9]), recipe, terms)
    }
  }
}
