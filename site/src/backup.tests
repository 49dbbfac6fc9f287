import ./advice { advise }
import ./helpers { spread_of }
import ./service { Money }
import ./spread { Leeway, rounded }

type Demand = Int where 0 <= it <= 40
type Small = Int where 1 <= it <= 9

const stew = Recipe { cost: 2, price: 5, tray_size: 10 }
const steady = Terms { service: 100, count_after: 40, cooking: 10, fee: 4, pace_leeway: 0 }

fn backed(spread: Spread, terms: Terms, oven: OvenSize = 5, recipe: Recipe = stew) -> Advice {
  with_backups(advise(spread, recipe, oven), spread, recipe, terms)
}

test "a backup lets the chef start small" {
  best = backed(spread_of([20, 40]), steady).best
  expect best.trays == 2
    and best.backup == Backup { rule: Rule { trigger: 13, trays: 2 }, chance: 50 }

  // A quiet day earns $60, and a busy one $120 less the fee.
  expect best.outlook.profit == 8800 and best.outlook.left == 0
}

test "a backup that's late or dear isn't planned" {
  terms = each(
    Terms { ..steady, cooking: 60 },
    Terms { ..steady, count_after: 500 },
    Terms { ..steady, fee: 100 },
  )
  expect backed(spread_of([20, 40]), terms).plans.all(plan => plan.backup is none)
}

test "a backup that only breaks even isn't planned" {
  expect backed(spread_of([20, 40]), Terms { ..steady, fee: 60 }).plans[2].backup is none
}

test "the second batch has to fit in the oven too" {
  best = backed(spread_of([100]), steady, oven: 2).best
  expect best.trays == 2 and best.backup?.rule.trays == 2
}

// Follows a rule one diner at a time, and returns the average profit in cents.
fn slow_profit(lunches: [Lunch], first: Int, rule: Rule, recipe: Recipe, fee: Amount) -> Int {
  var total = 0
  for lunch in lunches {
    var stock = first, profit = -first * recipe.cost.units, is_cooking = false
    for diner in 0..=lunch.demand {
      if diner == lunch.by_count { is_cooking = first - stock >= rule.trigger }
      if diner == lunch.by_ready and is_cooking {
        stock += rule.trays * recipe.tray_size
        profit -= rule.trays * recipe.tray_size * recipe.cost.units + fee.units
      }

      if diner < lunch.demand and stock > 0 {
        stock -= 1
        profit += recipe.price.units
      }
    }

    total += profit * lunch.weight
  }

  rounded(total, lunches.sum(lunch => lunch.weight))
}

test "no rule earns more than the one that's found" (
  a: Demand,
  b: Demand,
  c: Demand,
  size: Small,
  cost: Small,
  fee: Small,
  count: Small,
  pace_leeway: Leeway,
) {
  recipe = Recipe { cost: Money.units(cost * 50), price: 4, tray_size: size }
  terms = Terms {
    service: 12,
    count_after: count,
    cooking: 2,
    fee: Money.units((fee - 1) * 100),
    pace_leeway,
  }

  spread = spread_of([a, b, c])
  lunches = likely_lunches(spread, terms)
  never_cook = Rule { trigger: 99, trays: 0 }
  for plan in backed(spread, terms, oven: 3, recipe: recipe).plans {
    first = plan.trays * size
    rule = plan.backup?.rule else never_cook
    expect plan.outlook.profit == slow_profit(lunches, first, rule, recipe, terms.fee)
    for trigger in 1..=first {
      for trays in 1..=3 {
        expect plan.outlook.profit
          >= slow_profit(lunches, first, Rule { trigger, trays }, recipe, terms.fee)
      }
    }
  }
}
