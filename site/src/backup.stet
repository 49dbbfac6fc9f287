// Prices the option of cooking a second batch during service.
//
// The chef can't know the day's demand in time, so a backup is priced as a rule that a chef can
// follow: if this many portions have sold by the count, cook this many more trays.
import ./advice { Advice, Backup, OvenSize, Plan, Rule, is_better }
import ./rush { Lunch, Terms, likely_lunches, sold_from, total_weight }
import ./service { Amount, Recipe, Tally }
import ./spread { Spread, chance, is_chance, is_rounded, rounded }

// Gives each of the plans in `single` its best backup, if any backup improves on it.
pub fn with_backups(single: Advice, spread: Spread, recipe: Recipe, terms: Terms) -> Advice {
  // Both batches are whole trays that fit in the oven.
  claim result.oven == single.oven and every plan in result.plans { plan.fits(single.oven) }

  // Having the option never leaves the chef worse off.
  claim result.plans.size == single.plans.size
  claim every at in 0..single.plans.size { improves(result.plans[at], single.plans[at]) }
  claim result.best.outlook.profit >= single.best.outlook.profit

  // A plan either stays as it was, or has the figures that keeping to its rule would give.
  claim every at, plan in result.plans {
    plan == single.plans[at]
      or (not terms.is_too_late()
        and is_followed(plan, likely_lunches(spread, terms), recipe, terms.fee))
  }

  if terms.is_too_late() { return single }
  lunches = likely_lunches(spread, terms)
  var plans = List<Plan>()
  for plan in single.plans {
    plans.push(improved(plan, lunches, recipe, single.oven, terms.fee))
  }

  Advice(single.oven, plans)
}

spec fn improves(plan: Plan, before: Plan) -> Bool {
  plan.trays == before.trays and plan.outlook.profit >= before.outlook.profit
}

fn improved(plan: Plan, lunches: [Lunch], recipe: Recipe, oven: OvenSize, fee: Amount) -> Plan {
  claim improves(result, plan)
  claim if plan.fits(oven) { result.fits(oven) }
  claim result == plan or is_followed(result, lunches, recipe, fee)

  rule = best_rule(plan.trays * recipe.tray_size, lunches, recipe, oven, fee) else return plan
  backed = follow(rule, plan.trays, lunches, recipe, fee)
  if is_better(backed.outlook, plan.outlook) { backed } else { plan }
}

// Serves every likely lunch, starting with `trays` and keeping to the rule.
fn follow(rule: Rule, trays: Size, lunches: [Lunch], recipe: Recipe, fee: Amount) -> Plan {
  claim result.trays == trays and result.backup?.rule == rule
  claim is_followed(result, lunches, recipe, fee)

  first = trays * recipe.tray_size
  spec more = rule.trays * recipe.tray_size
  var tally = Tally(), needed = 0
  for at, lunch in lunches {
    invariant tally.weight == total_weight(lunches[..at])
    invariant needed == triggered(lunches[..at], first, rule.trigger)
    invariant tally.cooked == first * tally.weight + more * needed
    invariant tally.sold
      == sold_from(lunches[..at], first) + backup_sold(lunches[..at], first, rule.trigger, more)
    invariant tally.sold + tally.missed == total_demand(lunches[..at])
    invariant tally.short == sellouts(lunches[..at], first, rule.trigger, more)

    is_needed = lunch.counted(first) >= rule.trigger
    if is_needed { needed += lunch.weight }
    second = if is_needed { rule.trays * recipe.tray_size } else { 0 }
    tally.add(lunch.serve(first, second), lunch.weight)
  }

  Plan {
    trays,
    backup: Backup { rule, chance: chance(needed, tally.weight) },
    outlook: tally.outlook(recipe, fees: needed * fee.units),
  }
}

// Finds the rule that gains most, if any gains at all. The busiest lunches come first, so lowering
// the trigger only adds lunches, and one pass with running totals tries every rule. Of rules that
// earn the same, to the cent, the one that adds the least waste wins.
fn best_rule(first: Size, lunches: [Lunch], recipe: Recipe, oven: OvenSize, fee: Amount) -> Rule? {
  claim if result is some(rule) { rule.trays <= oven }

  // A tray that no lunch would touch needn't be tried.
  most_unfed = lunches.map(lunch => lunch.unfed(first)).max() else 0
  most_trays = min(oven, most_unfed.ceil_div(recipe.tray_size))
  weight = lunches.sum(lunch => lunch.weight)
  earned = lunches.sum(lunch => min(first, lunch.demand) * lunch.weight) * recipe.price.units
    - first * weight * recipe.cost.units
  var best: Rule? = none, best_score = (rounded(earned, weight), 0), best_gain = 0
  var needed = 0, sold = List.filled(most_trays + 1, 0)
  for at, lunch in lunches {
    needed += lunch.weight
    unfed = lunch.unfed(first)
    for trays in 1..=most_trays {
      sold[trays] += min(unfed, trays * recipe.tray_size) * lunch.weight
    }

    trigger =
      trigger_between(lunch.counted(first), lunches.get(at + 1)?.counted(first)) else continue
    for trays in 1..=most_trays {
      cooked = trays * recipe.tray_size * needed
      gain = sold[trays] * recipe.price.units - cooked * recipe.cost.units - needed * fee.units

      // A rule that's a whole cent behind can't win, and rounding every one would be slow.
      if gain <= best_gain - weight { continue }
      score = (rounded(earned + gain, weight), sold[trays] - cooked)
      if score > best_score {
        (best, best_score, best_gain) = (Rule { trigger, trays }, score, gain)
      }
    }
  }

  best
}

// The trigger that's halfway between two counts. No trigger can tell equal counts apart.
fn trigger_between(busier: Size, next: Size?) -> Int? {
  // The quietest lunch's trigger takes in every lunch, even if that one has sold nothing yet.
  quieter = next else return min(busier, busier / 2 + 1)
  if busier > quieter { (busier + quieter) / 2 + 1 } else { none }
}

// The rest says what keeping to a rule comes to. It starts with `first` portions, and may cook
// `more`. Each lunch is multiplied by its weight.

spec fn is_triggered(lunch: Lunch, first: Int, trigger: Int) -> Bool {
  min(lunch.by_count, first) >= trigger
}

// A backup feeds those who come after it's ready, and after the first batch has gone.
spec fn fed_by_backup(lunch: Lunch, first: Int, trigger: Int, more: Int) -> Int {
  if is_triggered(lunch, first, trigger) {
    min(max(0, lunch.demand - max(first, lunch.by_ready)), more)
  } else {
    0
  }
}

spec fn triggered(lunches: [Lunch], first: Int, trigger: Int) -> Int {
  lunches.sum(lunch => if is_triggered(lunch, first, trigger) { lunch.weight } else { 0 })
}

spec fn backup_sold(lunches: [Lunch], first: Int, trigger: Int, more: Int) -> Int {
  lunches.sum(lunch => fed_by_backup(lunch, first, trigger, more) * lunch.weight)
}

spec fn sellouts(lunches: [Lunch], first: Int, trigger: Int, more: Int) -> Int {
  lunches.sum(lunch => if first + fed_by_backup(lunch, first, trigger, more) < lunch.demand {
    lunch.weight
  } else {
    0
  })
}

spec fn total_demand(lunches: [Lunch]) -> Int { lunches.sum(lunch => lunch.demand * lunch.weight) }

// Whether the plan has a backup, and each of its figures is the average of keeping to its rule.
spec fn is_followed(plan: Plan, lunches: [Lunch], recipe: Recipe, fee: Amount) -> Bool {
  backup = plan.backup else return false
  (first, more) = (plan.trays * recipe.tray_size, backup.rule.trays * recipe.tray_size)
  (day, trigger, weight) = (plan.outlook, backup.rule.trigger, total_weight(lunches))
  needed = triggered(lunches, first, trigger)
  cooked = first * weight + more * needed
  sold = sold_from(lunches, first) + backup_sold(lunches, first, trigger, more)
  earned = sold * recipe.price.units - cooked * recipe.cost.units - needed * fee.units
  is_rounded(day.profit, earned, weight)
    and is_rounded(day.cooked, 10 * cooked, weight)
    and is_rounded(day.sold, 10 * sold, weight)
    and is_rounded(day.missed, 10 * (total_demand(lunches) - sold), weight)
    and is_chance(day.sellout_chance, sellouts(lunches, first, trigger, more), weight)
    and is_chance(backup.chance, needed, weight)
}
