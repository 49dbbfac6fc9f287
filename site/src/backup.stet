// Prices the option of cooking a second batch during service.
//
// The chef can't know the day's demand in time, so a backup is priced as a rule that a chef can
// follow: if this many portions have sold by the count, cook this many more trays.
import ./advice { Advice, Backup, OvenSize, Plan, Rule, is_better, is_priced, total_sold }
import ./rush { Rush, Terms, is_busiest_first, likely_rushes, pace_weight, sold_from, total_weight }
import ./service { Amount, Recipe, Tally }
import ./split { Way }
import ./spread { Spread, chance, is_chance, is_rounded, nearest, rounded }

part proofs/backup

// Gives each of the plans in `single` its best backup, if any backup improves on it.
pub fn advise_backups(single: Advice, spread: Spread, recipe: Recipe, terms: Terms) -> Advice {
  // Both batches are whole trays that fit in the oven.
  claim result.oven == single.oven and every plan in result.plans { plan.fits(single.oven) }

  // Having the option never leaves the chef worse off.
  claim result.plans.size == single.plans.size
  claim every at in 0..single.plans.size { improves(result.plans[at], single.plans[at]) }
  claim result.best.outlook.profit >= single.best.outlook.profit

  // The chef is never sent to cook during service for nothing.
  claim if result.best.backup is not none and single.best.backup is none {
    gains(result.best, single.best)
  }

  spec is_in_time = terms.count_after + terms.cooking < terms.service

  // A plan either stays as it was, or has the figures that keeping to its rule would give.
  claim every at, plan in result.plans {
    plan == single.plans[at]
      or (is_in_time and is_followed(plan, likely_rushes(spread, terms), recipe, terms.fee))
  }

  // No other rule would earn more, or earn the same with less waste. That's if `single` is for
  // this spread and recipe, as `advise` makes it.
  spec is_matched = every plan in single.plans { is_priced(plan, spread, recipe) }
  claim if is_matched and is_in_time {
    every plan in result.plans {
      has_best_rule(plan, likely_rushes(spread, terms), recipe, single.oven, terms.fee)
    }
  }

  if terms.is_too_late() { return single }
  rushes = likely_rushes(spread, terms)

  // A backup is weighed against the rushes, and they give a single batch the profit that it had.
  prove every plan in single.plans {
    if is_priced(plan, spread, recipe) { goes_without(plan, rushes, recipe) }
  }

  var plans = List<Plan>()
  for plan in single.plans {
    plans.push(improved(plan, rushes, recipe, single.oven, terms.fee))
  }

  Advice(single.oven, plans)
}

spec fn improves(plan: Plan, before: Plan) -> Bool {
  plan == before or (plan.trays == before.trays and gains(plan, before))
}

// Whether the plan earns more, or the same with less waste.
spec fn gains(plan: Plan, before: Plan) -> Bool {
  plan.outlook.profit > before.outlook.profit
    or (plan.outlook.profit == before.outlook.profit and plan.outlook.left < before.outlook.left)
}

// Gives one plan its best backup of at most `room` trays, if any backup improves on it.
pub fn with_backup(plan: Plan, spread: Spread, recipe: Recipe, terms: Terms, room: Size) -> Plan {
  spec is_in_time = terms.count_after + terms.cooking < terms.service
  claim improves(result, plan)
  claim result == plan or (result.backup is some(backup) and backup.rule.trays <= room)
  claim result == plan
    or (is_in_time and is_followed(result, likely_rushes(spread, terms), recipe, terms.fee))
  claim if is_priced(plan, spread, recipe) and is_in_time {
    has_best_rule(result, likely_rushes(spread, terms), recipe, room, terms.fee)
  }

  // So it earns all that `backup_ways` said it would.
  claim every way: Way {
    if is_priced(plan, spread, recipe)
        and way.trays == plan.trays
        and way.backup_trays == room
        and can_be_earned(way, spread, recipe, terms) {
      way.profit <= result.outlook.profit
    }
  }

  if terms.is_too_late() { return plan }
  rushes = likely_rushes(spread, terms)
  backed = improved(plan, rushes, recipe, room, terms.fee)
  proof rushes_price_it_alike(plan, spread, rushes, recipe)
  backed
}

// The backups that each of these first batches could have. A larger one is only listed if it beats
// all the smaller ones. Their figures are those that `with_backup` would give, but come from the
// search's totals, since serving every rush for each would be slow.
pub fn backup_ways(
  plans: [Plan],
  spread: Spread,
  recipe: Recipe,
  terms: Terms,
  oven: OvenSize,
) -> List<Way> {
  claim are_backups_for(result, plans, spread, recipe, terms)

  var ways = List<Way>()
  if terms.is_too_late() { return ways }
  rushes = likely_rushes(spread, terms)
  weight = rushes.sum(rush => rush.weight)
  for plan in plans {
    invariant are_backups_for(ways, plans, spread, recipe, terms)

    first = plan.trays * recipe.tray_size
    sold_alone = rushes.sum(rush => min(first, rush.demand) * rush.weight)
    for room, choice in best_rules(first, rushes, recipe, 0, oven, terms.fee) {
      rule = choice.rule else continue
      if rule.trays != room { continue }
      (profit, unwasted) = choice.score
      cooked = rounded(10 * (first * weight + choice.cooked), weight)
      sold = rounded(10 * (sold_alone + choice.cooked + unwasted), weight)
      way = Way { trays: plan.trays, backup_trays: room, profit, left: cooked - sold }
      proof an_empty_backup_loses(rule.trigger, first, rushes, recipe, terms.fee)
      prove merit(rule, first, rushes, recipe, terms.fee).0 == profit
      ways.push(way)
    }
  }

  ways
}

fn improved(plan: Plan, rushes: [Rush], recipe: Recipe, room: Size, fee: Amount) -> Plan {
  proved require is_busiest_first(rushes)
  claim improves(result, plan)
  claim result == plan or (result.backup is some(backup) and backup.rule.trays <= room)
  claim result == plan or is_followed(result, rushes, recipe, fee)
  claim if goes_without(plan, rushes, recipe) { has_best_rule(result, rushes, recipe, room, fee) }

  first = plan.trays * recipe.tray_size
  rule = best_rules(first, rushes, recipe, room, room, fee)[0].rule else return plan
  backed = follow(rule, plan.trays, rushes, recipe, fee)
  proof profit_is_merit(backed, rule, rushes, recipe, fee)
  if is_better(backed, plan) { backed } else { plan }
}

// Serves every likely rush, starting with `trays` and keeping to the rule.
fn follow(rule: Rule, trays: Size, rushes: [Rush], recipe: Recipe, fee: Amount) -> Plan {
  claim result.trays == trays and result.backup?.rule == rule
  claim is_followed(result, rushes, recipe, fee)

  first = trays * recipe.tray_size
  spec more = rule.trays * recipe.tray_size
  var tally = Tally(), needed = 0
  for at, rush in rushes {
    invariant tally.weight == total_weight(rushes[..at])
    invariant needed == triggered(rushes[..at], first, rule.trigger)
    invariant tally.cooked == first * tally.weight + more * needed
    invariant tally.sold
      == sold_from(rushes[..at], first) + backup_sold(rushes[..at], first, rule.trigger, more)
    invariant tally.sold + tally.missed == total_demand(rushes[..at])
    invariant tally.short == sellouts(rushes[..at], first, rule.trigger, more)

    is_needed = rush.counted(first) >= rule.trigger
    if is_needed { needed += rush.weight }
    second = if is_needed { rule.trays * recipe.tray_size } else { 0 }
    tally.add(rush.serve(first, second), rush.weight)
  }

  Plan {
    trays,
    backup: Backup { rule, chance: chance(needed, tally.weight) },
    outlook: tally.outlook(recipe, fees: needed * fee.units),
  }
}

// For each amount of room from `least_room` up, finds the rule that gains most, if any gains at
// all. The list ends at the oven's size, or once more room would be no use. The busiest rushes
// come first, so lowering the trigger only adds rushes, and one pass with running totals tries
// every rule. Of rules that earn the same, to the cent, the one that adds the least waste wins.
fn best_rules(
  first: Size,
  rushes: [Rush],
  recipe: Recipe,
  least_room: Size,
  oven: Size,
  fee: Amount,
) -> List<Choice> {
  proved require is_busiest_first(rushes) and least_room <= oven
  claim 1 <= result.size <= oven - least_room + 1
  claim every extra, choice in result {
    is_scored(choice, least_room + extra, first, rushes, recipe, fee)
      and is_best(choice.rule, first, rushes, recipe, least_room + extra, fee)
  }

  claim is_best(result[result.size - 1].rule, first, rushes, recipe, oven, fee)

  // A tray that no rush would touch needn't be tried.
  most_unfed = rushes.map(rush => rush.unfed(first)).max() else 0
  most_trays = min(oven, most_unfed.ceil_div(recipe.tray_size))
  least = min(least_room, most_trays)
  weight = rushes.sum(rush => rush.weight)
  earned = rushes.sum(rush => min(first, rush.demand) * rush.weight) * recipe.price.units
    - first * weight * recipe.cost.units
  stakes = Stakes { recipe, fee, weight, earned }
  prove weight == total_weight(rushes) and earned == earned_alone(first, rushes, recipe)
  without = Choice {
    rule: none,
    score: (rounded(earned, weight), 0),
    cooked: 0,
    too_little: earned - weight,
  }

  var best = List.filled(most_trays + 1, without)
  var needed = 0, sold = List.filled(most_trays + 1, 0)
  proof unreached_triggers_tie(most_trays, first, rushes, recipe, fee)
  for at, rush in rushes {
    invariant sold.size == most_trays + 1 and are_totals(needed, sold, first, rushes[..at], recipe)
    invariant best.size == most_trays + 1 and are_ranked(best, least, weight)
    invariant every room in least..best.size {
      is_scored(best[room], room, first, rushes, recipe, fee)
        and is_unbeaten(best[room].score, at, room, first, rushes, recipe, fee)
    }

    needed += rush.weight
    add_sales(edit sold, rush.unfed(first), rush.weight, recipe.tray_size)
    prove are_totals(needed, sold, first, rushes[..at + 1], recipe)
    trigger = trigger_between(rush.counted(first), rushes.get(at + 1)?.counted(first)) else continue
    proof triggers_in_a_gap_tie(at, needed, sold, first, rushes, stakes)
    try_sizes(edit best, least, trigger, needed, sold, stakes)
  }

  prove every room in least..best.size {
    is_best(best[room].rule, first, rushes, recipe, room, fee)
  } by {
    untried_sizes_lose(best[room].rule, room, first, rushes, recipe, room, fee)
  }

  proof untried_sizes_lose(best[most_trays].rule, most_trays, first, rushes, recipe, oven, fee)
  best[least..]
}

// `earned` is what the first batch earns alone, in cents, multiplied by the rushes' `weight`.
data Stakes { recipe: Recipe, fee: Amount, weight: Int, earned: Int } where weight > 0

// The best rule so far, and its merit. `cooked` is its backup's portions, and a rule that earns no
// more than `too_little` is a cent behind it. In both, each rush is multiplied by its weight.
data Choice { rule: Rule?, score: (Int, Int), cooked: Int, too_little: Int }

// Adds a rush to what a backup of each number of trays would sell.
fn add_sales(edit sold: List<Int>, unfed: Int, weight: Size, tray_size: Int) {
  claim sold.size == old sold.size
  claim every trays in 1..sold.size {
    sold[trays] == old sold[trays] + min(unfed, trays * tray_size) * weight
  }

  for trays in 1..sold.size { sold[trays] += min(unfed, trays * tray_size) * weight }
}

// Tries a trigger with each number of trays. `needed` is the weight of the rushes that reach it,
// and `best` has a choice for each amount of room, of which those from `least` up are wanted.
fn try_sizes(
  edit best: List<Choice>,
  least: Size,
  trigger: Int,
  needed: Int,
  sold: [Int],
  stakes: Stakes,
) {
  proved require least < best.size and best.size == sold.size
  proved require are_ranked(best, least, stakes.weight)
  claim best.size == old best.size and are_ranked(best, least, stakes.weight)
  claim every room in least..best.size {
    has_tried(best[room], (old best)[room], room, trigger, needed, sold, stakes)
  }

  // These sums can be too large for JavaScript's fast numbers, so the loop does as few as it can.
  Stakes { recipe, fee, weight, earned } = stakes
  tray_cost = recipe.tray_size * needed * recipe.cost.units
  var net_cost = needed * fee.units - earned
  for trays in 1..sold.size {
    invariant net_cost == needed * fee.units - earned + (trays - 1) * tray_cost
    invariant best.size == sold.size and are_ranked(best[..max(trays, least + 1)], least, weight)
    invariant every room in max(trays, least + 1)..best.size { best[room] == (old best)[room] }
    invariant every room in least..max(trays, least + 1) {
      has_tried(best[room], (old best)[room], min(room, trays - 1), trigger, needed, sold, stakes)
    }

    // What's best in less room fits here too.
    room = max(trays, least)
    if room > least and best[room - 1].score > best[room].score { best[room] = best[room - 1] }
    net_cost += tray_cost
    profit = sold[trays] * recipe.price.units - net_cost

    // A rule that's a whole cent behind can't win, and rounding every one would be slow.
    if profit <= best[room].too_little { continue }
    cooked = trays * recipe.tray_size * needed
    score = (rounded(profit, weight), sold[trays] - cooked)
    if score > best[room].score {
      best[room] = Choice {
        rule: Rule { trigger, trays },
        score,
        cooked,
        too_little: profit - weight,
      }
    }
  }
}

// The trigger that's halfway between two counts. No trigger can tell equal counts apart.
fn trigger_between(busier: Size, next: Size?) -> Int? {
  // The quietest rush's trigger takes in every rush, even if that one has sold nothing yet.
  quieter = next else return min(busier, busier / 2 + 1)
  if busier > quieter { (busier + quieter) / 2 + 1 } else { none }
}

// The rest says what keeping to a rule comes to. It starts with `first` portions, and may cook
// `more`. Each rush is multiplied by its weight.

spec fn is_triggered(rush: Rush, first: Int, trigger: Int) -> Bool {
  min(rush.by_count, first) >= trigger
}

// A backup feeds those who come after it's ready, and after the first batch has gone.
spec fn fed_by_backup(rush: Rush, first: Int, trigger: Int, more: Int) -> Int {
  if is_triggered(rush, first, trigger) {
    min(max(0, rush.demand - max(first, rush.by_ready)), more)
  } else {
    0
  }
}

spec fn triggered(rushes: [Rush], first: Int, trigger: Int) -> Int {
  rushes.sum(rush => if is_triggered(rush, first, trigger) { rush.weight } else { 0 })
}

spec fn backup_sold(rushes: [Rush], first: Int, trigger: Int, more: Int) -> Int {
  rushes.sum(rush => fed_by_backup(rush, first, trigger, more) * rush.weight)
}

spec fn sellouts(rushes: [Rush], first: Int, trigger: Int, more: Int) -> Int {
  rushes.sum(rush => if first + fed_by_backup(rush, first, trigger, more) < rush.demand {
    rush.weight
  } else {
    0
  })
}

spec fn total_demand(rushes: [Rush]) -> Int { rushes.sum(rush => rush.demand * rush.weight) }

// Whether the plan has a backup, and each of its figures is the average of keeping to its rule.
spec fn is_followed(plan: Plan, rushes: [Rush], recipe: Recipe, fee: Amount) -> Bool {
  backup = plan.backup else return false
  (first, more) = (plan.trays * recipe.tray_size, backup.rule.trays * recipe.tray_size)
  (day, trigger, weight) = (plan.outlook, backup.rule.trigger, total_weight(rushes))
  needed = triggered(rushes, first, trigger)
  cooked = first * weight + more * needed
  sold = sold_from(rushes, first) + backup_sold(rushes, first, trigger, more)
  earned = sold * recipe.price.units - cooked * recipe.cost.units - needed * fee.units
  is_rounded(day.profit, earned, weight)
    and is_rounded(day.cooked, 10 * cooked, weight)
    and is_rounded(day.sold, 10 * sold, weight)
    and is_rounded(day.missed, 10 * (total_demand(rushes) - sold), weight)
    and is_chance(day.sellout_chance, sellouts(rushes, first, trigger, more), weight)
    and is_chance(backup.chance, needed, weight)
}

pub spec fn are_backups_for(
  ways: [Way],
  plans: [Plan],
  spread: Spread,
  recipe: Recipe,
  terms: Terms,
) -> Bool {
  every way in ways {
    way.backup_trays > 0
      and (any plan in plans { plan.trays == way.trays })
      and can_be_earned(way, spread, recipe, terms)
  }
}

// Whether some rule, with the way's first batch and the size of its backup, has the way's profit.
pub spec fn can_be_earned(way: Way, spread: Spread, recipe: Recipe, terms: Terms) -> Bool {
  first = way.trays * recipe.tray_size
  terms.count_after + terms.cooking < terms.service and any rule: Rule {
    rule.trays == way.backup_trays
      and merit(rule, first, likely_rushes(spread, terms), recipe, terms.fee).0 == way.profit
  }
}

spec fn has_best_rule(plan: Plan, rushes: [Rush], recipe: Recipe, oven: Int, fee: Amount) -> Bool {
  opaque
  (rule, first) = (plan.backup?.rule, plan.trays * recipe.tray_size)
  is_best(rule, first, rushes, recipe, oven, fee)
    and plan.outlook.profit == merit(rule, first, rushes, recipe, fee).0
}

// Whether no rule that fits the oven has more merit, and nor has going without.
spec fn is_best(
  rule: Rule?,
  first: Int,
  rushes: [Rush],
  recipe: Recipe,
  oven: Int,
  fee: Amount,
) -> Bool {
  own = merit(rule, first, rushes, recipe, fee)
  merit(none, first, rushes, recipe, fee) <= own and every other: Rule {
    if other.trays <= oven { merit(other, first, rushes, recipe, fee) <= own }
  }
}

// The average profit, to the cent, and then how little the backup adds to the waste.
spec fn merit(rule: Rule?, first: Int, rushes: [Rush], recipe: Recipe, fee: Amount) -> (Int, Int) {
  kept = rule else return (nearest(earned_alone(first, rushes, recipe), total_weight(rushes)), 0)
  score_of(kept.trigger, kept.trays, first, rushes, recipe, fee)
}

spec fn score_of(
  trigger: Int,
  trays: Int,
  first: Int,
  rushes: [Rush],
  recipe: Recipe,
  fee: Amount,
) -> (Int, Int) {
  opaque
  more = trays * recipe.tray_size
  (needed, sold) = (triggered(rushes, first, trigger), backup_sold(rushes, first, trigger, more))
  earned = earned_alone(first, rushes, recipe) + gain_from(more, needed, sold, recipe, fee)
  (nearest(earned, total_weight(rushes)), sold - more * needed)
}

spec fn earned_alone(first: Int, rushes: [Rush], recipe: Recipe) -> Int {
  sold_from(rushes, first) * recipe.price.units - first * total_weight(rushes) * recipe.cost.units
}

spec fn gain_from(more: Int, needed: Int, sold: Int, recipe: Recipe, fee: Amount) -> Int {
  sold * recipe.price.units - more * needed * recipe.cost.units - needed * fee.units
}
