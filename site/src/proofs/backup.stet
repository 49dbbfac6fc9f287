// Why the one pass of best_rules finds the best of all rules.
part of backup

// Whether these are the running totals of cooking a backup at each of the lunches.
spec fn are_totals(needed: Int, sold: [Int], first: Int, lunches: [Lunch], recipe: Recipe) -> Bool {
  needed == total_weight(lunches) and every trays in 1..sold.size {
    sold[trays] == backup_sold(lunches, first, 0, trays * recipe.tray_size)
  }
}

// A rule's merit, worked out from the running totals.
spec fn scored(trays: Int, needed: Int, sold: Int, stakes: Stakes) -> (Int, Int) {
  opaque
  more = trays * stakes.recipe.tray_size
  gain = gain_from(more, needed, sold, stakes.recipe, stakes.fee)
  (nearest(stakes.earned + gain, stakes.weight), sold - more * needed)
}

// Whether the choice is one of this trigger's rules.
spec fn is_among(choice: Choice, trigger: Int, needed: Int, sold: [Int], stakes: Stakes) -> Bool {
  rule = choice.rule else return false
  rule.trigger == trigger
    and 1 <= rule.trays < sold.size
    and choice.score == scored(rule.trays, needed, sold[rule.trays], stakes)
}

// Whether the choice is the best of the one before, and this trigger's rules that fit the room.
spec fn has_tried(
  choice: Choice,
  before: Choice,
  room: Int,
  trigger: Int,
  needed: Int,
  sold: [Int],
  stakes: Stakes,
) -> Bool {
  is_new = choice.score > before.score
    and is_among(choice, trigger, needed, sold, stakes)
    and (choice.rule?.trays else 0) <= room
  (choice == before or is_new) and every trays in 1..min(room + 1, sold.size) {
    scored(trays, needed, sold[trays], stakes) <= choice.score
  }
}

// Whether more room never has a worse choice, and each choice's `too_little` is a cent behind it.
spec fn are_ranked(best: [Choice], least: Size, weight: Int) -> Bool {
  (every room in least + 1..best.size { best[room - 1].score <= best[room].score })
    and every room in least..best.size {
      best[room].score.0 == nearest(best[room].too_little + weight, weight)
    }
}

// Whether the choice's score is its merit, and any rule that it has beats going without.
spec fn is_scored(
  choice: Choice,
  most: Int,
  first: Int,
  lunches: [Lunch],
  recipe: Recipe,
  fee: Amount,
) -> Bool {
  choice.score == merit(choice.rule, first, lunches, recipe, fee)
    and if choice.rule is some(rule) {
      rule.trays <= most and merit(none, first, lunches, recipe, fee) < choice.score
    }
}

// Whether no rule beats this score, of those that only the first `taken` lunches could trigger.
spec fn is_unbeaten(
  score: (Int, Int),
  taken: Size,
  most: Int,
  first: Int,
  lunches: [Lunch],
  recipe: Recipe,
  fee: Amount,
) -> Bool {
  every trigger: Int {
    every trays in 1..most + 1 {
      if taken >= lunches.size or not is_triggered(lunches[taken], first, trigger) {
        score_of(trigger, trays, first, lunches, recipe, fee) <= score
      }
    }
  }
}

proof fn unreached_triggers_tie(
  most: Int,
  first: Size,
  lunches: [Lunch],
  recipe: Recipe,
  fee: Amount,
) {
  require is_busiest_first(lunches)
  claim is_unbeaten(merit(none, first, lunches, recipe, fee), 0, most, first, lunches, recipe, fee)

  prove every trigger: Int {
    every trays in 1..most + 1 {
      if lunches.size == 0 or not is_triggered(lunches[0], first, trigger) {
        score_of(trigger, trays, first, lunches, recipe, fee)
          == merit(none, first, lunches, recipe, fee)
      }
    }
  } by {
    takes_in_the_busiest(lunches, first, trigger, trays * recipe.tray_size, 0)
  }
}

// The running totals give the merit of every trigger between this lunch's count and the next's.
proof fn triggers_in_a_gap_tie(
  at: Size,
  needed: Int,
  sold: [Int],
  first: Size,
  lunches: [Lunch],
  stakes: Stakes,
) {
  require is_busiest_first(lunches) and at < lunches.size
  require are_totals(needed, sold, first, lunches[..at + 1], stakes.recipe)
  require stakes.weight == total_weight(lunches)
  require stakes.earned == earned_alone(first, lunches, stakes.recipe)
  claim every trigger: Int {
    every trays in 1..sold.size {
      if is_in_gap(trigger, at, first, lunches) {
        score_of(trigger, trays, first, lunches, stakes.recipe, stakes.fee)
          == scored(trays, needed, sold[trays], stakes)
      }
    }
  } by {
    if is_in_gap(trigger, at, first, lunches) {
      takes_in_the_busiest(lunches, first, trigger, trays * stakes.recipe.tray_size, at + 1)
    }
  }
}

spec fn is_in_gap(trigger: Int, at: Size, first: Int, lunches: [Lunch]) -> Bool {
  at < lunches.size
    and is_triggered(lunches[at], first, trigger)
    and (at + 1 == lunches.size or not is_triggered(lunches[at + 1], first, trigger))
}

// Every trigger between two neighboring counts takes in just the lunches before the gap.
proof fn takes_in_the_busiest(lunches: [Lunch], first: Size, trigger: Int, more: Int, taken: Size) {
  require is_busiest_first(lunches) and taken <= lunches.size
  require taken == 0 or is_triggered(lunches[taken - 1], first, trigger)
  require taken == lunches.size or not is_triggered(lunches[taken], first, trigger)
  claim triggered(lunches, first, trigger) == total_weight(lunches[..taken])
  claim backup_sold(lunches, first, trigger, more) == backup_sold(lunches[..taken], first, 0, more)

  (busy, quiet) = (lunches[..taken], lunches[taken..])

  // The quiet lunches add nothing, and every busy one cooks the backup.
  prove triggered(quiet, first, trigger) == 0
  prove backup_sold(quiet, first, trigger, more) == 0

  // So at a busy lunch, the trigger might as well be 0.
  prove backup_sold(busy, first, trigger, more) == backup_sold(busy, first, 0, more)
}

proof fn sells_no_more_than_it_cooks(lunches: [Lunch], first: Int, trigger: Int, more: Int) {
  require more >= 0
  claim backup_sold(lunches, first, trigger, more) <= more * triggered(lunches, first, trigger)

  if lunches.size > 0 {
    sells_no_more_than_it_cooks(lunches[..lunches.size - 1], first, trigger, more)
  }
}

proof fn rounding_keeps_order(less: Int, more: Int, parts: Int) {
  require less <= more and parts > 0
  claim nearest(less, parts) <= nearest(more, parts)
  claim if less <= more - parts { nearest(less, parts) < nearest(more, parts) }
}

// Once a backup feeds everyone that it can, more trays only add cost and waste.
proof fn spare_trays_lose(
  rule: Rule,
  enough: Size,
  first: Size,
  lunches: [Lunch],
  recipe: Recipe,
  fee: Amount,
) {
  require enough <= rule.trays and total_weight(lunches) > 0
  require every lunch in lunches { lunch.unfed(first) <= enough * recipe.tray_size }
  claim score_of(rule.trigger, rule.trays, first, lunches, recipe, fee)
    <= score_of(rule.trigger, enough, first, lunches, recipe, fee)

  (large, small) = (rule.trays * recipe.tray_size, enough * recipe.tray_size)
  needed = triggered(lunches, first, rule.trigger)
  sold = backup_sold(lunches, first, rule.trigger, small)
  prove small <= large and needed >= 0

  prove backup_sold(lunches, first, rule.trigger, large) == sold
  earned = earned_alone(first, lunches, recipe)

  // The larger backup sells the same and costs more, and rounding can't turn that around.
  rounding_keeps_order(
    earned + gain_from(large, needed, sold, recipe, fee),
    earned + gain_from(small, needed, sold, recipe, fee),
    total_weight(lunches),
  )
}

proof fn an_empty_backup_loses(
  trigger: Int,
  first: Size,
  lunches: [Lunch],
  recipe: Recipe,
  fee: Amount,
) {
  require total_weight(lunches) > 0
  claim score_of(trigger, 0, first, lunches, recipe, fee)
    <= merit(none, first, lunches, recipe, fee)

  needed = triggered(lunches, first, trigger)
  prove needed >= 0 and backup_sold(lunches, first, trigger, 0) == 0
}

// So a score that no rule of up to `most` trays beats isn't beaten by any that fits the oven.
proof fn untried_sizes_lose(
  best: Rule?,
  most: Size,
  first: Size,
  lunches: [Lunch],
  recipe: Recipe,
  oven: Size,
  fee: Amount,
) {
  require total_weight(lunches) > 0
  require most == oven or every lunch in lunches { lunch.unfed(first) <= most * recipe.tray_size }
  require merit(none, first, lunches, recipe, fee) <= merit(best, first, lunches, recipe, fee)
  require every trigger: Int {
    every trays in 1..most + 1 {
      score_of(trigger, trays, first, lunches, recipe, fee)
        <= merit(best, first, lunches, recipe, fee)
    }
  }

  claim is_best(best, first, lunches, recipe, oven, fee)

  prove every other: Rule {
    if other.trays <= oven {
      merit(other, first, lunches, recipe, fee) <= merit(best, first, lunches, recipe, fee)
    }
  } by {
    an_empty_backup_loses(other.trigger, first, lunches, recipe, fee)
    if other.trays > most { spare_trays_lose(other, most, first, lunches, recipe, fee) }
  }
}

// Whether the plan has no backup, and the profit that the lunches would give it.
spec fn goes_without(plan: Plan, lunches: [Lunch], recipe: Recipe) -> Bool {
  earned = earned_alone(plan.trays * recipe.tray_size, lunches, recipe)
  plan.backup is none and plan.outlook.profit == nearest(earned, total_weight(lunches))
}

proof fn profit_is_merit(plan: Plan, rule: Rule, lunches: [Lunch], recipe: Recipe, fee: Amount) {
  spec first = plan.trays * recipe.tray_size

  require is_followed(plan, lunches, recipe, fee) and plan.backup?.rule == rule

  claim merit(rule, first, lunches, recipe, fee).0 == plan.outlook.profit
  claim merit(rule, first, lunches, recipe, fee).1 <= 0

  more = rule.trays * recipe.tray_size
  (needed, sold) =
    (triggered(lunches, first, rule.trigger), backup_sold(lunches, first, rule.trigger, more))
  earned = earned_alone(first, lunches, recipe) + gain_from(more, needed, sold, recipe, fee)
  only_one_is_nearest(plan.outlook.profit, earned, total_weight(lunches))
  sells_no_more_than_it_cooks(lunches, first, rule.trigger, more)
}

proof fn only_one_is_nearest(figure: Int, amount: Int, parts: Int) {
  require is_rounded(figure, amount, parts)
  claim figure == nearest(amount, parts)
}

// A backup is weighed against the lunches, and they give a single batch the profit that it had.
proof fn lunches_price_it_alike(plan: Plan, spread: Spread, lunches: [Lunch], recipe: Recipe) {
  spec first = plan.trays * recipe.tray_size

  require total_weight(lunches) == pace_weight * spread.weight
  require sold_from(lunches, first) == pace_weight * total_sold(spread.outcomes, first)

  claim if is_priced(plan, spread, recipe) { goes_without(plan, lunches, recipe) }
}
