// Why the one pass of best_rules finds the best of all rules.
part of backup

// Whether these are the running totals of cooking a backup at each of the rushes.
spec fn are_totals(needed: Int, sold: [Int], first: Int, rushes: [Rush], recipe: Recipe) -> Bool {
  needed == total_weight(rushes) and every trays in 1..sold.size {
    sold[trays] == backup_sold(rushes, first, 0, trays * recipe.tray_size)
  }
}

// A rule's merit, worked out from the running totals.
spec fn scored(trays: Int, needed: Int, sold: Int, stakes: Stakes) -> (Int, Int) {
  opaque
  more = trays * stakes.recipe.tray_size
  gain = gain_from(more, needed, sold, stakes.recipe, stakes.fee)
  (nearest(stakes.earned + gain, stakes.weight), sold - more * needed)
}

// Whether the choice is one of this trigger's rules.
spec fn is_among(choice: Choice, trigger: Int, needed: Int, sold: [Int], stakes: Stakes) -> Bool {
  rule = choice.rule else return false
  rule.trigger == trigger
    and 1 <= rule.trays < sold.size
    and choice.score == scored(rule.trays, needed, sold[rule.trays], stakes)
}

// Whether the choice is the best of the one before, and this trigger's rules that fit the room.
spec fn has_tried(
  choice: Choice,
  before: Choice,
  room: Int,
  trigger: Int,
  needed: Int,
  sold: [Int],
  stakes: Stakes,
) -> Bool {
  is_new = choice.score > before.score
    and is_among(choice, trigger, needed, sold, stakes)
    and (choice.rule?.trays else 0) <= room
  (choice == before or is_new) and every trays in 1..min(room + 1, sold.size) {
    scored(trays, needed, sold[trays], stakes) <= choice.score
  }
}

// Whether more room never has a worse choice, and each choice's `too_little` is a cent behind it.
spec fn are_ranked(best: [Choice], least: Size, weight: Int) -> Bool {
  (every room in least + 1..best.size { best[room - 1].score <= best[room].score })
    and every room in least..best.size {
      best[room].score.0 == nearest(best[room].too_little + weight, weight)
    }
}

// Whether the choice's score is its merit, and any rule that it has beats going without.
spec fn is_scored(
  choice: Choice,
  most: Int,
  first: Int,
  rushes: [Rush],
  recipe: Recipe,
  fee: Amount,
) -> Bool {
  choice.score == merit(choice.rule, first, rushes, recipe, fee)
    and if choice.rule is some(rule) {
      rule.trays <= most and merit(none, first, rushes, recipe, fee) < choice.score
    }
}

// Whether no rule beats this score, of those that only the first `taken` rushes could trigger.
spec fn is_unbeaten(
  score: (Int, Int),
  taken: Size,
  most: Int,
  first: Int,
  rushes: [Rush],
  recipe: Recipe,
  fee: Amount,
) -> Bool {
  every trigger: Int {
    every trays in 1..most + 1 {
      if taken >= rushes.size or not is_triggered(rushes[taken], first, trigger) {
        score_of(trigger, trays, first, rushes, recipe, fee) <= score
      }
    }
  }
}

proof fn unreached_triggers_tie(
  most: Int,
  first: Size,
  rushes: [Rush],
  recipe: Recipe,
  fee: Amount,
) {
  require is_busiest_first(rushes)
  claim is_unbeaten(merit(none, first, rushes, recipe, fee), 0, most, first, rushes, recipe, fee)

  prove every trigger: Int {
    every trays in 1..most + 1 {
      if rushes.size == 0 or not is_triggered(rushes[0], first, trigger) {
        score_of(trigger, trays, first, rushes, recipe, fee)
          == merit(none, first, rushes, recipe, fee)
      }
    }
  } by {
    takes_in_the_busiest(rushes, first, trigger, trays * recipe.tray_size, 0)
  }
}

// The running totals give the merit of every trigger between this rush's count and the next's.
proof fn triggers_in_a_gap_tie(
  at: Size,
  needed: Int,
  sold: [Int],
  first: Size,
  rushes: [Rush],
  stakes: Stakes,
) {
  require is_busiest_first(rushes) and at < rushes.size
  require are_totals(needed, sold, first, rushes[..at + 1], stakes.recipe)
  require stakes.weight == total_weight(rushes)
  require stakes.earned == earned_alone(first, rushes, stakes.recipe)
  claim every trigger: Int {
    every trays in 1..sold.size {
      if is_in_gap(trigger, at, first, rushes) {
        score_of(trigger, trays, first, rushes, stakes.recipe, stakes.fee)
          == scored(trays, needed, sold[trays], stakes)
      }
    }
  } by {
    if is_in_gap(trigger, at, first, rushes) {
      takes_in_the_busiest(rushes, first, trigger, trays * stakes.recipe.tray_size, at + 1)
    }
  }
}

spec fn is_in_gap(trigger: Int, at: Size, first: Int, rushes: [Rush]) -> Bool {
  at < rushes.size
    and is_triggered(rushes[at], first, trigger)
    and (at + 1 == rushes.size or not is_triggered(rushes[at + 1], first, trigger))
}

// Every trigger between two neighboring counts takes in just the rushes before the gap.
proof fn takes_in_the_busiest(rushes: [Rush], first: Size, trigger: Int, more: Int, taken: Size) {
  require is_busiest_first(rushes) and taken <= rushes.size
  require taken == 0 or is_triggered(rushes[taken - 1], first, trigger)
  require taken == rushes.size or not is_triggered(rushes[taken], first, trigger)
  claim triggered(rushes, first, trigger) == total_weight(rushes[..taken])
  claim backup_sold(rushes, first, trigger, more) == backup_sold(rushes[..taken], first, 0, more)

  (busy, quiet) = (rushes[..taken], rushes[taken..])

  // The quiet rushes add nothing, and every busy one cooks the backup.
  prove triggered(quiet, first, trigger) == 0
  prove backup_sold(quiet, first, trigger, more) == 0

  // So at a busy rush, the trigger might as well be 0.
  prove backup_sold(busy, first, trigger, more) == backup_sold(busy, first, 0, more)
}

proof fn sells_no_more_than_it_cooks(rushes: [Rush], first: Int, trigger: Int, more: Int) {
  require more >= 0
  claim backup_sold(rushes, first, trigger, more) <= more * triggered(rushes, first, trigger)

  if rushes.size > 0 {
    sells_no_more_than_it_cooks(rushes[..rushes.size - 1], first, trigger, more)
  }
}

proof fn rounding_keeps_order(less: Int, more: Int, parts: Int) {
  require less <= more and parts > 0
  claim nearest(less, parts) <= nearest(more, parts)
  claim if less <= more - parts { nearest(less, parts) < nearest(more, parts) }
}

// Once a backup feeds everyone that it can, more trays only add cost and waste.
proof fn spare_trays_lose(
  rule: Rule,
  enough: Size,
  first: Size,
  rushes: [Rush],
  recipe: Recipe,
  fee: Amount,
) {
  require enough <= rule.trays and total_weight(rushes) > 0
  require every rush in rushes { rush.unfed(first) <= enough * recipe.tray_size }
  claim score_of(rule.trigger, rule.trays, first, rushes, recipe, fee)
    <= score_of(rule.trigger, enough, first, rushes, recipe, fee)

  (large, small) = (rule.trays * recipe.tray_size, enough * recipe.tray_size)
  needed = triggered(rushes, first, rule.trigger)
  sold = backup_sold(rushes, first, rule.trigger, small)
  prove small <= large and needed >= 0

  prove backup_sold(rushes, first, rule.trigger, large) == sold
  earned = earned_alone(first, rushes, recipe)

  // The larger backup sells the same and costs more, and rounding can't turn that around.
  rounding_keeps_order(
    earned + gain_from(large, needed, sold, recipe, fee),
    earned + gain_from(small, needed, sold, recipe, fee),
    total_weight(rushes),
  )
}

proof fn an_empty_backup_loses(
  trigger: Int,
  first: Size,
  rushes: [Rush],
  recipe: Recipe,
  fee: Amount,
) {
  require total_weight(rushes) > 0
  claim score_of(trigger, 0, first, rushes, recipe, fee) <= merit(none, first, rushes, recipe, fee)

  needed = triggered(rushes, first, trigger)
  prove needed >= 0 and backup_sold(rushes, first, trigger, 0) == 0
}

// So a score that no rule of up to `most` trays beats isn't beaten by any that fits the oven.
proof fn untried_sizes_lose(
  best: Rule?,
  most: Size,
  first: Size,
  rushes: [Rush],
  recipe: Recipe,
  oven: Size,
  fee: Amount,
) {
  require total_weight(rushes) > 0
  require most == oven or every rush in rushes { rush.unfed(first) <= most * recipe.tray_size }
  require merit(none, first, rushes, recipe, fee) <= merit(best, first, rushes, recipe, fee)
  require every trigger: Int {
    every trays in 1..most + 1 {
      score_of(trigger, trays, first, rushes, recipe, fee)
        <= merit(best, first, rushes, recipe, fee)
    }
  }

  claim is_best(best, first, rushes, recipe, oven, fee)

  prove every other: Rule {
    if other.trays <= oven {
      merit(other, first, rushes, recipe, fee) <= merit(best, first, rushes, recipe, fee)
    }
  } by {
    an_empty_backup_loses(other.trigger, first, rushes, recipe, fee)
    if other.trays > most { spare_trays_lose(other, most, first, rushes, recipe, fee) }
  }
}

// Whether the plan has no backup, and the profit that the rushes would give it.
spec fn goes_without(plan: Plan, rushes: [Rush], recipe: Recipe) -> Bool {
  earned = earned_alone(plan.trays * recipe.tray_size, rushes, recipe)
  plan.backup is none and plan.outlook.profit == nearest(earned, total_weight(rushes))
}

proof fn profit_is_merit(plan: Plan, rule: Rule, rushes: [Rush], recipe: Recipe, fee: Amount) {
  spec first = plan.trays * recipe.tray_size

  require is_followed(plan, rushes, recipe, fee) and plan.backup?.rule == rule

  claim merit(rule, first, rushes, recipe, fee).0 == plan.outlook.profit
  claim merit(rule, first, rushes, recipe, fee).1 <= 0

  more = rule.trays * recipe.tray_size
  (needed, sold) =
    (triggered(rushes, first, rule.trigger), backup_sold(rushes, first, rule.trigger, more))
  earned = earned_alone(first, rushes, recipe) + gain_from(more, needed, sold, recipe, fee)
  only_one_is_nearest(plan.outlook.profit, earned, total_weight(rushes))
  sells_no_more_than_it_cooks(rushes, first, rule.trigger, more)
}

proof fn only_one_is_nearest(figure: Int, amount: Int, parts: Int) {
  require is_rounded(figure, amount, parts)
  claim figure == nearest(amount, parts)
}

// A backup is weighed against the rushes, and they give a single batch the profit that it had.
proof fn rushes_price_it_alike(plan: Plan, spread: Spread, rushes: [Rush], recipe: Recipe) {
  spec first = plan.trays * recipe.tray_size

  require total_weight(rushes) == pace_weight * spread.weight
  require sold_from(rushes, first) == pace_weight * total_sold(spread.outcomes, first)

  claim if is_priced(plan, spread, recipe) { goes_without(plan, rushes, recipe) }
}
