// Weighs each number of trays, and recommends one.
import ./service { Outlook, Recipe, Tally, serve }
import ./spread { Outcome, Spread, is_chance, is_rounded, weight_above }

pub const max_oven = 40

pub type OvenSize = Int where 1 <= it <= max_oven

// Cook this many more trays, if at least `trigger` portions have sold by the count.
pub data Rule { trigger: Int, trays: Size }

// `chance` is how often the rule calls for the second batch, in percent.
pub data Backup { rule: Rule, chance: Int }

// `trays` is what's cooked before service.
pub data Plan { key trays: Size, backup: Backup? = none, outlook: Outlook }

pub fn Plan.gain_over(self, other: Plan) -> Int { @outlook.profit - other.outlook.profit }

pub fn Plan.fits(self, oven: Int) -> Bool {
  @trays <= oven and (@backup?.rule.trays else 0) <= oven
}

// `plans` has one plan for each number of trays, from none to a full oven.
pub type Advice {
  pub readonly oven: OvenSize,
  pub readonly plans: List<Plan>,
  pub readonly best: Plan,
}
  claim @plans.size == @oven + 1 and every trays, plan in @plans { plan.trays == trays }
  // A backup fits in the same oven as the first batch.
  claim every plan in @plans {
    if plan.backup is some(backup) { backup.rule.trays <= @oven }
  }
  claim @plans.has(@best)
  claim every plan in @plans { plan.outlook.profit <= @best.outlook.profit }
  // Of two plans that earn the same, to the cent, the less wasteful one wins.
  claim every plan in @plans {
    if plan.outlook.profit == @best.outlook.profit { @best.outlook.left <= plan.outlook.left }
  }
  // If they waste the same too, one batch wins over two.
  claim every plan in @plans {
    if plan.ties_with(@best) and plan.backup is none { @best.backup is none }
  }
  // And then fewer trays win, since more may add waste that's too little to show in tenths.
  claim every plan in @plans {
    if plan.ties_with(@best) and plan.backup is none { @best.trays <= plan.trays }
  }

spec fn Plan.ties_with(self, other: Plan) -> Bool {
  @outlook.profit == other.outlook.profit and @outlook.left == other.outlook.left
}

pub fn Advice.new(oven: OvenSize, take plans: List<Plan>) -> Advice {
  proved require plans.size == oven + 1
  proved require every trays, plan in plans { plan.trays == trays and plan.fits(oven) }
  claim result.oven == oven and result.plans == plans

  var best = plans[0]
  for plan in plans {
    if is_better(plan, best) { best = plan }
  }

  Advice { oven, plans, best }
}

pub fn is_better(plan: Plan, other: Plan) -> Bool {
  (day, other_day) = (plan.outlook, other.outlook)
  if day.profit != other_day.profit { return day.profit > other_day.profit }
  if day.left != other_day.left { return day.left < other_day.left }
  plan.backup is none and other.backup is not none
}

pub fn advise(spread: Spread, recipe: Recipe, oven: OvenSize) -> Advice {
  // Each count that fits the oven is one batch. The type Advice says which of them wins.
  claim result.oven == oven
  claim every trays in 0..=oven { result.plans[trays] == one_batch(spread, recipe, trays) }

  // This follows from that, but the proof of Prospect's claim takes a long search without it.
  claim every plan in result.plans { is_priced(plan, spread, recipe) }

  // So do these, which stay as the rules in the chef's own terms: never cook at a loss, and only
  // cook whole trays.
  claim result.best.outlook.profit >= 0
  claim result.best.outlook.cooked == result.best.trays * recipe.tray_size * 10

  var plans = List<Plan>()
  for trays in 0..oven + 1 {
    invariant plans.size == trays

    plans.push(one_batch(spread, recipe, trays))
  }

  Advice(oven, plans)
}

pub fn one_batch(spread: Spread, recipe: Recipe, trays: Size) -> Plan {
  spec portions = trays * recipe.tray_size
  claim result.trays == trays and result.backup is none and result.outlook.cooked == portions * 10

  // The profit is the average takings less the cost of all that's cooked, to the nearest cent.
  claim is_priced(result, spread, recipe)
  claim if trays == 0 { result.outlook.profit == 0 }

  // The portions sold and the diners turned away are averages too, to the nearest tenth.
  claim is_rounded(result.outlook.sold, 10 * total_sold(spread.outcomes, portions), spread.weight)
  claim is_rounded(
    result.outlook.missed,
    10 * total_missed(spread.outcomes, portions),
    spread.weight,
  )

  // It sells out whenever demand is more than what's cooked.
  claim is_chance(
    result.outlook.sellout_chance,
    weight_above(spread.outcomes, portions),
    spread.weight,
  )

  cooked = trays * recipe.tray_size
  var tally = Tally()
  for at, outcome in spread.outcomes {
    invariant tally.weight == spread.outcomes[..at].sum(done => done.weight)
    invariant tally.cooked == cooked * tally.weight
    invariant tally.sold == total_sold(spread.outcomes[..at], cooked)
    invariant tally.missed == total_missed(spread.outcomes[..at], cooked)
    invariant tally.short == weight_above(spread.outcomes[..at], cooked)

    tally.add(serve(cooked, outcome.demand), outcome.weight)
  }

  Plan { trays, outlook: tally.outlook(recipe) }
}

// Whether the plan is a single batch, with the profit that it would make.
pub spec fn is_priced(plan: Plan, spread: Spread, recipe: Recipe) -> Bool {
  portions = plan.trays * recipe.tray_size
  earned = total_sold(spread.outcomes, portions) * recipe.price.units
    - portions * spread.weight * recipe.cost.units
  plan.backup is none and is_rounded(plan.outlook.profit, earned, spread.weight)
}

pub spec fn total_sold(outcomes: [Outcome], portions: Int) -> Int {
  outcomes.sum(outcome => min(portions, outcome.demand) * outcome.weight)
}

spec fn total_missed(outcomes: [Outcome], portions: Int) -> Int {
  outcomes.sum(outcome => max(0, outcome.demand - portions) * outcome.weight)
}
