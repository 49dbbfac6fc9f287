// What a dish's own tab recommends. It has the same parts, whether the dish is planned by itself or
// with the rest of the menu.
import ./advice { Plan }
import ./backup { advise_backups, with_backup }
import ./kitchen { Dish }
import ./menu { Limits, Plans }
import ./prospect { Prospect }
import ./rush { Terms }

pub data Recommendation {
  // The count to cook, if there's just one batch.
  best: Plan,
  limits: Limits,
  scope: Scope,
  // This is none if no backup would pay.
  offer: Offer?,
  other_starts: OtherStarts,
}

// Whose backups are weighed: just this dish's, or the whole menu's.
pub type Scope = dish | menu

// The dish's part in the best plan that has a backup, and what that plan is worth to its scope. In
// the menu's plan, the backups may all be other dishes'.
pub data Offer { plan: Plan, worth: Int }

// The other first batches that a backup can be priced for.
pub type OtherStarts = already_priced(List<Plan>) | within(limits: Limits, backup_room: Size)

// The dish gets its own best count, and its own best backup. Each may fill the oven.
pub fn by_itself(prospect: Prospect, terms: Terms) -> Recommendation {
  Prospect { spread, recipe, advice } = prospect
  backed = advise_backups(advice, spread, recipe, terms)
  offer = Offer { plan: backed.best, worth: backed.best.gain_over(advice.best) }
  Recommendation {
    best: advice.best,
    limits: Limits { least: 0, most: advice.oven },
    scope: :dish,
    offer: if backed.best.backup is none { none } else { offer },
    other_starts: :already_priced(backed.plans),
  }
}

// The dish gets the split's count, and its part in the menu's backup plan. This is none if the dish
// isn't in these plans.
pub fn with_the_menu(dish: Dish, prospect: Prospect, plans: Plans) -> Recommendation? {
  limits = Limits { least: dish.least_trays, most: plans.split.room_for(dish.id) }

  // Another start has to fit beside the other dishes in both plans, and so does its backup.
  backed = plans.backed else plans.split
  starts = Limits { ..limits, most: min(limits.most, backed.room_for(dish.id)) }
  Recommendation {
    best: prospect.advice.plans[(try plans.split.part(dish.id)).trays],
    limits,
    scope: :menu,
    offer: menu_offer(dish.id, plans),
    other_starts: :within(starts, backed.backup_room_for(dish.id)),
  }
}

fn menu_offer(id: Int, plans: Plans) -> Offer? {
  part = try plans.backed?.part(id)
  plan = Plan { trays: part.trays, backup: part.backup, outlook: try part.outlook }
  Offer { plan, worth: plans.backups_worth() }
}

// The count that the chef has picked, with its best backup, if that's another way to start.
pub fn Recommendation.alternative(self, picked: Plan, prospect: Prospect, terms: Terms) -> Plan? {
  start = @offer?.plan.trays else @best.trays
  if picked.trays == 0 or picked.trays == start { return none }
  match @other_starts {
    :already_priced(plans) => plans.get(picked.trays)
    :within(limits, room) if limits.allow(picked.trays) =>
      with_backup(picked, prospect.spread, prospect.recipe, terms, room)
    :within(_, _) => none
  }
}
