// Plans today's menu, whose dishes share one oven.
import ./advice { Advice, Backup, OvenSize, Plan, advise }
import ./backup { backup_ways, with_backup }
import ./kitchen { Dish, Kitchen, LeastTrays }
import ./rush { Terms }
import ./service { Outlook, Recipe }
import ./split { Way, best_split }
import ./spread { Spread, forecast }

// What a dish does in one of the menu's plans. It has no outlook if it has no past days.
pub data Part { key id: Int, trays: Size, backup: Backup? = none, outlook: Outlook? = none }

pub fn Part.backup_trays(self) -> Size { @backup?.rule.trays else 0 }

// `parts` is in the order of the tabs.
pub type MenuPlan { pub readonly oven: OvenSize, pub readonly parts: List<Part> }
  // The first batches fit the oven together, and so do the backups.
  claim @parts.sum(part => part.trays) <= @oven
  claim @parts.sum(part => part.backup_trays()) <= @oven

pub fn MenuPlan.part(self, id: Int) -> Part? { @parts.first_where(part => part.id == id) }

pub fn MenuPlan.trays(self) -> Int { @parts.sum(part => part.trays) }

// The space that the other dishes leave this one, before service and then for a backup.
pub fn MenuPlan.room_for(self, id: Int) -> Int {
  @oven - @parts.sum(part => if part.id == id { 0 } else { part.trays })
}

pub fn MenuPlan.backup_room_for(self, id: Int) -> Size {
  @oven - @parts.sum(part => if part.id == id { 0 } else { part.backup_trays() })
}

// The totals are sums of the figures as they're shown, and leave out a dish that has none.
pub fn MenuPlan.profit(self) -> Int { @parts.sum(part => part.outlook?.profit else 0) }

pub fn MenuPlan.sold(self) -> Int { @parts.sum(part => part.outlook?.sold else 0) }

pub fn MenuPlan.left(self) -> Int { @parts.sum(part => part.outlook?.left else 0) }

// `least_cost` is how much more the split could earn, if there were no least counts. `backed` is
// the plan in which any dish may have a backup, and is none unless one does.
pub data Plans { split: MenuPlan, least_cost: Int, backed: MenuPlan? }

pub fn Plans.backups_worth(self) -> Int { (@backed else @split).profit() - @split.profit() }

// If the least counts are over what the oven holds, there's no plan.
pub type Menu = over(trays: Int) | planned(Plans)

pub fn Menu.plans(self) -> Plans? {
  if self is :planned(plans) { plans } else { none }
}

// The counts that a dish's least count and the other dishes' trays leave open to it.
pub data Limits { least: Int, most: Int }

pub fn Limits.allow(self, trays: Int) -> Bool { @least <= trays <= @most }

pub fn Menu.limits_for(self, dish: Dish) -> Limits {
  most = match self {
    // With no plan, the others still need their least counts.
    :over(trays) => dish.least_trays - trays
    :planned(plans) => plans.split.room_for(dish.id)
  }

  Limits { least: dish.least_trays, most }
}

pub fn plan_menu(kitchen: Kitchen) -> Menu {
  entries = entries_of(kitchen)
  excess = entries.sum(entry => entry.least) - kitchen.oven
  if excess > 0 { return :over(excess) }
  split = split_oven(entries, kitchen.oven)
  unbound = split_oven(entries.map(entry => Entry { ..entry, least: 0 }), kitchen.oven)
  backed = split_with_backups(entries, kitchen.oven, kitchen.backup)
  :planned(Plans {
    split,
    least_cost: unbound.profit() - split.profit(),
    backed: if backed.parts.any(part => part.backup is not none) { backed } else { none },
  })
}

// A dish that's on the menu. It has no prospect if it has no past days.
data Entry { id: Int, least: LeastTrays, prospect: Prospect? }

// A dish's likely demand, and what each number of trays would make of it.
data Prospect { spread: Spread, recipe: Recipe, advice: Advice }

fn entries_of(kitchen: Kitchen) -> List<Entry> {
  kitchen.menu().map(dish => Entry {
    id: dish.id,
    least: dish.least_trays,
    prospect: prospect_of(dish, kitchen),
  })
}

fn prospect_of(dish: Dish, kitchen: Kitchen) -> Prospect? {
  spread = try forecast(dish.past, kitchen.headcount, kitchen.headcount_leeway)
  Prospect { spread, recipe: dish.recipe, advice: advise(spread, dish.recipe, kitchen.oven) }
}

fn split_oven(entries: [Entry], oven: OvenSize) -> MenuPlan {
  ways = best_split(entries.map(single_batches), oven) else panic("the least counts fit")
  var parts = List<Part>()
  for at, entry in entries { parts.push(single_part(entry, ways[at].trays)) }
  MenuPlan { oven, parts }
}

fn split_with_backups(entries: [Entry], oven: OvenSize, terms: Terms) -> MenuPlan {
  dishes = entries.map(entry => single_batches(entry) + backups(entry, oven, terms))
  ways = best_split(dishes, oven) else panic("the least counts fit")
  var parts = List<Part>()
  for at, entry in entries { parts.push(backed_part(entry, ways[at], terms)) }
  MenuPlan { oven, parts }
}

fn single_batches(entry: Entry) -> List<Way> {
  prospect = entry.prospect else return [Way { trays: entry.least }]
  prospect.advice.plans[entry.least..].map(way_for)
}

fn way_for(plan: Plan) -> Way {
  Way { trays: plan.trays, profit: plan.outlook.profit, left: plan.outlook.left }
}

fn backups(entry: Entry, oven: OvenSize, terms: Terms) -> List<Way> {
  Prospect { spread, recipe, advice } = entry.prospect else return []
  backup_ways(advice.plans[entry.least..], spread, recipe, terms, oven)
}

fn single_part(entry: Entry, trays: Size) -> Part {
  Part { id: entry.id, trays, outlook: entry.prospect?.advice.plans[trays].outlook }
}

fn backed_part(entry: Entry, way: Way, terms: Terms) -> Part {
  if way.backup_trays == 0 { return single_part(entry, way.trays) }
  Prospect { spread, recipe, advice } = entry.prospect else panic("a backup needs past days")
  plan = with_backup(advice.plans[way.trays], spread, recipe, terms, way.backup_trays)
  Part { id: entry.id, trays: plan.trays, backup: plan.backup, outlook: plan.outlook }
}
