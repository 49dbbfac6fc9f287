// Plans today's menu, whose dishes share one oven.
import ./advice { Backup, OvenSize }
import ./backup { backup_ways, can_be_earned, with_backup }
import ./kitchen { Kitchen, LeastTrays }
import ./prospect { Prospect, prospect_of }
import ./rush { Terms }
import ./service { Outlook }
import ./split { Way, best_split, is_possible, standing }

part proofs/menu

// What a dish does in one of the menu's plans. It has no outlook if it has no past days.
pub data Part { key id: Int, trays: Size, backup: Backup? = none, outlook: Outlook? = none }

pub fn Part.backup_trays(self) -> Size { @backup?.rule.trays else 0 }

// `parts` is in the order of the tabs.
pub type MenuPlan { pub readonly oven: OvenSize, pub readonly parts: List<Part> }
  // The first batches fit the oven together, and so do the backups.
  claim @parts.sum(part => part.trays) <= @oven
  claim @parts.sum(part => part.backup_trays()) <= @oven

pub fn MenuPlan.part(self, id: Int) -> Part? { @parts.first_where(part => part.id == id) }

pub fn MenuPlan.trays(self) -> Int { @parts.sum(part => part.trays) }

// The space that the other dishes leave this one, before service and then for a backup.
pub fn MenuPlan.room_for(self, id: Int) -> Int {
  @oven - @parts.sum(part => if part.id == id { 0 } else { part.trays })
}

pub fn MenuPlan.backup_room_for(self, id: Int) -> Size {
  @oven - @parts.sum(part => if part.id == id { 0 } else { part.backup_trays() })
}

// The totals are sums of the figures as they're shown, and leave out a dish that has none.
pub fn MenuPlan.profit(self) -> Int { @parts.sum(part => part.outlook?.profit else 0) }

pub fn MenuPlan.sold(self) -> Int { @parts.sum(part => part.outlook?.sold else 0) }

pub fn MenuPlan.left(self) -> Int { @parts.sum(part => part.outlook?.left else 0) }

// `least_cost` is how much more the split could earn, if there were no least counts. `backed` is
// the plan in which any dish may have a backup, and is none unless one does.
pub data Plans { split: MenuPlan, least_cost: Int, backed: MenuPlan? }

pub fn Plans.backups_worth(self) -> Int { (@backed else @split).profit() - @split.profit() }

// If the least counts are over what the oven holds, there's no plan.
pub type Menu = over(trays: Int) | planned(Plans)

pub fn Menu.plans(self) -> Plans? {
  if self is :planned(plans) { plans } else { none }
}

// The counts that a dish's least count and the other dishes' trays leave open to it.
pub data Limits { least: Int, most: Int }

pub fn Limits.allow(self, trays: Int) -> Bool { @least <= trays <= @most }

pub fn plan_menu(kitchen: Kitchen) -> Menu {
  spec dishes = entries_of(kitchen)
  spec least = kitchen.menu().sum(dish => dish.least_trays)
  claim if least > kitchen.oven {
    result == :over(least - kitchen.oven)
  } else {
    result is :planned(_)
  }

  claim if result is :planned(plans) { is_best(plans.split, dishes, kitchen.oven) }

  // Backups are only offered if there is one, and they never leave the chef worse off.
  claim if result is :planned(plans) and plans.backed is some(backed) {
    is_kept_to(backed, dishes, kitchen.oven)
      and (any part in backed.parts { part.backup is not none })
      and total_profit(backed.parts) >= total_profit(plans.split.parts)
  }

  entries = entries_of(kitchen)
  excess = entries.sum(entry => entry.least) - kitchen.oven
  if excess > 0 { return :over(excess) }
  split = split_oven(entries, kitchen.oven)
  unbound = split_oven(entries.map(entry => Entry { ..entry, least: 0 }), kitchen.oven)
  backed = split_with_backups(entries, kitchen.oven, kitchen.backup)
  :planned(Plans {
    split,
    least_cost: unbound.profit() - split.profit(),
    backed: if backed.parts.any(part => part.backup is not none) { backed } else { none },
  })
}

// A dish that's on the menu. It has no prospect if it has no past days.
data Entry { id: Int, least: LeastTrays, prospect: Prospect? }

fn entries_of(kitchen: Kitchen) -> List<Entry> {
  spec dishes = kitchen.dishes.filter(dish => dish.is_on_menu)
  claim result.size == dishes.size and every at, entry in result {
    entry.id == dishes[at].id
      and entry.least == dishes[at].least_trays
      and entry.prospect == prospect_of(dishes[at], kitchen)
  }

  kitchen.menu().map(dish => Entry {
    id: dish.id,
    least: dish.least_trays,
    prospect: prospect_of(dish, kitchen),
  })
}

fn split_oven(entries: [Entry], oven: OvenSize) -> MenuPlan {
  claim is_best(result, entries, oven)

  dishes = entries.map(single_batches)
  ways = best_split(dishes, oven) else panic("the least counts fit")
  var parts = List<Part>()
  for at, entry in entries {
    invariant parts.map(way_of) == ways[..at]
    invariant are_single_batches(parts, entries[..at])

    parts.push(single_part(entry, ways[at].trays))
  }

  prove every other: List<Part> {
    if are_single_batches(other, entries) and other.sum(part => part.trays) <= oven {
      merit(other) <= merit(parts)
    }
  } by {
    if are_single_batches(other, entries) and other.sum(part => part.trays) <= oven {
      splits_are_possible(other, entries, dishes, oven)
      merit_is_standing(other)
      merit_is_standing(parts)
    }
  }

  MenuPlan { oven, parts }
}

fn split_with_backups(entries: [Entry], oven: OvenSize, terms: Terms) -> MenuPlan {
  claim is_kept_to(result, entries, oven)
  claim every other: List<Part> {
    if are_single_batches(other, entries) and other.sum(part => part.trays) <= oven {
      total_profit(other) <= total_profit(result.parts)
    }
  }

  dishes = entries.map(entry => all_ways(entry, oven, terms))
  ways = best_split(dishes, oven) else panic("the least counts fit")
  var parts = List<Part>()
  for at, entry in entries {
    invariant parts.sum(part => part.trays) == ways[..at].sum(way => way.trays)
    invariant parts.sum(part => part.backup_trays()) <= ways[..at].sum(way => way.backup_trays)
    invariant total_profit(parts) >= ways[..at].sum(way => way.profit)

    parts.push(part_for(entry, ways[at], terms))
  }

  prove every other: List<Part> {
    if are_single_batches(other, entries) and other.sum(part => part.trays) <= oven {
      total_profit(other) <= total_profit(parts)
    }
  } by {
    if are_single_batches(other, entries) and other.sum(part => part.trays) <= oven {
      splits_are_possible(other, entries, dishes, oven)
      merit_is_standing(other)
    }
  }

  MenuPlan { oven, parts }
}

fn single_batches(entry: Entry) -> List<Way> {
  claim every way in result { is_single_way(way, entry) }
  claim has_single_batches(result, entry)

  prospect = entry.prospect else return [Way { trays: entry.least }]
  prospect.advice.plans[entry.least..].map(plan => {
    Way { trays: plan.trays, profit: plan.outlook.profit, left: plan.outlook.left }
  })
}

fn all_ways(entry: Entry, oven: OvenSize, terms: Terms) -> List<Way> {
  claim every way in result {
    is_single_way(way, entry) or is_backup_way(way, entry, terms)
  }

  claim has_single_batches(result, entry)

  singles = single_batches(entry)
  Prospect { spread, recipe, advice } = entry.prospect else return singles
  singles + backup_ways(advice.plans[entry.least..], spread, recipe, terms, oven)
}

fn single_part(entry: Entry, trays: Size) -> Part {
  Part { id: entry.id, trays, outlook: entry.prospect?.advice.plans[trays].outlook }
}

fn part_for(entry: Entry, way: Way, terms: Terms) -> Part {
  proved require is_single_way(way, entry) or is_backup_way(way, entry, terms)
  claim keeps_to(result, entry) and result.trays == way.trays
  claim result.backup_trays() <= way.backup_trays and (result.outlook?.profit else 0) >= way.profit

  if way.backup_trays == 0 { return single_part(entry, way.trays) }
  Prospect { spread, recipe, advice } = entry.prospect else panic("a backup needs past days")
  plan = with_backup(advice.plans[way.trays], spread, recipe, terms, way.backup_trays)
  Part { id: entry.id, trays: plan.trays, backup: plan.backup, outlook: plan.outlook }
}

// The rest says what a plan has to be.

// A dish gets at least its least count. With no past days it gets just that, and nothing else.
spec fn keeps_to(part: Part, entry: Entry) -> Bool {
  part.id == entry.id
    and if entry.prospect is none {
      part.trays == entry.least and part.backup is none and part.outlook is none
    } else {
      part.trays >= entry.least and part.outlook is not none
    }
}

spec fn is_kept_to(plan: MenuPlan, entries: [Entry], oven: Int) -> Bool {
  plan.oven == oven
    and plan.parts.size == entries.size
    and every at, part in plan.parts { keeps_to(part, entries[at]) }
}

// Whether the dish has one batch, and the figures that its own chart gives that count.
spec fn is_single_batch(part: Part, entry: Entry) -> Bool {
  keeps_to(part, entry)
    and part.backup is none
    and if entry.prospect is some(prospect) {
      part.outlook == prospect.advice.plans.get(part.trays)?.outlook
    }
}

spec fn are_single_batches(parts: [Part], entries: [Entry]) -> Bool {
  parts.size == entries.size and every at, part in parts { is_single_batch(part, entries[at]) }
}

spec fn total_profit(parts: [Part]) -> Int { parts.sum(part => part.outlook?.profit else 0) }

// More profit comes first, then less waste, fewer trays, and more for the earliest dish that
// differs.
spec fn merit(parts: [Part]) -> (Int, Int, Int, List<Size>) {
  (
    total_profit(parts),
    -parts.sum(part => part.outlook?.left else 0),
    -parts.sum(part => part.trays),
    parts.map(part => part.trays),
  )
}

// Whether it's a split that keeps the least counts, and no other that fits has more merit.
spec fn is_best(split: MenuPlan, entries: [Entry], oven: Int) -> Bool {
  split.oven == oven and are_single_batches(split.parts, entries) and every other: List<Part> {
    if are_single_batches(other, entries) and other.sum(part => part.trays) <= oven {
      merit(other) <= merit(split.parts)
    }
  }
}
