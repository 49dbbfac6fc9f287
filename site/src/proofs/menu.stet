// Why the best split of the dishes' ways is the best split of the menu.
part of menu

spec fn way_of(part: Part) -> Way {
  Way { trays: part.trays, profit: part.outlook?.profit else 0, left: part.outlook?.left else 0 }
}

spec fn is_single_way(way: Way, entry: Entry) -> Bool {
  prospect = entry.prospect else return way == Way { trays: entry.least }
  plan = prospect.advice.plans.get(way.trays) else return false
  way.trays >= entry.least
    and way == Way { trays: way.trays, profit: plan.outlook.profit, left: plan.outlook.left }
}

spec fn is_backup_way(way: Way, entry: Entry, terms: Terms) -> Bool {
  prospect = entry.prospect else return false
  entry.least <= way.trays < prospect.advice.plans.size
    and way.backup_trays > 0
    and can_be_earned(way, prospect.spread, prospect.recipe, terms)
}

// Whether the ways begin with each single batch that the dish could have.
spec fn has_single_batches(ways: [Way], entry: Entry) -> Bool {
  most = entry.prospect?.advice.oven else entry.least
  every trays in entry.least..=most {
    ways.get(trays - entry.least) is some(way) and way.trays == trays and is_single_way(way, entry)
  }
}

proof fn splits_are_possible(parts: [Part], entries: [Entry], dishes: [List<Way>], oven: OvenSize) {
  require are_single_batches(parts, entries) and parts.sum(part => part.trays) <= oven
  require dishes.size == entries.size
  require every at, ways in dishes { has_single_batches(ways, entries[at]) }
  claim is_possible(parts.map(way_of), dishes, oven, oven)

  prove every at, part in parts {
    dishes[at].get(part.trays - entries[at].least) == way_of(part)
  }
}

proof fn merit_is_standing(parts: [Part]) {
  spec own = merit(parts)
  claim standing(parts.map(way_of)) == (own.0, own.1, 0, own.2, own.3)
}
