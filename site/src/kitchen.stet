// All that the chef enters, and the browser keeps.
import json { Json }
import ./advice { OvenSize, max_oven }
import ./history { Diners, History }
import ./rush { Terms }
import ./service { Recipe }
import ./spread { Leeway }

pub table Currency | code: Str | label: Str {
  dollars          | "USD"     | "$ Dollars"
  euros            | "EUR"     | "€ Euros"
  pounds           | "GBP"     | "£ Pounds"
}

pub Currency is Json

pub type LeastTrays = Int where 0 <= it <= max_oven

pub type Dish {
  pub key id: Int,
  pub name: Text,
  pub recipe: Recipe,
  pub past: History,
  // Whether it began with made-up days. Those look like any others, so no edit may clear this.
  pub readonly is_sample: Bool = false,
  pub is_on_menu: Bool = false,
  // The least to cook before service. It applies only on the menu.
  pub least_trays: LeastTrays = 0,
}

pub Dish is Json

pub spec fn Dish.with_past(self, past: History) -> Dish { Dish { ..self, past } }

pub data Kitchen {
  headcount: Diners = 420,
  headcount_leeway: Leeway = 10,
  oven: OvenSize = 10,
  currency: Currency = :dollars,
  backup: Terms = Terms {},
  dishes: List<Dish> = [],
  // Ids aren't used again, so that a late Undo can't land in another dish.
  last_id: Int = 0,
}

pub Kitchen is Json

pub fn Kitchen.dish(self, id: Int) -> edit Dish? {
  @dishes[try @dishes.find_where(dish => dish.id == id)]
}

// Returns the new dish's id.
pub fn Kitchen.add_dish(
  edit self,
  name: Str,
  recipe: Recipe,
  past: History,
  is_sample: Bool = false,
  added_at: Moment? = none,
) -> Int {
  // A browser tab can't see the ids of another's unstored dishes, so the time keeps them apart.
  @last_id = max(@last_id, added_at?.ms() else 0) + 1
  @dishes.push(Dish { id: @last_id, name, recipe, past, is_sample })
  @last_id
}

// The dishes that are on today's menu, in the order of the tabs.
pub fn Kitchen.menu(self) -> List<Dish> { @dishes.filter(dish => dish.is_on_menu) }
