// A dish's likely demand today, and what each number of trays would make of it.
import ./advice { Advice, advise, is_priced }
import ./kitchen { Dish, Kitchen }
import ./service { Recipe }
import ./spread { Spread, forecast }

pub type Prospect {
  pub readonly spread: Spread,
  pub readonly recipe: Recipe,
  pub readonly advice: Advice,
}
  claim every plan in @advice.plans { is_priced(plan, @spread, @recipe) }

pub fn prospect_of(dish: Dish, kitchen: Kitchen) -> Prospect? {
  claim (result is none) == dish.past.days.is_empty()
  claim if result is some(prospect) {
    prospect.spread == forecast(dish.past, kitchen.headcount, kitchen.headcount_leeway)
      and prospect.recipe == dish.recipe
      and prospect.advice == advise(prospect.spread, dish.recipe, kitchen.oven)
      and prospect.advice.oven == kitchen.oven
  }

  spread = try forecast(dish.past, kitchen.headcount, kitchen.headcount_leeway)
  Prospect { spread, recipe: dish.recipe, advice: advise(spread, dish.recipe, kitchen.oven) }
}
