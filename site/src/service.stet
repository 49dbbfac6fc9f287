// What becomes of the portions at one lunch, and on average over all the likely lunches.
import json { Json }
import ./spread { chance, is_chance, is_rounded, rounded }

pub const max_amount = 1_000
pub const max_tray_size = 500

pub type Money = Decimal(2)
pub type Amount = Money where 0 <= it <= max_amount
pub type TraySize = Int where 1 <= it <= max_tray_size

// The cost and the price are those of one portion.
pub data Recipe { cost: Amount, price: Amount, tray_size: TraySize }
pub Recipe is Json

// `missed` counts the diners who wanted the dish and didn't get it.
pub type Service {
  pub readonly cooked: Size,
  pub readonly sold: Size,
  pub readonly left: Size,
  pub readonly missed: Size,
}
  claim @sold + @left == @cooked

pub fn serve(cooked: Size, demand: Size) -> Service {
  claim result.cooked == cooked and result.sold + result.missed == demand

  // Nobody is turned away while there's food.
  claim result.left == 0 or result.missed == 0

  sold = min(cooked, demand)
  Service { cooked, sold, left: cooked - sold, missed: demand - sold }
}

// Carries on with more portions and more diners. Those who were turned away don't come back.
pub fn Service.continued(self, cooked: Size, demand: Size) -> Service {
  rest = serve(@left + cooked, demand)
  Service {
    cooked: @cooked + cooked,
    sold: @sold + rest.sold,
    left: rest.left,
    missed: @missed + rest.missed,
  }
}

// Services added up, each multiplied by its weight. `short` is the weight of those that sold out.
pub type Tally {
  pub readonly weight: Int = 0,
  pub readonly short: Int = 0,
  pub readonly cooked: Int = 0,
  pub readonly sold: Int = 0,
  pub readonly left: Int = 0,
  pub readonly missed: Int = 0,
}
  claim @sold + @left == @cooked

pub fn Tally.new() -> Tally { Tally {} }

pub fn Tally.add(edit self, service: Service, weight: Size) {
  @weight += weight
  if service.missed > 0 { @short += weight }
  @cooked += service.cooked * weight
  @sold += service.sold * weight
  @left += service.left * weight
  @missed += service.missed * weight
}

// An average day, just as the page shows it. Portions and diners are in tenths, the chance is in
// percent, and the profit is in cents.
pub type Outlook {
  pub readonly cooked: Int,
  pub readonly sold: Int,
  pub readonly left: Int,
  pub readonly missed: Int,
  pub readonly sellout_chance: Int,
  pub readonly profit: Int,
}
  // The portions still add up once they're rounded.
  claim @sold + @left == @cooked

// `fees` is what was paid besides ingredients, in cents, multiplied by its weight.
pub fn Tally.outlook(self, recipe: Recipe, fees: Int = 0) -> Outlook {
  require @weight > 0
  claim is_rounded(result.cooked, 10 * @cooked, @weight)
  claim is_rounded(result.sold, 10 * @sold, @weight)
  claim is_rounded(result.missed, 10 * @missed, @weight)
  claim is_chance(result.sellout_chance, @short, @weight)
  spec earned = @sold * recipe.price.units - @cooked * recipe.cost.units - fees
  claim is_rounded(result.profit, earned, @weight)

  // The waste is within a tenth of a portion of its true average.
  claim -@weight < result.left * @weight - 10 * @left < @weight

  cooked = rounded(@cooked * 10, @weight)
  sold = rounded(@sold * 10, @weight)
  Outlook {
    cooked,
    sold,
    left: cooked - sold,
    missed: rounded(@missed * 10, @weight),
    sellout_chance: chance(@short, @weight),
    profit: rounded(@sold * recipe.price.units - @cooked * recipe.cost.units - fees, @weight),
  }
}
