import ./helpers { spread_of, stew }
import ./history { Sold }

test "each number of trays is averaged over the spread" {
  advice = advise(spread_of([15, 20, 28, 45]), stew.recipe, 5)
  expect advice.plans.map(plan => plan.outlook.profit) == [0, 3000, 5375, 5625, 4875, 3500]
  expect advice.plans.map(plan => plan.outlook.sellout_chance) == [100, 100, 50, 25, 25, 0]
  expect advice.best.trays == 3

  // Rounded separately, 23.25 sold and 6.75 left would come to 30.1.
  day = advice.best.outlook
  expect [day.cooked, day.sold, day.left, day.missed] == [300, 233, 67, 38]
}

test "of tray counts that earn the same, the least wasteful wins" {
  advice = advise(spread_of([20, 40]), Recipe { ..stew.recipe, price: 4 }, 5)
  expect advice.plans.map(plan => plan.outlook.profit) == [0, 2000, 4000, 4000, 4000, 2000]
  expect advice.best.trays == 2
}

test "the oven limits the recommendation" {
  expect advise(spread_of([90]), stew.recipe, 4).best.trays == 4
}

test "a dish that can't earn anything isn't cooked" {
  expect advise(spread_of([90]), Recipe { ..stew.recipe, cost: each(5, 6) }, 4).best.trays == 0
}

test "free ingredients are no reason to cook what nobody will eat" {
  expect advise(spread_of([15, 28]), Recipe { ..stew.recipe, cost: 0 }, 9).best.trays == 3
}

test "waste that's too little to show still breaks a tie" {
  // The one portion is left over on one day in a hundred.
  spread = spread_of(List.filled_by(100, day => Sold(min(day, 1))))
  advice = advise(spread, Recipe { cost: 0.99, price: 1, tray_size: 1 }, 1)
  expect advice.plans.map(plan => (plan.outlook.profit, plan.outlook.left)) == [(0, 0), (0, 0)]
  expect advice.best.trays == 0
}
