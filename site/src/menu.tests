import ./advice { advise, one_batch }
import ./backup { advise_backups }
import ./helpers { Course, fruit, menu_kitchen, pie, soup, spread_of, stew, untried }
import ./history { Sold }
import ./service { Money, Recipe }
import ./spread { Leeway }

fn plans_for(kitchen: Kitchen) -> Plans {
  plan_menu(kitchen).plans() else panic("the least counts fit")
}

// Each dish's trays, the total profit, and what the least counts cost.
fn summary(courses: [Course], oven: OvenSize = 5) -> (List<Int>, Int, Int) {
  plans = plans_for(menu_kitchen(courses, oven: oven))
  (plans.split.parts.map(part => Int(part.trays)), plans.split.profit(), plans.least_cost)
}

test "the dishes share the oven, and needn't fill it" {
  expect summary([stew, pie]) == ([2, 3], 13_000, 0)
  expect summary([stew, pie], oven: 10) == ([4, 3], 14_000, 0)
  expect summary([]) == ([], 0, 0)
  split = plans_for(menu_kitchen([stew, pie])).split
  expect (split.sold(), split.left()) == (400, 100)
}

test "a dish that's off the menu takes no space, whatever its least count" {
  var kitchen = menu_kitchen([pie.at_least(40), stew])
  kitchen.dishes[0].is_on_menu = false
  split = plans_for(kitchen).split
  expect split.parts.map(part => (part.id, part.trays)) == [(2, 4)] and split.profit() == 7000
}

test "a tie goes to less waste, then to fewer trays, then to the earliest dish" {
  expect summary([pie, soup], oven: 3) == ([1, 2], 7000, 0)
  at_cost = Course { ..soup, recipe: Recipe { ..soup.recipe, price: 1 } }
  expect summary([at_cost, pie]) == ([0, 3], 7000, 0)
  expect summary([stew, stew], oven: 3) == ([2, 1], 9000, 0)
}

test "a least count is kept, even at a loss" {
  expect summary([stew.at_least(4), pie]) == ([4, 1], 11_000, 2000)
  expect summary([stew, pie, fruit.at_least(1)]) == ([2, 2, 1], 10_500, 2500)
}

test "a dish with no past days gets just its least count, and no figures" {
  expect summary([stew, pie, untried.at_least(1)]) == ([2, 2, 1], 11_500, 1500)
  expect plans_for(menu_kitchen([untried.at_least(2)])).split.parts == [Part { id: 1, trays: 2 }]
}

test "least counts may fill the oven, but there's no plan if they exceed it" {
  expect summary([stew.at_least(4), pie.at_least(1)]) == ([4, 1], 11_000, 2000)
  expect plan_menu(menu_kitchen([stew.at_least(4), pie.at_least(2)])) == :over(1)
  expect plan_menu(menu_kitchen([stew.at_least(40), untried.at_least(40)])) == :over(75)
}

// Each dish's first batch, backup and profit in the backup plan, and the backups' worth.
fn backup_summary(kitchen: Kitchen) -> (List<(Int, Int, Int)>, Int)? {
  plans = plans_for(kitchen)
  parts = (try plans.backed).parts
  figures =
    parts.map(part => (Int(part.trays), Int(part.backup_trays()), part.outlook?.profit else 0))
  (figures, plans.backups_worth())
}

test "each dish may have a backup, and pays its own extra cost" {
  expect backup_summary(menu_kitchen([stew, pie])) == some(([(2, 2, 8800), (2, 1, 7300)], 3100))
}

test "the backups fit the oven together" {
  // Pie would earn $65.50 by keeping 2.
  expect backup_summary(menu_kitchen([stew, pie], oven: 3))
    == some(([(2, 2, 8800), (1, 1, 5800)], 4600))
}

test "space that a backup frees goes to another dish" {
  var kitchen =
    menu_kitchen([stew, Course { ..soup, recipe: Recipe { ..soup.recipe, price: 1.40 } }])
  kitchen.backup.fee = 44

  // By itself, Stew would do better with its four trays. Soup earns $4 a tray.
  expect plans_for(kitchen).split.parts.map(part => part.trays) == [4, 1]
  expect backup_summary(kitchen) == some(([(2, 2, 6800), (3, 0, 1200)], 600))
}

test "first batches keep their least counts, and a dish with no past days has no backup" {
  expect backup_summary(menu_kitchen([stew.at_least(3), untried.at_least(2)]))
    == some(([(3, 1, 7800), (2, 0, 0)], 1300))
}

test "a plan that has no backup isn't offered" {
  var kitchen = menu_kitchen([stew, pie], oven: 3)
  kitchen.backup =
    each(Terms { ..kitchen.backup, cooking: 60 }, Terms { ..kitchen.backup, fee: 999 })
  expect plans_for(kitchen).backed is none and plans_for(kitchen).backups_worth() == 0
}

test "a backup that only splits the same batch in two isn't offered" {
  var kitchen = menu_kitchen([soup, soup], oven: 6)
  kitchen.backup.fee = 0
  expect plans_for(kitchen).backed is none
}

// With portions worth so few cents, splits often tie once they're rounded.
type Cents = Int where 0 <= it <= 6
type Few = Int where 0 <= it <= 2
type Demand = Int where 0 <= it <= 12
type Sales = List<Demand> where it.size <= 3
data Drawn { cost: Few, price: Cents, size: Few, sales: Sales, least: Few }
type DrawnMenu = List<Drawn> where 1 <= it.size <= 3
type SmallOven = Int where 1 <= it <= 5

fn Drawn.course(self) -> Course {
  recipe = Recipe { cost: Money.units(@cost), price: Money.units(@price), tray_size: @size + 2 }
  Course { name: "Dish", recipe, sales: @sales.map(sold => Sold(sold)), least: @least }
}

// A slow model, from the rule's words. It tries every split, and gives the best one's trays and
// profit.
fn slow_split(courses: [Course], oven: Int) -> (List<Int>, Int)? {
  var splits: List<(Int, Int, Int, List<Int>)> = [(0, 0, 0, [])]
  for course in courses {
    var longer = List<(Int, Int, Int, List<Int>)>()
    for (profit, saved, spare, counts) in splits {
      for trays in course.least..=oven + spare {
        if course.sales.is_empty() {
          if trays == course.least {
            longer.push((profit, saved, spare - trays, counts + [trays]))
          }

          continue
        }

        day = one_batch(spread_of(course.sales), course.recipe, trays).outlook
        longer.push((profit + day.profit, saved - day.left, spare - trays, counts + [trays]))
      }
    }

    splits = longer
  }

  splits.max().map(best => (best.3, best.0))
}

test "the split and the least counts' cost are those found by trying every split" (
  drawn: DrawnMenu,
  oven: SmallOven,
) {
  courses = drawn.map(dish => dish.course())
  (trays, profit) = slow_split(courses, oven) else {
    expect plan_menu(menu_kitchen(courses, oven: oven))
      == :over(courses.sum(course => course.least) - oven)
    return
  }

  (_, most) = slow_split(courses.map(course => course.at_least(0)), oven) else panic("none fits")
  expect summary(courses, oven: oven) == (trays, profit, most - profit)
}

// Every part that a dish could have. Each backup is the one that it would have in a smaller oven.
fn slow_parts(id: Int, course: Course, kitchen: Kitchen) -> List<Part> {
  if course.sales.is_empty() { return [Part { id, trays: course.least }] }
  spread = spread_of(course.sales)
  var parts = List<Part>()
  for trays in course.least..=kitchen.oven {
    for room in 0..=kitchen.oven {
      single = one_batch(spread, course.recipe, trays)
      plan = with_backup(single, spread, course.recipe, kitchen.backup, room)
      part = Part { id, trays, backup: plan.backup, outlook: plan.outlook }
      if not parts.has(part) { parts.push(part) }
    }
  }

  parts
}

// Of two plans, the one whose list is earlier in order wins.
fn demerits(parts: [Part]) -> List<Int> {
  totals = [
    -parts.sum(part => part.outlook?.profit else 0),
    parts.sum(part => part.outlook?.left else 0),
    parts.count(part => part.backup is not none),
    parts.sum(part => part.trays),
  ]
  totals + parts.map(part => -part.trays)
}

test "the backup plan is the best of all that fit" (
  drawn: DrawnMenu,
  oven: SmallOven,
  fee: Few,
  pace_leeway: Leeway,
) {
  courses = drawn.map(dish => dish.course())
  var kitchen = menu_kitchen(courses, oven: oven)
  kitchen.backup = Terms { ..kitchen.backup, fee: Money.units(fee), pace_leeway }
  var all: List<List<Part>> = [[]]
  for at, course in courses {
    choices = slow_parts(at + 1, course, kitchen)
    all = all.flat_map(parts => choices.map(part => parts + [part]))
    all.retain(parts => parts.sum(part => part.trays) <= oven)
    all.retain(parts => parts.sum(part => part.backup?.rule.trays else 0) <= oven)
  }

  best = all.min_by(parts => demerits(parts)) else {
    expect plan_menu(kitchen) is :over(_)
    return
  }

  plans = plans_for(kitchen)
  parts = (plans.backed else plans.split).parts
  expect all.has(parts) and demerits(parts) == demerits(best)
  expect (plans.backed is none) == best.all(part => part.backup is none)
}

test "a menu of one dish is planned as the dish is by itself" (dish: Drawn, oven: SmallOven) {
  course = dish.course().at_least(0)
  if course.sales.is_empty() { return }
  var kitchen = menu_kitchen([course], oven: oven)
  kitchen.backup.fee = 0.01
  spread = spread_of(course.sales)
  single = advise(spread, course.recipe, oven)
  backed = advise_backups(single, spread, course.recipe, kitchen.backup).best
  plans = plans_for(kitchen)
  part = (plans.backed else plans.split).parts[0]
  expect plans.split.parts[0].outlook == single.best.outlook
  expect part.trays == backed.trays and plans.backups_worth() == backed.gain_over(single.best)
}
