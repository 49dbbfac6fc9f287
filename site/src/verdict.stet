// The recommendation, at the top of the page.
import ./advice { Advice, Plan, one_batch }
import ./doubt { Doubt, doubt_about }
import ./kitchen { Dish }
import ./menu { Menu, Plans }
import ./rack { Rack }
import ./service { Outlook, Recipe }
import ./spread { Spread }
import ./words { money, tenths }

// `room` is the space that the other dishes leave it, and `children` is any offer of a backup.
pub view Verdict(
  dish: Dish,
  spread: Spread,
  advice: Advice,
  best: Plan,
  room: Int,
  children: view(),
) {
  <section class="verdict" aria-label="Recommendation">
    <Headline dish={dish} trays={best.trays} reason={reason(spread, dish.recipe, advice, best)}/>
    <Rack
      spread={spread}
      trays={best.trays}
      tray_size={dish.recipe.tray_size}
      oven={advice.oven}
      room={room}
    />
    <AverageDay day={best.outlook}/>
    children()
  </section>
}

// For a dish on the menu that has no figures, because it has no past days or the menu has no plan.
pub view BareVerdict(dish: Dish, menu: Menu) {
  <section class="verdict bare" aria-label="Recommendation">
    match menu {
      :over(trays) => <Headline dish={dish} trays={none} reason={words.excess(trays)}/>
      :planned(plans) => <Headline
        dish={dish}
        trays={plans.split.part(dish.id)?.trays}
        reason="With no past days, it gets just its least count, and no backup or figures."
      />
    }
  </section>
}

view Headline(dish: Dish, trays: Size?, reason: Str) {
  live doubt = doubt_about(dish.past)

  <div role="status">
    <p class="eyebrow">{dish.name}</p>
    <h2>
      match trays {
        none => "There’s no plan"
        some(0) => "Don’t cook it"
        some(count) => "Cook {words.trays(count)}"
      }
    </h2>
    <p class="reason">
      if trays is some(count) and count > 0 {
        "That’s {words.portions(count * dish.recipe.tray_size)}. "
      }
      {reason}
    </p>
    if not dish.is_on_menu {
      <p class="alone">"It’s off today’s menu, so it’s planned by itself, with the whole oven."</p>
    }
    if @doubt is some(doubt) { <p class="alert warning">{warning(doubt)}</p> }
  </div>
}

pub view Offer(single: Plan, backed: Plan) {
  live worth = backed.gain_over(single)

  if backed.backup is not none {
    <p class="offer">
      "Can you cook during service? Start with {words.trays(backed.trays)} and keep a backup, "
      if @worth > 0 {
        "to earn {money(@worth)} more. "
      } else {
        "to earn the same with less waste. "
      }
      if backed.outlook.sellout_chance > single.outlook.sellout_chance {
        "You’d sell out more often, though. "
      }
      <a href="#backup">"See how"</a>
    </p>
  }
}

pub view MenuOffer(id: Int, plans: Plans) {
  live worth = plans.backups_worth()

  part = plans.backed?.part(id) else return

  <p class="offer">
    "Can you cook during service? In the menu’s backup plan, start with {words.trays(part.trays)} "
    if part.backup is none { "and keep no backup. " } else { "and keep a backup. " }
    if @worth > 0 {
      "That plan earns the whole menu {money(@worth)} more. "
    } else {
      "That plan earns the whole menu the same, with less waste. "
    }
    if part.outlook is some(after)
        and plans.split.part(id)?.outlook is some(before)
        and after.sellout_chance > before.sellout_chance {
      "This dish would sell out more often, though. "
    }
    <a href="#backup">"See how"</a>
  </p>
}

// Says why the recommendation isn't the dish's own best count, or else why it isn't one tray more.
fn reason(spread: Spread, recipe: Recipe, advice: Advice, best: Plan) -> Text {
  if best.trays > advice.best.trays { return "Its least count holds it above its best count." }
  if best.trays < advice.best.trays {
    return "The other dishes take oven space that it could profit from."
  }

  gain = one_batch(spread, recipe, best.trays + 1).gain_over(best)
  if recipe.price <= recipe.cost {
    return "The price is no more than the cost, so no tray can earn anything."
  }

  if best.trays == 0 {
    return "Too few diners want it for even one tray to make a profit."
  }

  if gain > 0 {
    return "The oven is full. With room for another tray, you’d earn {money(gain)} more."
  }

  if gain == 0 { return "Another tray would earn the same, and waste more." }
  "Another tray would lose {money(-gain)} on an average day."
}

fn warning(doubt: Doubt) -> Text {
  days: Text = match doubt {
    :top_day_sold_out => "The most popular day"
    :most_sold_out(sold_out, among) => "{sold_out} of the {among} most popular days"
  }

  "{days} sold out, so real demand may be quite different. Cook extra once to find out."
}

view AverageDay(day: Outlook) {
  <dl>
    <div><dt>"Average profit"</dt><dd>{money(day.profit)}</dd></div>
    <div><dt>"Portions sold"</dt><dd>{tenths(day.sold)}</dd></div>
    <div><dt>"Portions left"</dt><dd>{tenths(day.left)}</dd></div>
    <div><dt>"Chance of selling out"</dt><dd>"{day.sellout_chance}%"</dd></div>
  </dl>
}
