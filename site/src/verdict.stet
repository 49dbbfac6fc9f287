// The recommendation, at the top of the page.
import ./advice { Advice, Plan, one_batch }
import ./doubt { Doubt, doubt_about }
import ./kitchen { Dish }
import ./rack { Rack }
import ./service { Outlook, Recipe }
import ./spread { Spread }
import ./words { money, tenths }

pub view Verdict(dish: Dish, spread: Spread, advice: Advice, backed: Plan) {
  live trays = advice.best.trays
  live worth = backed.gain_over(advice.best)
  live doubt = doubt_about(dish.past)

  <section class="verdict" aria-label="Recommendation">
    <div role="status">
      <p class="eyebrow">{dish.name}</p>
      <h2>
        if @trays == 0 { "Don’t cook it" } else { "Cook {words.trays(@trays)}" }
      </h2>
      <p class="reason">
        if @trays > 0 { "That’s {words.portions(@trays * dish.recipe.tray_size)}. " }
        {reason(spread, dish.recipe, advice)}
      </p>
      if @doubt is some(doubt) { <p class="alert warning">{warning(doubt)}</p> }
    </div>
    <Rack
      spread={spread}
      trays={@trays}
      tray_size={dish.recipe.tray_size}
      oven={advice.plans.size - 1}
    />
    <AverageDay day={advice.best.outlook}/>
    if backed.backup is not none {
      <p class="offer">
        "Can you cook during service? Start with {words.trays(backed.trays)} and keep a backup, "
        if @worth > 0 {
          "to earn {money(@worth)} more. "
        } else {
          "to earn the same with less waste. "
        }
        if backed.outlook.sellout_chance > advice.best.outlook.sellout_chance {
          "You’d sell out more often, though. "
        }
        <a href="#backup">"See how"</a>
      </p>
    }
  </section>
}

// Says why the recommendation isn't one tray more.
fn reason(spread: Spread, recipe: Recipe, advice: Advice) -> Text {
  best = advice.best
  gain = one_batch(spread, recipe, best.trays + 1).gain_over(best)
  if recipe.price <= recipe.cost {
    return "The price is no more than the cost, so no tray can earn anything."
  }

  if best.trays == 0 {
    return "Too few diners want it for even one tray to make a profit."
  }

  if gain > 0 {
    return "The oven is full. With room for another tray, you’d earn {money(gain)} more."
  }

  if gain == 0 { return "Another tray would earn the same, and waste more." }
  "Another tray would lose {money(-gain)} on an average day."
}

fn warning(doubt: Doubt) -> Text {
  days: Text = match doubt {
    :top_day_sold_out => "The most popular day"
    :most_sold_out(sold_out, among) => "{sold_out} of the {among} most popular days"
  }

  "{days} sold out, so real demand may be quite different. Cook extra once to find out."
}

view AverageDay(day: Outlook) {
  <dl>
    <div><dt>"Average profit"</dt><dd>{money(day.profit)}</dd></div>
    <div><dt>"Portions sold"</dt><dd>{tenths(day.sold)}</dd></div>
    <div><dt>"Portions left"</dt><dd>{tenths(day.left)}</dd></div>
    <div><dt>"Chance of selling out"</dt><dd>"{day.sellout_chance}%"</dd></div>
  </dl>
}
