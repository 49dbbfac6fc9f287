// The recommendation, at the top of the page.
import ./advice { Plan, one_batch }
import ./doubt { Doubt, doubt_about }
import ./kitchen { Dish }
import ./prospect { Prospect }
import ./rack { Rack }
import ./recommendation { Offer, Recommendation, Scope }
import ./service { Outlook }
import ./words { money, tenths }

pub view Verdict(dish: Dish, prospect: Prospect, recommendation: Recommendation) {
  live best = recommendation.best

  <section class="verdict" aria-label="Recommendation">
    <Headline dish={dish} trays={@best.trays} reason={reason(prospect, @best)}/>
    <Rack
      spread={prospect.spread}
      trays={@best.trays}
      tray_size={dish.recipe.tray_size}
      oven={prospect.advice.oven}
      room={recommendation.limits.most}
    />
    <AverageDay day={@best.outlook}/>
    if recommendation.offer is some(offer) {
      <OfferLine scope={recommendation.scope} offer={offer} single={@best}/>
    }
  </section>
}

// For a dish on the menu that has no figures. It has no trays either, if the menu has no plan.
pub view BareVerdict(dish: Dish, trays: Size?, reason: Str) {
  <section class="verdict bare" aria-label="Recommendation">
    <Headline dish={dish} trays={trays} reason={reason}/>
  </section>
}

view Headline(dish: Dish, trays: Size?, reason: Str) {
  live doubt = doubt_about(dish.past)

  <div role="status">
    <p class="eyebrow">{dish.name}</p>
    <h2>
      match trays {
        none => "There’s no plan"
        some(0) => "Don’t cook it"
        some(count) => "Cook {words.trays(count)}"
      }
    </h2>
    <p class="reason">
      if trays is some(count) and count > 0 {
        "That’s {words.portions(count * dish.recipe.tray_size)}. "
      }
      {reason}
    </p>
    if not dish.is_on_menu {
      <p class="alone">"It’s off today’s menu, so it’s planned by itself, with the whole oven."</p>
    }
    if @doubt is some(doubt) { <p class="alert warning">{warning(doubt)}</p> }
  </div>
}

view OfferLine(scope: Scope, offer: Offer, single: Plan) {
  <p class="offer">
    "Can you cook during service? {pitch(scope, offer)} "
    if offer.plan.outlook.sellout_chance > single.outlook.sellout_chance {
      "{if scope == :dish { "You’d" } else { "This dish would" }} sell out more often, though. "
    }
    <a href="#backup">"See how"</a>
  </p>
}

fn pitch(scope: Scope, offer: Offer) -> Text {
  backup = if offer.plan.backup is none { "no backup" } else { "a backup" }
  start = "{words.trays(offer.plan.trays)} and keep {backup}"
  in_menu = "In the menu’s backup plan, start with {start}. That plan earns the whole menu"
  match scope {
    :dish if offer.worth > 0 => "Start with {start}, to earn {money(offer.worth)} more."
    :dish => "Start with {start}, to earn the same with less waste."
    :menu if offer.worth > 0 => "{in_menu} {money(offer.worth)} more."
    :menu => "{in_menu} the same, with less waste."
  }
}

// Says why the recommendation isn't the dish's own best count, or else why it isn't one tray more.
fn reason(prospect: Prospect, best: Plan) -> Text {
  Prospect { spread, recipe, advice } = prospect
  if best.trays > advice.best.trays { return "Its least count holds it above its best count." }
  if best.trays < advice.best.trays {
    return "The other dishes take oven space that it could profit from."
  }

  gain = one_batch(spread, recipe, best.trays + 1).gain_over(best)
  if recipe.price <= recipe.cost {
    return "The price is no more than the cost, so no tray can earn anything."
  }

  if best.trays == 0 {
    return "Too few diners want it for even one tray to make a profit."
  }

  if gain > 0 {
    return "The oven is full. With room for another tray, you’d earn {money(gain)} more."
  }

  if gain == 0 { return "Another tray would earn the same, and waste more." }
  "Another tray would lose {money(-gain)} on an average day."
}

fn warning(doubt: Doubt) -> Text {
  days: Text = match doubt {
    :top_day_sold_out => "The most popular day"
    :most_sold_out(sold_out, among) => "{sold_out} of the {among} most popular days"
  }

  "{days} sold out, so real demand may be quite different. Cook extra once to find out."
}

view AverageDay(day: Outlook) {
  <dl>
    <div><dt>"Average profit"</dt><dd>{money(day.profit)}</dd></div>
    <div><dt>"Portions sold"</dt><dd>{tenths(day.sold)}</dd></div>
    <div><dt>"Portions left"</dt><dd>{tenths(day.left)}</dd></div>
    <div><dt>"Chance of selling out"</dt><dd>"{day.sellout_chance}%"</dd></div>
  </dl>
}
