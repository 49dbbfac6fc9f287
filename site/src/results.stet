// What a dish's own tab shows above its past days: the verdict, the charts and the backup.
import ./backup_panel { BackupPanel }
import ./demand_chart { DemandChart }
import ./kitchen { Dish }
import ./menu { Limits, Plans }
import ./prospect { Prospect, prospect_of }
import ./recommendation { Recommendation, by_itself, with_the_menu }
import ./rush { Terms }
import ./state
import ./tray_chart { TrayChart }
import ./verdict { BareVerdict, Verdict }
import ./words

type Situation = off_menu | in_plan(Plans) | no_plan(over: Int)

type Answer =
  // A verdict with figures, charts that mark its count, and the backup's panel.
  | full(Recommendation)
  // A verdict with no figures, and no backup's panel. Any charts rule out every count.
  | bare(trays: Size?, reason: Text)

fn situation_of(dish: Dish) -> Situation {
  if not dish.is_on_menu { return :off_menu }
  match state.menu {
    :planned(plans) => :in_plan(plans)
    :over(trays) => :no_plan(trays)
  }
}

// What each situation shows. With no past days a dish has no prospect, and so no charts.
fn answer_for(dish: Dish, situation: Situation, prospect: Prospect?, terms: Terms) -> Answer? {
  match (situation, prospect) {
    (:off_menu, some(known)) => :full(by_itself(known, terms))
    (:off_menu, none) => none
    (:in_plan(plans), some(known)) => :full(try with_the_menu(dish, known, plans))
    (:in_plan(_), none) => :bare(dish.least_trays, only_least_count)
    (:no_plan(over), _) => :bare(none, words.excess(over))
  }
}

const only_least_count =
  "With no past days, it gets just its least count, and no backup or figures."

// The same views draw every situation, so a picked count or an open table outlasts a change of it.
pub view Results(dish: Dish) {
  live prospect = prospect_of(dish, state.kitchen)
  live answer = answer_for(dish, situation_of(dish), @prospect, state.kitchen.backup)
  live recommendation: Recommendation? = if @answer is some(:full(full)) { full } else { none }

  if @answer is some(:bare(trays, reason)) {
    <BareVerdict dish={dish} trays={trays} reason={reason}/>
  }
  if @prospect is some(prospect) {
    <Figures dish={dish} prospect={prospect} recommendation={@recommendation}/>
  }
}

const no_counts = Limits { least: 1, most: 0 }

view Figures(dish: Dish, prospect: Prospect, recommendation: Recommendation?) {
  // The number of trays that the chef is trying. While it's none, the charts follow the advice.
  var trying: Int? = none

  live best = recommendation?.best
  live plans = prospect.advice.plans
  live picked = @plans.first_where(plan => plan.trays == @trying) else @best else @plans[0]

  fn pick(trays: Int) {
    @trying = if trays == @best?.trays { none } else { trays }
  }

  if recommendation is some(given) {
    <Verdict dish={dish} prospect={prospect} recommendation={given}/>
  }
  <TrayChart
    advice={prospect.advice}
    best={@best}
    limits={recommendation?.limits else no_counts}
    picked={@picked}
    on.pick={pick(value)}
  />
  <DemandChart
    spread={prospect.spread}
    past={dish.past}
    headcount={state.kitchen.headcount}
    cooked={@picked.trays * dish.recipe.tray_size}
  />
  if recommendation is some(given) {
    // Its fields start afresh when the dish joins the menu or leaves it.
    <BackupPanel
      key={given.scope}
      prospect={prospect}
      recommendation={given}
      picked={@picked}
      terms={state.kitchen.backup}
    />
  }
}
