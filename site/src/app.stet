import icons { Icon }
import widgets/dialog
import widgets/tabs
import widgets/toasts
import widgets/tooltips
import ./advice { advise }
import ./backup { with_backups }
import ./backup_panel { BackupPanel, SharedBackupPanel }
import ./demand_chart { DemandChart }
import ./dishes { DishTabs, NewDishButton }
import ./history_panel { HistoryPanel }
import ./inputs { DishFields, TodayFields }
import ./kitchen { Dish }
import ./menu { Limits, Menu }
import ./menu_sheet { MenuSheet }
import ./method { Method }
import ./navigation
import ./spread { Spread, forecast }
import ./state
import ./tray_chart { TrayChart }
import ./unread { UnreadNotices }
import ./unstored { UnstoredNotices }
import ./verdict { BareVerdict, MenuOffer, Offer, Verdict }

// The page only erases saved text once the chef has confirmed it.
claim before Storage.set(_, _, value) { value is not none or dialog.confirm returned true }

view Page() {
  <div class="page">
    <header class="masthead">
      <Icon name={icons.chef_hat}/>
      <hgroup>
        <h1>"How Many Lunches to Cook"</h1>
        <p class="wide-only">"Find the balance between a full bin and an empty counter."</p>
      </hgroup>
      <NewDishButton/>
    </header>
    <UnstoredNotices/>
    <UnreadNotices/>
    <main>
      if navigation.open_dish is some(dish) {
        <DishTabs open={dish.id}/>
        <tabs.Panel id="dishes">
          if navigation.is_menu_open { <MenuSheet/> } else { <Planner key={dish.id} dish={dish}/> }
        </tabs.Panel>
      } else {
        <p class="empty">"There’s nothing on the menu. Choose New dish to begin."</p>
      }
    </main>
    <dialog.ConfirmDialog/>
    <toasts.ToastList/>
    <tooltips.Tooltips/>
  </div>
}

view Planner(dish: Dish) {
  live spread = forecast(dish.past, state.kitchen.headcount, state.kitchen.headcount_leeway)
  live menu: Menu? = if dish.is_on_menu { state.menu } else { none }

  <div class="planner">
    <div class="settings panel"><TodayFields/><DishFields dish={dish}/></div>
    <div class="results">
      if @spread is some(spread) {
        <Results dish={dish} spread={spread} menu={@menu}/>
      } else if @menu is some(menu) {
        <BareVerdict dish={dish} menu={menu}/>
      }
      <HistoryPanel dish={dish}/>
      <Method/>
    </div>
  </div>
}

view Results(dish: Dish, spread: Spread, menu: Menu?) {
  // The number of trays that the chef is trying. While it's none, the charts follow the advice.
  var trying: Int? = none

  live advice = advise(spread, dish.recipe, state.kitchen.oven)
  live backed = with_backups(@advice, spread, dish.recipe, state.kitchen.backup)
  live plans = menu?.plans()
  live limits = menu?.limits_for(dish) else Limits { least: 0, most: @advice.oven }
  live trays = if menu is none { @advice.best.trays } else { @plans?.split.part(dish.id)?.trays }

  // Nothing is recommended while the menu has no plan.
  live best = @advice.plans.first_where(plan => plan.trays == @trays)
  live picked =
    @advice.plans.first_where(plan => plan.trays == @trying) else @best else @advice.plans[0]

  fn pick(trays: Int) {
    @trying = if trays == @best?.trays { none } else { trays }
  }

  if @best is some(best) {
    <Verdict dish={dish} spread={spread} advice={@advice} best={best} room={@limits.most}>
      if @plans is some(plans) {
        <MenuOffer id={dish.id} plans={plans}/>
      } else {
        <Offer single={best} backed={@backed.best}/>
      }
    </Verdict>
  } else if menu is some(on_menu) {
    <BareVerdict dish={dish} menu={on_menu}/>
  }
  <TrayChart advice={@advice} best={@best} limits={@limits} picked={@picked} on.pick={pick(value)}/>
  <DemandChart
    spread={spread}
    past={dish.past}
    headcount={state.kitchen.headcount}
    cooked={@picked.trays * dish.recipe.tray_size}
  />
  if @plans is some(plans) {
    <SharedBackupPanel
      dish={dish}
      spread={spread}
      plans={plans}
      limits={@limits}
      picked={@picked}
      terms={state.kitchen.backup}
    />
  } else if menu is none {
    <BackupPanel single={@advice} backed={@backed} picked={@picked} terms={state.kitchen.backup}/>
  }
}
