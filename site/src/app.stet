import icons { Icon }
import widgets/dialog
import widgets/tabs
import widgets/toasts
import widgets/tooltips
import ./advice { advise }
import ./backup { with_backups }
import ./backup_panel { BackupPanel }
import ./demand_chart { DemandChart }
import ./dishes { DishTabs, NewDishButton }
import ./history_panel { HistoryPanel }
import ./inputs { DishFields, TodayFields }
import ./kitchen { Dish }
import ./menu_sheet { MenuSheet }
import ./method { Method }
import ./spread { Spread, forecast }
import ./state
import ./tray_chart { TrayChart }
import ./unread { UnreadNotices }
import ./verdict { Verdict }

// The page only erases saved text once the chef has confirmed it.
claim before Storage.set(_, _, value) { value is not none or dialog.confirm returned true }

view Page() {
  <div class="page">
    <header class="masthead">
      <Icon name={icons.chef_hat}/>
      <hgroup>
        <h1>"How Many Lunches to Cook"</h1>
        <p class="wide-only">"Find the balance between a full bin and an empty counter."</p>
      </hgroup>
      <NewDishButton/>
    </header>
    <UnreadNotices/>
    <main>
      if state.open_dish is some(dish) {
        <DishTabs open={dish.id}/>
        <tabs.Panel id="dishes">
          if state.is_menu_open { <MenuSheet/> } else { <Planner key={dish.id} dish={dish}/> }
        </tabs.Panel>
      } else {
        <p class="empty">"There’s nothing on the menu. Choose New dish to begin."</p>
      }
    </main>
    <dialog.ConfirmDialog/>
    <toasts.ToastList/>
    <tooltips.Tooltips/>
  </div>
}

view Planner(dish: Dish) {
  live spread = forecast(dish.past, state.kitchen.headcount, state.kitchen.headcount_leeway)

  <div class="planner">
    <div class="settings panel"><TodayFields/><DishFields dish={dish}/></div>
    <div class="results">
      if @spread is some(spread) { <Results dish={dish} spread={spread}/> }
      <HistoryPanel dish={dish}/>
      <Method/>
    </div>
  </div>
}

view Results(dish: Dish, spread: Spread) {
  // The number of trays that the chef is trying. While it's none, the charts follow the advice.
  var trying: Int? = none

  live advice = advise(spread, dish.recipe, state.kitchen.oven)
  live backed = with_backups(@advice, spread, dish.recipe, state.kitchen.backup)
  live picked = @advice.plans.first_where(plan => plan.trays == @trying) else @advice.best

  fn pick(trays: Int) {
    @trying = if trays == @advice.best.trays { none } else { trays }
  }

  <Verdict dish={dish} spread={spread} advice={@advice} backed={@backed.best}/>
  <TrayChart advice={@advice} picked={@picked} on.pick={pick(value)}/>
  <DemandChart
    spread={spread}
    past={dish.past}
    headcount={state.kitchen.headcount}
    cooked={@picked.trays * dish.recipe.tray_size}
  />
  <BackupPanel single={@advice} backed={@backed} picked={@picked} terms={state.kitchen.backup}/>
}
