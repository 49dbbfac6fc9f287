import icons { Icon }
import widgets/dialog
import widgets/tabs
import widgets/toasts
import widgets/tooltips
import ./dishes { DishTabs, NewDishButton }
import ./history_panel { HistoryPanel }
import ./inputs { DishFields, TodayFields }
import ./kitchen { Dish }
import ./menu_sheet { MenuSheet }
import ./method { Method }
import ./navigation
import ./results { Results }
import ./unreadable { UnreadableNotices }
import ./unstored { UnstoredNotices }

// The page only erases saved text once the chef has confirmed it.
claim before Storage.set(_, _, value) { value is not none or dialog.confirm returned true }

view Page() {
  <div class="page">
    <header class="masthead">
      <Icon name={icons.chef_hat}/>
      <hgroup>
        <h1>"How Many Lunches to Cook"</h1>
        <p class="wide-only">"Find the balance between a full bin and an empty counter."</p>
      </hgroup>
      <NewDishButton/>
    </header>
    <UnstoredNotices/>
    <UnreadableNotices/>
    <main>
      if navigation.open_dish is some(dish) {
        <DishTabs open={dish.id}/>
        <tabs.Panel id="dishes">
          if navigation.is_menu_open { <MenuSheet/> } else { <Planner key={dish.id} dish={dish}/> }
        </tabs.Panel>
      } else {
        <p class="empty">"There’s nothing on the menu. Choose New dish to begin."</p>
      }
    </main>
    <dialog.ConfirmDialog/>
    <toasts.ToastList/>
    <tooltips.Tooltips/>
  </div>
}

view Planner(dish: Dish) {
  <div class="planner">
    <div class="settings panel"><TodayFields/><DishFields dish={dish}/></div>
    <div class="results"><Results dish={dish}/><HistoryPanel dish={dish}/><Method/></div>
  </div>
}
