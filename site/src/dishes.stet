// The tabs that choose the menu or a dish, and the controls that add, rename and remove a dish.
import icons { Icon }
import page
import unicode
import widgets/dialog
import widgets/menus
import widgets/tabs
import ./kitchen { Dish }
import ./navigation
import ./state
import ./words

type Tab = menu | dish(Int)

pub view DishTabs(open: Int) {
  live selected = if navigation.is_menu_open { Tab.menu } else { Tab.dish(open) }
  live names = state.kitchen.dishes.map(dish => dish.name)

  task follow_open_tab {
    restart on @selected, @names

    await next_draw()
    loop {
      center_open_tab()
      await Window.wait_for(["resize"])
    }
  }

  <tabs.Tabs
    id="dishes"
    aria-label="Dishes"
    items={[Tab.menu] + state.kitchen.dishes.map(dish => Tab.dish(dish.id))}
    selected={@selected}
    on.select={if value is :dish(id) { navigation.open(id) } else { navigation.open_menu() }}
  >
    view label(tab) {
      match tab {
        :menu => { <Icon name={icons.clipboard_list}/>"Today’s menu" }
        :dish(id) => <span>{state.name(id)}</span>
      }
    }
  </tabs.Tabs>
}

// On a narrow screen the tabs are one row that scrolls. With the open one in the middle, its
// neighbors show too, so clicks alone can go along the row. This moves the row, and never the page.
fn center_open_tab() {
  if not Window.matches_media("(max-width: 62rem)") { return }
  row = page.rect("#dishes") else return
  first = page.rect("#dishes [role=tab]") else return
  open = page.rect("#dishes [aria-selected=true]") else return
  left = open.x - first.x - (row.width - open.width) / 2.0
  Window.scroll("dishes", left.round().to_int() else panic("a box's place is finite"), 0)
}

pub view NewDishButton() {
  var is_naming = false

  <button class="end" on.click={@is_naming = true}><Icon name={icons.plus}/>"New dish"</button>
  if @is_naming {
    <NameForm
      title="Add a dish"
      initial=""
      on.name={navigation.open(state.add_dish(value))}
      on.close={@is_naming = false}
    />
  }
}

pub view DishActions(dish: Dish) {
  var is_naming = false

  <menus.Menu class="ghost icon small" aria-label="Rename or remove">
    view label() { <Icon name={icons.ellipsis}/> }
    <menus.MenuItem on.click={@is_naming = true}>"Rename"</menus.MenuItem>
    <menus.MenuItem on.click={confirm_removal(dish)}>"Remove"</menus.MenuItem>
  </menus.Menu>
  if @is_naming {
    <NameForm
      title="Rename this dish"
      initial={dish.name}
      on.name={state.rename_dish(dish.id, value)}
      on.close={@is_naming = false}
    />
  }
}

action confirm_removal(dish: Dish) {
  skip if running

  detail = "Its record of {words.days(dish.past.days.size)} will go too."
  if await dialog.confirm(
    "Remove {dish.name}?",
    detail: detail,
    accept: "Remove dish",
    is_destructive: true,
  ) {
    state.remove_dish(dish.id)
  }
}

view NameForm(title: Str, initial: Str, on.name: Text, on.close) {
  var name: Text = initial

  live trimmed: Text = unicode.trim(@name)

  fn submit() {
    on.name(@trimmed)
    on.close()
  }

  <dialog.AlertDialog aria-label={title} on.close={on.close()}>
    <form on.submit={submit()}>
      <h2>{title}</h2>
      <label>"Name" <input autofocus maxlength="60" value={edit @name}/></label>
      <footer>
        <button class="primary" disabled={@trimmed.is_empty()}>"Save"</button>
        <button type="button" on.click={on.close()}>"Cancel"</button>
      </footer>
    </form>
  </dialog.AlertDialog>
}
