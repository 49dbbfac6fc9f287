// Which of the page's tabs is open: today's menu, or one of the dishes.
import storage
import ./state

// This isn't the chef's work, so it needs no notice if it can't be stored.
live open_id = storage.slot("open-dish", 0, area: :session, shows_notice: false)
live shows_menu = storage.slot("menu-open", false, area: :session, shows_notice: false)

pub live open_dish = state.kitchen.dish(@open_id.value) else state.kitchen.dishes.first()
pub live is_menu_open = @shows_menu.value

pub fn open(id: Int) {
  @open_id.set(id)
  @shows_menu.set(false)
}

pub fn open_menu() { @shows_menu.set(true) }
