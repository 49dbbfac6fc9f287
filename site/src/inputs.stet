// The fields for today's lunch, the dish and the backup batch.
import ./dishes { DishActions }
import ./kitchen { Currency, Dish }
import ./number_field { NumberField }
import ./rush { Terms }
import ./service { Recipe }
import ./state

pub view TodayFields() {
  <section class="fields" aria-labelledby="today">
    <h2 id="today">"Today"</h2>
    <NumberField
      label="Expected headcount"
      unit="diners"
      kind={:diners}
      is_lead={true}
      value={state.kitchen.headcount}
      on.change={state.set_headcount(value)}
    />
    <NumberField
      label="Give or take"
      unit="%"
      kind={:leeway}
      value={state.kitchen.headcount_leeway}
      on.change={state.set_headcount_leeway(value)}
    />
    <NumberField
      label="Oven space"
      unit="trays"
      kind={:oven}
      value={state.kitchen.oven}
      on.change={state.set_oven(value)}
    />
  </section>
}

pub view DishFields(dish: Dish) {
  live recipe = dish.recipe

  fn save(recipe: Recipe) { state.set_recipe(dish.id, recipe) }

  <section class="fields" aria-labelledby="dish">
    <header><h2 id="dish">{dish.name}</h2><DishActions dish={dish}/></header>
    <NumberField
      label="Cost"
      unit="each"
      kind={:money}
      value={@recipe.cost}
      on.change={save(Recipe { ..@recipe, cost: value })}
    />
    <NumberField
      label="Price"
      unit="each"
      kind={:money}
      value={@recipe.price}
      on.change={save(Recipe { ..@recipe, price: value })}
    />
    <NumberField
      label="A tray holds"
      unit="portions"
      kind={:tray_size}
      value={@recipe.tray_size}
      on.change={save(Recipe { ..@recipe, tray_size: value })}
    />
    <label>
      "Currency"
      <select value={state.kitchen.currency} on.change={state.set_currency(value)}>
        for currency in Currency.all { <option value={currency.name}>{currency.label}</option> }
      </select>
    </label>
    <MenuFields dish={dish} label="On today’s menu"/>
    if dish.is_sample {
      <small class="muted">
        "This dish began as a sample, with made-up sales. Choose New dish to plan your own."
      </small>
    }
  </section>
}

pub view MenuFields(dish: Dish, label: Str) {
  <div class="menu-fields">
    <label>
      <input
        type="checkbox"
        checked={dish.is_on_menu}
        on.change={state.set_on_menu(dish.id, checked)}
      />
      <span>{label}</span>
    </label>
    <NumberField
      label="At least"
      unit="trays"
      kind={:least_trays}
      is_unused={not dish.is_on_menu}
      aria-label="At least, for {dish.name}"
      value={dish.least_trays}
      on.change={state.set_least_trays(dish.id, value)}
    />
  </div>
}

pub view BackupFields(terms: Terms) {
  <div class="fields in-a-row">
    <NumberField
      label="Service lasts"
      unit="min"
      kind={:minutes}
      value={terms.service}
      on.change={state.set_backup(Terms { ..terms, service: value })}
    />
    <NumberField
      label="Count sales after"
      unit="min"
      kind={:minutes}
      value={terms.count_after}
      on.change={state.set_backup(Terms { ..terms, count_after: value })}
    />
    <NumberField
      label="Cooking takes"
      unit="min"
      kind={:minutes}
      value={terms.cooking}
      on.change={state.set_backup(Terms { ..terms, cooking: value })}
    />
    <NumberField
      label="Extra cost"
      unit="a batch"
      kind={:money}
      value={terms.fee}
      on.change={state.set_backup(Terms { ..terms, fee: value })}
    />
    <NumberField
      label="Pace varies by"
      unit="%"
      kind={:leeway}
      value={terms.pace_leeway}
      on.change={state.set_backup(Terms { ..terms, pace_leeway: value })}
    />
    <small class="muted">
      "The extra cost is labor and energy, on top of the ingredients. "
      "The more the pace of the rush varies, the less an early count can tell you."
    </small>
  </div>
}
