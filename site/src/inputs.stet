// The fields for today's lunch, the dish and the backup batch.
import ./advice { max_oven }
import ./dishes { DishActions }
import ./history { max_diners }
import ./kitchen { Currency, Dish }
import ./rush { Terms, max_minutes }
import ./service { Recipe, max_amount, max_tray_size }
import ./spread { max_leeway }
import ./state

pub view TodayFields() {
  <section class="fields" aria-labelledby="today">
    <h2 id="today">"Today"</h2>
    <Field label="Expected headcount" unit="diners" class="lead">
      <input
        type="number"
        min="1"
        max={max_diners}
        value={state.kitchen.headcount}
        on.change={state.set_headcount(value)}
      />
    </Field>
    <Field label="Give or take" unit="%">
      <input
        type="number"
        min="0"
        max={max_leeway}
        value={state.kitchen.headcount_leeway}
        on.change={state.set_headcount_leeway(value)}
      />
    </Field>
    <Field label="Oven space" unit="trays">
      <input
        type="number"
        min="1"
        max={max_oven}
        value={state.kitchen.oven}
        on.change={state.set_oven(value)}
      />
    </Field>
  </section>
}

pub view DishFields(dish: Dish) {
  live recipe = dish.recipe

  fn save(recipe: Recipe) { state.set_recipe(dish.id, recipe) }

  <section class="fields" aria-labelledby="dish">
    <header><h2 id="dish">{dish.name}</h2><DishActions dish={dish}/></header>
    <Field label="Cost" unit="each">
      <input
        type="number"
        min="0"
        max={max_amount}
        step="0.01"
        value={@recipe.cost}
        on.change={save(Recipe { ..@recipe, cost: value })}
      />
    </Field>
    <Field label="Price" unit="each">
      <input
        type="number"
        min="0"
        max={max_amount}
        step="0.01"
        value={@recipe.price}
        on.change={save(Recipe { ..@recipe, price: value })}
      />
    </Field>
    <Field label="A tray holds" unit="portions">
      <input
        type="number"
        min="1"
        max={max_tray_size}
        value={@recipe.tray_size}
        on.change={save(Recipe { ..@recipe, tray_size: value })}
      />
    </Field>
    <label>
      "Currency"
      <select value={state.kitchen.currency} on.change={state.set_currency(value)}>
        for currency in Currency.all { <option value={currency.name}>{currency.label}</option> }
      </select>
    </label>
    <MenuFields dish={dish} label="On today’s menu"/>
    if dish.is_sample {
      <small class="muted">
        "This dish began as a sample, with made-up sales. Choose New dish to plan your own."
      </small>
    }
  </section>
}

pub view MenuFields(dish: Dish, label: Str) {
  <div class="menu-fields">
    <label>
      <input
        type="checkbox"
        checked={dish.is_on_menu}
        on.change={state.set_on_menu(dish.id, checked)}
      />
      <span>{label}</span>
    </label>
    <Field label="At least" unit="trays" class.unused={not dish.is_on_menu}>
      <input
        type="number"
        min="0"
        max={max_oven}
        aria-label="At least, for {dish.name}"
        value={dish.least_trays}
        on.change={state.set_least_trays(dish.id, value)}
      />
    </Field>
  </div>
}

pub view BackupFields(terms: Terms) {
  <div class="fields in-a-row">
    <Field label="Service lasts" unit="min">
      <input
        type="number"
        min="1"
        max={max_minutes}
        value={terms.service}
        on.change={state.set_backup(Terms { ..terms, service: value })}
      />
    </Field>
    <Field label="Count sales after" unit="min">
      <input
        type="number"
        min="1"
        max={max_minutes}
        value={terms.count_after}
        on.change={state.set_backup(Terms { ..terms, count_after: value })}
      />
    </Field>
    <Field label="Cooking takes" unit="min">
      <input
        type="number"
        min="1"
        max={max_minutes}
        value={terms.cooking}
        on.change={state.set_backup(Terms { ..terms, cooking: value })}
      />
    </Field>
    <Field label="Extra cost" unit="a batch">
      <input
        type="number"
        min="0"
        max={max_amount}
        step="0.01"
        value={terms.fee}
        on.change={state.set_backup(Terms { ..terms, fee: value })}
      />
    </Field>
    <Field label="Pace varies by" unit="%">
      <input
        type="number"
        min="0"
        max={max_leeway}
        value={terms.pace_leeway}
        on.change={state.set_backup(Terms { ..terms, pace_leeway: value })}
      />
    </Field>
    <small class="muted">
      "The extra cost is labor and energy, on top of the ingredients. "
      "The more the pace of the rush varies, the less an early count can tell you."
    </small>
  </div>
}

pub view Field(label: Str, unit: Str, children: view(), ...label) {
  <label ...>
    {label}
    <span class="input" data-unit={unit}>children()</span>
  </label>
}
