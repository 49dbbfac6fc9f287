// The fields for today's lunch, the dish and the backup batch.
import ./dishes { DishMenu }
import ./kitchen { Currency, Dish }
import ./rush { Terms }
import ./service { Recipe }
import ./state

pub view TodayFields() {
  <section class="fields" aria-labelledby="today">
    <h2 id="today">"Today"</h2>
    <Field label="Expected headcount" unit="diners" class="lead">
      <input
        inputmode="numeric"
        value={state.kitchen.headcount}
        on.change={state.set_headcount(value)}
      />
    </Field>
    <Field label="Give or take" unit="%">
      <input
        inputmode="numeric"
        value={state.kitchen.headcount_leeway}
        on.change={state.set_headcount_leeway(value)}
      />
    </Field>
    <Field label="Oven space" unit="trays">
      <input inputmode="numeric" value={state.kitchen.oven} on.change={state.set_oven(value)}/>
    </Field>
  </section>
}

pub view DishFields(dish: Dish) {
  live recipe = dish.recipe

  fn save(recipe: Recipe) { state.set_recipe(dish.id, recipe) }

  <section class="fields" aria-labelledby="dish">
    <header><h2 id="dish">{dish.name}</h2><DishMenu dish={dish}/></header>
    <Field label="Cost" unit="each">
      <input
        inputmode="decimal"
        value={@recipe.cost}
        on.change={save(Recipe { ..@recipe, cost: value })}
      />
    </Field>
    <Field label="Price" unit="each">
      <input
        inputmode="decimal"
        value={@recipe.price}
        on.change={save(Recipe { ..@recipe, price: value })}
      />
    </Field>
    <Field label="A tray holds" unit="portions">
      <input
        inputmode="numeric"
        value={@recipe.tray_size}
        on.change={save(Recipe { ..@recipe, tray_size: value })}
      />
    </Field>
    <label>
      "Currency"
      <select value={state.kitchen.currency} on.change={state.set_currency(value)}>
        for currency in Currency.all { <option value={currency.name}>{currency.label}</option> }
      </select>
    </label>
    if dish.is_sample {
      <small class="muted">
        "This is a sample with made-up sales. Choose New dish to plan your own."
      </small>
    }
  </section>
}

pub view BackupFields(terms: Terms) {
  <div class="fields in-a-row">
    <Field label="Service lasts" unit="min">
      <input
        inputmode="numeric"
        value={terms.service}
        on.change={state.set_backup(Terms { ..terms, service: value })}
      />
    </Field>
    <Field label="Count sales after" unit="min">
      <input
        inputmode="numeric"
        value={terms.count_after}
        on.change={state.set_backup(Terms { ..terms, count_after: value })}
      />
    </Field>
    <Field label="Cooking takes" unit="min">
      <input
        inputmode="numeric"
        value={terms.cooking}
        on.change={state.set_backup(Terms { ..terms, cooking: value })}
      />
    </Field>
    <Field label="Extra cost" unit="a batch">
      <input
        inputmode="decimal"
        value={terms.fee}
        on.change={state.set_backup(Terms { ..terms, fee: value })}
      />
    </Field>
    <Field label="Pace varies by" unit="%">
      <input
        inputmode="numeric"
        value={terms.pace_leeway}
        on.change={state.set_backup(Terms { ..terms, pace_leeway: value })}
      />
    </Field>
    <small class="muted">
      "The extra cost is labor and energy, on top of the ingredients. "
      "The more the pace of the rush varies, the less an early count can tell you."
    </small>
  </div>
}

pub view Field(label: Str, unit: Str, children: view(), ...label) {
  <label ...>
    {label}
    <span class="input">children() <span class="unit" aria-hidden="true">{unit}</span></span>
  </label>
}
