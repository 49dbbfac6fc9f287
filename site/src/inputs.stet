// The fields for today's lunch and for the dish.
import ./kitchen { Currency, Dish }
import ./service { Recipe }
import ./state

pub view TodayFields() {
  <section class="fields" aria-labelledby="today">
    <h2 id="today">"Today"</h2>
    <Field label="Expected headcount" unit="diners" class="lead">
      <input
        inputmode="numeric"
        value={state.kitchen.headcount}
        on.change={state.set_headcount(value)}
      />
    </Field>
    <Field label="Give or take" unit="%">
      <input
        inputmode="numeric"
        value={state.kitchen.headcount_leeway}
        on.change={state.set_headcount_leeway(value)}
      />
    </Field>
    <Field label="Oven space" unit="trays">
      <input inputmode="numeric" value={state.kitchen.oven} on.change={state.set_oven(value)}/>
    </Field>
  </section>
}

pub view DishFields(dish: Dish) {
  live recipe = dish.recipe

  fn save(recipe: Recipe) { state.set_recipe(dish.id, recipe) }

  <section class="fields" aria-labelledby="dish">
    <h2 id="dish">{dish.name}</h2>
    <Field label="Cost" unit="each">
      <input
        inputmode="decimal"
        value={@recipe.cost}
        on.change={save(Recipe { ..@recipe, cost: value })}
      />
    </Field>
    <Field label="Price" unit="each">
      <input
        inputmode="decimal"
        value={@recipe.price}
        on.change={save(Recipe { ..@recipe, price: value })}
      />
    </Field>
    <Field label="A tray holds" unit="portions">
      <input
        inputmode="numeric"
        value={@recipe.tray_size}
        on.change={save(Recipe { ..@recipe, tray_size: value })}
      />
    </Field>
    <label>
      "Currency"
      <select value={state.kitchen.currency} on.change={state.set_currency(value)}>
        for currency in Currency.all { <option value={currency.name}>{currency.label}</option> }
      </select>
    </label>
  </section>
}

pub view Field(label: Str, unit: Str, children: view(), ...label) {
  <label ...>
    {label}
    <span class="input">children() <span class="unit" aria-hidden="true">{unit}</span></span>
  </label>
}
