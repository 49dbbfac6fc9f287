// Charts profit, waste and the chance of selling out for each number of trays.
import ./advice { Advice, Plan }
import ./menu { Limits }
import ./tray_table { TrayTable }
import ./words { money, tenths }

// The values at the bottom and the top of a row of bars.
data Scale { low: Int, high: Int }

fn Scale.around(values: [Int]) -> Scale {
  Scale { low: min(0, values.min() else 0), high: max(1, values.max() else 0) }
}

// How far up the row a value is, in percent.
fn Scale.height_of(self, value: Int) -> F64 { 100.0 * F64(value - @low) / F64(@high - @low) }

// `best` is the recommendation, if there is one.
pub view TrayChart(advice: Advice, best: Plan?, limits: Limits, picked: Plan, on.pick: Int) {
  live profit_scale = Scale.around(advice.plans.map(plan => plan.outlook.profit))
  live waste_scale = Scale.around(advice.plans.map(plan => plan.outlook.left))

  <section class="panel" aria-labelledby="trays">
    <hgroup>
      <h2 id="trays">"Tray by tray"</h2>
      <p>"An average day, if you cook just one batch. Pick a column to try it."</p>
    </hgroup>
    <div class="chart">
      <div class="titles" aria-hidden="true">
        <span class="count">"Trays"</span>
        <span class="profit">"Profit"</span>
        <span class="waste">"Portions wasted"</span>
        <span class="sellout">"Chance of selling out"</span>
      </div>
      <div class="plans">
        for plan in advice.plans {
          day = plan.outlook
          <button
            class="plain plan"
            class.best={plan.trays == best?.trays}
            class.ruled-out={not limits.allow(plan.trays)}
            class.numbered={keeps_number(plan.trays, [best?.trays else picked.trays, picked.trays])}
            aria-pressed={plan.trays == picked.trays}
            aria-label="Try {words.trays(plan.trays)}{words.mark(limits, plan.trays)}"
            on.click={on.pick(plan.trays)}
          >
            <span class="count"><b>{plan.trays}</b></span>
            <Bar
              class="profit"
              scale={@profit_scale}
              amount={day.profit}
              label={words.round_money(day.profit)}
            />
            <Bar class="waste" scale={@waste_scale} amount={day.left} label={tenths(day.left)}/>
            <Bar
              class="sellout"
              scale={Scale { low: 0, high: 100 }}
              amount={day.sellout_chance}
              label="{day.sellout_chance}%"
            />
          </button>
        }
      </div>
    </div>
    if not (limits.allow(0) and limits.allow(advice.oven)) {
      <p class="key">
        <i class="ruled-out"></i>"Ruled out by its least count, or by the other dishes’ trays"
      </p>
    }
    <p class="readout" role="status">
      <strong>
        if best is some(plan) {
          {comparison(picked, plan, limits)}
        } else {
          "With no plan, no count is recommended."
        }
      </strong>
      <span>{summary(picked)}</span>
    </p>
    <details>
      <summary>"Show the exact figures"</summary><TrayTable advice={advice} limits={limits}/>
    </details>
  </section>
}

// A crowded chart numbers the columns that stand out, and every fifth one that's clear of those.
fn keeps_number(trays: Int, marked: [Int]) -> Bool {
  marked.has(trays) or (trays % 5 == 0 and marked.all(mark => (mark - trays).abs() > 2))
}

view Bar(scale: Scale, amount: Int, label: Str, ...span) {
  live bottom = scale.height_of(min(amount, 0))
  live top = scale.height_of(max(amount, 0))

  <span class="track" ...>
    <span
      class="bar"
      class.loss={amount < 0}
      style.bottom="{@bottom}%"
      style.height="{@top - @bottom}%"
    ></span>
    <span class="figure" style.bottom="{@top}%">{label}</span>
  </span>
}

fn comparison(plan: Plan, best: Plan, limits: Limits) -> Text {
  trays = words.trays(plan.trays)
  if plan.trays < limits.least { return "Cooking {trays} is ruled out by its least count." }
  if plan.trays > limits.most {
    return "Cooking {trays} is ruled out by the other dishes’ trays."
  }

  loss = best.gain_over(plan)
  if plan.trays == best.trays { return "Cooking {trays} is the recommendation." }
  if loss == 0 and plan.outlook.left == best.outlook.left {
    return "Cooking {trays} earns and wastes the same as {best.trays}."
  }

  if loss == 0 {
    return "Cooking {trays} earns the same as {best.trays}, but wastes more."
  }

  "Cooking {trays} earns {money(loss)} less than {best.trays}."
}

fn summary(plan: Plan) -> Text {
  day = plan.outlook
  balance = "{tenths(day.sold)} sold + {tenths(day.left)} left = {tenths(day.cooked)} cooked."
  "{balance} It sells out on {day.sellout_chance}% of days."
}
