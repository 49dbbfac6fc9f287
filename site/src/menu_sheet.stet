// Today's menu on one sheet, beside the settings that choose it.
import icons { Icon }
import locale
import ./backup_panel { MenuBackups }
import ./inputs { MenuFields, TodayFields }
import ./lunch_form { LunchForm }
import ./menu { MenuPlan, Plans }
import ./menu_table { MenuTable }
import ./oven_picture { OvenPicture }
import ./state
import ./today { today }
import ./words { money, tenths }

pub view MenuSheet() {
  // The split that the lunch form opened with. The form stays, even if another tab changes the
  // plan.
  var recording: MenuPlan? = none

  <div class="planner">
    <div class="settings panel"><TodayFields/></div>
    <div class="results">
      if state.kitchen.menu().is_empty() {
        <section class="panel sheet" aria-label="Today’s menu">
          <SheetDate/>
          <div class="empty">
            <Icon name={icons.clipboard_list}/>
            <h2>"Nothing is on today’s menu yet"</h2>
            <p>"To begin, tick today’s dishes under On the menu. They’ll share the oven."</p>
          </div>
        </section>
      } else {
        match state.menu {
          :over(trays) => <section class="panel sheet" aria-label="Today’s menu">
            <hgroup><h2>"There’s no plan"</h2><SheetDate/></hgroup>
            <p class="alert warning" role="status">{words.excess(trays)}</p>
          </section>
          :planned(plans) => {
            <PlannedSheet plans={plans} on.record={@recording = plans.split}/>
            <MenuBackups plans={plans} terms={state.kitchen.backup}/>
          }
        }
      }
    </div>
    <div class="settings panel choices">
      <section class="fields" aria-labelledby="choose">
        <h2 id="choose">"On the menu"</h2>
        for dish in state.kitchen.dishes { <MenuFields dish={dish} label={dish.name}/> }
        <small class="muted">
          "A least count is cooked even at a loss, but only if its dish is ticked."
        </small>
      </section>
    </div>
  </div>
  if @recording is some(split) { <LunchForm split={split} on.close={@recording = none}/> }
}

view PlannedSheet(plans: Plans, on.record) {
  live diners = state.kitchen.headcount.with_noun("diner", "diners")

  <section class="panel sheet" aria-labelledby="sheet">
    <header>
      <hgroup>
        <h2 id="sheet">"Today’s menu"</h2>
        <SheetDate/>
        <p>"An average day with {@diners}, if you cook just one batch of each dish."</p>
      </hgroup>
      <button class="primary record" on.click={on.record()}>
        <Icon name={icons.clipboard_check}/>"Record lunch"
      </button>
    </header>
    <MenuTable split={plans.split}/>
    <div class="totals" role="status">
      <Totals split={plans.split}/>
      if plans.least_cost > 0 { <p>"The least counts cost {money(plans.least_cost)}."</p> }
    </div>
    <OvenPicture split={plans.split}/>
  </section>
}

// A sheet that's left open overnight mustn't print with yesterday's date.
view SheetDate() {
  var date = today()

  task follow_date {
    loop {
      // Midnight is on the minute. One long sleep would be late if the device slept too.
      await sleep(1m - Duration.from_ms(Clock.now().ms().floor_mod(60_000)))
      @date = today()
    }
  }

  <p class="date">{locale.date(@date, :full)}</p>
}

view Totals(split: MenuPlan) {
  live left_out = split.parts.filter(part => part.outlook is none).map(part => state.name(part.id))

  <dl>
    <div><dt>"Total profit"</dt><dd>{money(split.profit())}</dd></div>
    <div><dt>"Portions sold"</dt><dd>{tenths(split.sold())}</dd></div>
    <div><dt>"Portions left"</dt><dd>{tenths(split.left())}</dd></div>
  </dl>
  if not @left_out.is_empty() {
    <p>"The totals leave out what has no past days: {@left_out.join(", ")}."</p>
  }
}
