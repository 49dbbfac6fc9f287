// The dialog that records a lunch for all of the menu's dishes, from what's left of each.
import widgets/dialog
import ./lunch { LunchRow, first_draft, is_replanned }
import ./menu { MenuPlan }
import ./number_field { NumberField }
import ./state
import ./today { today }
import ./unstored { toast_if_stored }
import ./words

pub view LunchForm(split: MenuPlan, on.close) {
  var lunch = first_draft(state.kitchen, split, today())
  var started_blank = is_replanned(state.kitchen, today())
  var problem: Text? = none

  fn submit() {
    recorded = state.record_lunch(@lunch) catch refusal {
      @problem = words.lunch_refusal(refusal)

      // With a long menu, the reason can be far below the field where Enter was pressed.
      Window.scroll_into_view("lunch-problem")
      return
    }

    toast_if_stored("Recorded {recorded.with_noun("dish", "dishes")}")
    on.close()
  }

  <dialog.AlertDialog aria-label="Record lunch" on.close={on.close()}>
    <form class="fields" on.submit={submit()} on.input={@problem = none}>
      <h2>"Record lunch"</h2>
      <label>"Date" <input type="date" value={edit @lunch.date}/></label>
      <NumberField label="Diners who came" unit="in all" kind={:diners} value={edit @lunch.diners}/>
      <small class="muted">
        "Count any backup in a dish’s trays. Leave its portions blank to skip it. "
        "A dish that was cooked is marked as sold out if it has 0 left, or ran out even for a while."
      </small>
      if @started_blank {
        <p class="alert">
          "The trays start blank, since a dish on the menu already has a day for today. The plan "
          "has taken that day in, so it may no longer show what you cooked."
        </p>
      }
      for at, row in @lunch.rows { <RowFields row={edit @lunch.rows[at]}/> }
      if @problem is some(problem) {
        <p id="lunch-problem" class="alert danger" role="alert">"{problem} Nothing was saved."</p>
      }
      <footer>
        <button class="primary">"Save"</button>
        <button type="button" on.click={on.close()}>"Cancel"</button>
      </footer>
    </form>
  </dialog.AlertDialog>
}

view RowFields(edit row: LunchRow) {
  <div class="lunch-row">
    <strong>{@row.name}</strong>
    <NumberField
      label="Cooked"
      unit="trays"
      kind={:cooked_trays}
      aria-label="Cooked, for {@row.name}"
      value={edit @row.trays}
    />
    <NumberField
      label="Left"
      unit="portions"
      kind={:portions_left}
      aria-label="Left, for {@row.name}"
      value={edit @row.left}
    />
    <label class="ran-out">
      <input type="checkbox" aria-label="It ran out, for {@row.name}" checked={edit @row.ran_out}/>
      "It ran out"
    </label>
  </div>
}
