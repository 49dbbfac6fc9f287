// The dialog that records a past day, or corrects one.
import time { Date }
import widgets/dialog
import ./history { Day, Diners, Sold, entered_day }
import ./kitchen { Dish }
import ./number_field { NumberField }
import ./spread { rounded, share_in_tenths }
import ./state
import ./today { today }
import ./words

type Tenths = Decimal(1)
type Percent = Tenths where 0 <= it <= 100

fn percent_from(sold: Sold?, diners: Diners?) -> Percent? {
  Percent.of(Tenths.units(share_in_tenths(try sold, try diners)))
}

fn sold_from(percent: Percent?, diners: Diners?) -> Sold? {
  Sold.of(rounded((try percent).units * (try diners), 1000))
}

pub view DayForm(dish: Dish, original: Day?, on.close) {
  var date: Date? = original?.date else dish.past.latest_gap(today())
  var diners: Diners? = original?.diners else state.kitchen.headcount
  var sold = original?.sold
  var percent = percent_from(original?.sold, original?.diners)
  var sold_out = original?.sold_out else false
  var has_typed_share = false
  var problem: Text? = none

  // The chef types either the portions or the share, and the other follows.
  fn link_fields(from_share: Bool) {
    @has_typed_share = from_share
    if from_share {
      @sold = sold_from(@percent, @diners)
    } else {
      @percent = percent_from(@sold, @diners)
    }
  }

  fn submit() {
    @problem = try_saving()
    if @problem is none { on.close() }
  }

  // Returns what's wrong with the day, if it can't be saved.
  fn try_saving() -> Text? {
    day = entered_day(@date, @diners, @sold, @sold_out, today()) catch fault {
      return words.day_fault(fault)
    }

    state.save_day(dish.id, day, replacing: original) catch refusal {
      return words.refusal(refusal)
    }

    none
  }

  live title = if original is none { "Add a past day" } else { "Correct a day" }

  <dialog.AlertDialog aria-label={@title} on.close={on.close()}>
    <form class="fields" on.submit={submit()} on.input={@problem = none}>
      <h2>{@title}</h2>
      <label>"Date" <input type="date" value={edit @date}/></label>
      <NumberField
        label="Diners that day"
        unit="in all"
        kind={:diners}
        value={edit @diners}
        on.input={link_fields(@has_typed_share)}
      />
      <NumberField
        label="How many you sold"
        unit="portions"
        kind={:portions_sold}
        autofocus
        value={edit @sold}
        on.input={link_fields(false)}
      />
      <NumberField
        label="Or share of diners"
        unit="%"
        kind={:share}
        value={edit @percent}
        on.input={link_fields(true)}
      />
      <div>
        <label><input type="checkbox" checked={edit @sold_out}/>"It sold out"</label>
        <small class="muted">"If so, more people wanted it than these figures show."</small>
      </div>
      if @problem is some(problem) { <p class="alert danger" role="alert">{problem}</p> }
      <footer>
        <button class="primary">"Save"</button>
        <button type="button" on.click={on.close()}>"Cancel"</button>
      </footer>
    </form>
  </dialog.AlertDialog>
}
