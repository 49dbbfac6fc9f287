// The table of a dish's past days.
import fields
import icons { Icon }
import locale
import time { Date }
import extra/data_table { Query, column }
import widgets/toasts
import ./day_form { DayForm }
import ./history { Day }
import ./kitchen { Dish }
import ./spread { share_in_tenths }
import ./state
import ./transfer { TransferButtons }
import ./words

// The share is in tenths of a percent.
data Row { date: Date, diners: Int, sold: Int, share: Int, sold_out: Bool }
Row is fields.Fields

fn row_for(day: Day) -> Row {
  share = share_in_tenths(day.sold, day.diners)
  Row { date: day.date, diners: day.diners, sold: day.sold, share, sold_out: day.sold_out }
}

pub view HistoryPanel(dish: Dish) {
  var is_adding = false
  var correcting: Day? = none

  live days = dish.past.days

  <section class="panel history" aria-labelledby="past" tabindex="-1">
    <header>
      <hgroup><h2 id="past">"Past days"</h2><p>{summary(@days)}</p></hgroup>
      <div class="row">
        <TransferButtons dish={dish}/>
        <button class="primary" on.click={@is_adding = true}>
          <Icon name={icons.plus}/>"Add a day"
        </button>
      </div>
    </header>
    if @days.is_empty() {
      <div class="empty">
        <Icon name={icons.cooking_pot}/>
        <h3>"Add a day or two to get a recommendation"</h3>
        <p>
          "For a dish that you haven’t served yet, a guess will do. Check its cost, price and tray size too."
        </p>
      </div>
    } else {
      <DayTable dish={dish} on.correct={@correcting = @days.first_where(day => day.date == value)}/>
    }
  </section>
  if @is_adding {
    <DayForm dish={dish} original={none} on.close={@is_adding = false}/>
  }
  if @correcting is some(day) {
    <DayForm dish={dish} original={day} on.close={@correcting = none}/>
  }
}

fn summary(days: [Day]) -> Text {
  if days.is_empty() { return "What share of diners chose this dish?" }

  "{words.days(days.size)}, of which {days.count(day => day.sold_out)} sold out."
}

view DayTable(dish: Dish, on.correct: Date) {
  var query = Query { page_size: 10 }

  live rows = dish.past.days.map(row_for)
  live columns = [
    column("date", "Day"),
    column("diners", "Diners"),
    column("sold", "Sold"),
    column("share", "Share"),
    column("sold_out", "Outcome"),
    data_table.actions_column("Change", width: 104),
  ]
  live table = data_table.table(
    @rows,
    row => "{row.date}",
    @columns,
    query: @query,
    default_sort: "-date",
    on.query: @query = value,
  )

  <data_table.Table table={@table} label="Sales on past days">
    view cell(row, field) {
      date = locale.date(row.date)
      match field {
        "date" => <span>
          {date}" "
          <small class="muted">{locale.weekday_name(row.date.weekday(), short: true)}</small>
        </span>
        "share" => if row.sold_out and row.share < 1000 {
          "over {words.tenths(row.share)}%"
        } else {
          "{words.tenths(row.share)}%"
        }
        "sold_out" => if row.sold_out {
          <span class="badge danger">"Sold out: understates demand"</span>
        } else {
          <span class="muted">"Had enough"</span>
        }
        "actions" => <DayButtons
          date={date}
          on.correct={on.correct(row.date)}
          on.remove={remove_with_undo(dish.id, row.date)}
        />
        else => "{@table.cell_text(row, field)}"
      }
    }
  </data_table.Table>
  <data_table.Footer table={@table}/>
}

action remove_with_undo(id: Int, date: Date) {
  overlap if running

  removed = state.kitchen.dish(id)?.past.days.first_where(day => day.date == date) else return
  state.remove_day(id, date)
  if await toasts.show_with_button("Removed {locale.date(date)}", "Undo") {
    state.save_day(id, removed) catch refusal { toasts.show(words.refusal(refusal), kind: :error) }
  }
}

view DayButtons(date: Str, on.correct, on.remove) {
  <span class="day-buttons">
    <button class="ghost icon small" aria-label="Correct {date}" on.click={on.correct()}>
      <Icon name={icons.pencil}/>
    </button>
    <button class="ghost icon small" aria-label="Remove {date}" on.click={on.remove()}>
      <Icon name={icons.trash}/>
    </button>
  </span>
}
