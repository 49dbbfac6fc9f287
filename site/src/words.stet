// How the page writes its figures and its refusals.
import locale
import ./history { DayFault, Refusal, max_days }
import ./lunch { LunchRefusal, RowFault }
import ./menu { Limits }
import ./spread { rounded }
import ./state

pub fn money(cents: Int) -> Text { locale.money_minor(cents, state.kitchen.currency.code) }

pub fn round_money(cents: Int) -> Text {
  locale.money(rounded(cents, 100), state.kitchen.currency.code, decimals: 0)
}

pub fn tenths(count: Int) -> Text { locale.number(F64(count) / 10.0, decimals: 1) }

pub fn trays(count: Int) -> Text { count.with_noun("tray", "trays") }

pub fn portions(count: Int) -> Text { count.with_noun("portion", "portions") }

pub fn portion_range(low: Int, high: Int) -> Text {
  if low == high { portions(high) } else { "{low.with_commas()} to {portions(high)}" }
}

pub fn days(count: Int) -> Text { count.with_noun("day", "days") }

pub fn minutes(count: Int) -> Text { count.with_noun("minute", "minutes") }

// What follows a count, if the menu rules it out.
pub fn mark(limits: Limits, count: Int) -> Text {
  if limits.allow(count) { "" } else { " (ruled out)" }
}

pub fn excess(over: Int) -> Text {
  "The least counts are {trays(over)} over the oven’s space. Lower one, or take a dish off the menu."
}

const not_yet = "That day hasn’t happened yet."

pub fn day_fault(fault: DayFault) -> Text {
  match fault {
    :incomplete => "Fill in the date, the diners, and either the portions or the share."
    :future_date => not_yet
    :sold_over_diners => "That’s more portions than there were diners."
  }
}

pub fn refusal(reason: Refusal) -> Text {
  match reason {
    :date_taken => "This dish already has a day with that date."
    :full => "A dish can have at most {days(max_days)}."
    :changed => "This day has changed since you opened it. Cancel to see how it stands now."
  }
}

pub fn lunch_refusal(reason: LunchRefusal) -> Text {
  match reason {
    :no_date => "Fill in the date."
    :future_date => not_yet
    :no_diners => "Fill in the diners who came."
    :nothing_filled => "Fill in the portions left for at least one dish."
    :nothing_cooked =>
      "A row with 0 trays is skipped. Fill in the portions left for a dish that was cooked."
    :bad_row(name, fault) => "{name}: {row_fault(fault)}"
  }
}

fn row_fault(fault: RowFault) -> Text {
  match fault {
    :off_menu =>
      "This dish is no longer on the menu. Leave its portions blank and unticked to skip it."
    :no_trays => "Fill in the trays that were cooked."
    :no_left => "Fill in the portions left, or untick “It ran out”."
    :left_over_cooked => "That’s more portions left than were cooked."
    :sold_over_diners => "That’s more portions sold than there were diners."
    :history(reason) => refusal(reason)
  }
}
