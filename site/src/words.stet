// How the page writes its figures.
import locale
import ./state

pub fn money(cents: Int) -> Text { locale.money_minor(cents, state.kitchen.currency.code) }

pub fn tenths(count: Int) -> Text { locale.number(F64(count) / 10.0, decimals: 1) }

pub fn trays(count: Int) -> Text { count.with_noun("tray", "trays") }

pub fn portions(count: Int) -> Text { count.with_noun("portion", "portions") }
