// Today's date, by the device's own clock and time zone.
import locale
import time { Date }

pub fn today() -> Date {
  locale.local_date(Clock.now()) else panic("the device knows its date")
}
