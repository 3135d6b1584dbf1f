// How the screens write dates.
import locale
import time { Date }

// As in "Monday, Mar 1".
pub fn day_name(date: Date) -> Text {
  "{locale.date(date, :weekday)}, {locale.date(date, :month_and_day)}"
}
