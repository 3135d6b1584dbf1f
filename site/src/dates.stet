// How the screens write dates.
import locale
import time { Date }

var this_year = time.date(Clock.now()).year

// As in "Mar 1". A date in another year says so, or a mistyped one would pass for this year's.
pub fn short_date(date: Date) -> Text {
  locale.date(date, if date.year == @this_year { :month_and_day } else { :medium })
}

// As in "Monday, Mar 1".
pub fn day_name(date: Date) -> Text { "{locale.date(date, :weekday)}, {short_date(date)}" }
