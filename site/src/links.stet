// The addresses of calendars and rolls. With no team in one, a handler is shown their own days.
import time { Date }
import ./calendars { Calendar }

pub fn calendar_link(id: Str, calendar: Calendar) -> Href {
  match calendar {
    :own_days => "/trials/{id}/days"
    :team(team) => "/trials/{id}/days?team={team}"
  }
}

pub fn roll_link(id: Str, date: Date, calendar: Calendar) -> Href {
  match calendar {
    :own_days => "/trials/{id}/days/{date}"
    :team(team) => "/trials/{id}/days/{date}?team={team}"
  }
}
