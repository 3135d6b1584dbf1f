// A trial's calendar: which pattern is worked on each date.
import calls
import time { Date }
import server/backend { Tx, User }
import ../share/pattern { Pattern }
import ./access
import ./reports
import ./state { Days, State }
import ./trial { Day }

pub data TrialDay { key date: Date, pattern: Pattern, worker_count: Int, i_worked: Bool }

// In date order.
export query list(user: User, db: State, id: Text) -> List<TrialDay> {
  db.days_of(access.visit(db, user, id).id).map(((key, day)) => TrialDay {
    date: key.1,
    pattern: day.pattern,
    worker_count: day.workers.size,
    i_worked: day.workers.has(user.id),
  })
}

// With no pattern, the days are taken out of the trial.
export mutation plan(
  edit db: State,
  edit tx: Tx,
  id: Text,
  pattern: Pattern?,
  first: Date,
  last: Date,
) {
  trial = access.supervised(db, tx, id)
  trial.check_unlocked()
  dates = stretch(first, last)
  if pattern is none
      and dates.first_where(it => reports.has_unanswered_on(db, id, trial, it)) is some(date) {
    fail calls.invalid("A handler has reported {date}. Answer that before you take the day out.")
  }

  replan(edit db.days, id, dates, pattern)
}

fn replan(edit days: Days, id: Text, dates: [Date], pattern: Pattern?) {
  claim is_replanned(old days, days, id)
  claim takes_out_only(old days, days, dates, pattern)

  for date in dates {
    invariant is_replanned(old days, days, id)
    invariant takes_out_only(old days, days, dates, pattern)

    saved = days.get((id, date))
    if saved?.pattern == pattern { continue }
    if saved is some(day) and not day.workers.is_empty() {
      fail calls.invalid(
        "People are recorded as working on {date}. To change that day, untick them first."
      )
    }

    if pattern is some(chosen) {
      days.put((id, date), Day { pattern: chosen })
    } else {
      days.remove((id, date))
    }
  }
}

// A change of plan stays within its trial, and never gives or takes a day of work.
spec fn is_replanned(before: Days, after: Days, id: Text) -> Bool {
  every key: (Text, Date) {
    identical(after.row(key), before.row(key))
      or (key.0 == id and is_unworked(before.row(key)) and is_unworked(after.row(key)))
  }
}

// A day only goes if it was chosen, and wasn't given a pattern.
spec fn takes_out_only(before: Days, after: Days, dates: [Date], pattern: Pattern?) -> Bool {
  every key: (Text, Date) {
    if before.row(key) is not none and after.row(key) is none {
      pattern is none and dates.has(key.1)
    }
  }
}

spec fn is_unworked(saved: Day?) -> Bool {
  if saved is some(day) { day.workers.is_empty() }
}

// This is far more than a rotation, and stops a mistyped year from filling the calendar.
const longest_stretch = 92

fn stretch(first: Date, last: Date) -> List<Date> {
  if last < first {
    fail calls.invalid("The last day can't be before the first.", field: "last")
  }

  if Int(last.day_number()) - first.day_number() >= longest_stretch {
    fail calls.invalid("Choose up to {longest_stretch} days at a time.", field: "last")
  }

  first.through(last)
}
