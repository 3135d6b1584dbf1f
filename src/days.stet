// A trial's calendar: which pattern is worked on each date.
import calls
import time { Date }
import server/backend { Tx, User }
import ../share/pattern { Pattern }
import ../share/team { TeamId, main_team }
import ./access
import ./reports
import ./state { Days, State }
import ./trial { Day, Trial }

pub data TrialDay { key date: Date, pattern: Pattern, worker_count: Int, i_worked: Bool }

// In date order.
export query list(user: User, db: State, id: Text) -> List<TrialDay> {
  db.days_of(access.visit(db, user, id).id).map(((key, day)) => TrialDay {
    date: key.1,
    pattern: day.checked_pattern(main_team),
    worker_count: day.workers.size,
    i_worked: day.workers.has(user.id),
  })
}

// With no pattern, the days are taken out of the trial.
export mutation plan(
  edit db: State,
  edit tx: Tx,
  id: Text,
  pattern: Pattern?,
  first: Date,
  last: Date,
) {
  trial = access.supervised(db, tx, id)
  trial.check_unlocked()
  dates = stretch(first, last)
  teams = trial.teams.keys()
  if pattern is none
      and dates.first_where(it => reports.has_unanswered_on(db, id, trial, it, teams))
        is some(date) {
    fail calls.invalid("A handler has reported {date}. Answer that before you take the day out.")
  }

  replan(edit db.days, id, trial, teams, dates, pattern)
}

pub fn replan(
  edit days: Days,
  id: Text,
  trial: Trial,
  teams: [TeamId],
  dates: [Date],
  pattern: Pattern?,
) {
  claim is_replanned(old days, days, id, trial)
  claim takes_out_only(old days, days, teams, dates, pattern)

  for date in dates {
    invariant is_replanned(old days, days, id, trial)
    invariant takes_out_only(old days, days, teams, dates, pattern)

    saved = days.get((id, date)) else Day {}
    day = replanned(saved, teams, pattern)
    if not saved.keeps_patterns_in(day, trial, date) {
      fail calls.invalid(
        "People are recorded as working on {date}. To change that day, untick them first."
      )
    }

    if day == Day {} { days.remove((id, date)) } else if day != saved { days.put((id, date), day) }
  }
}

fn replanned(day: Day, teams: [TeamId], pattern: Pattern?) -> Day {
  var patterns = day.patterns
  for team in teams {
    if pattern is some(chosen) { patterns[team] = chosen } else { patterns.swap_remove(team) }
  }

  Day { ..day, patterns }
}

// A change of plan stays within its trial, and never gives, takes or alters a day of work.
spec fn is_replanned(before: Days, after: Days, id: Text, trial: Trial) -> Bool {
  every key: (Text, Date) {
    (was, now) = (before.row(key) else Day {}, after.row(key) else Day {})
    identical(after.row(key), before.row(key))
      or (key.0 == id and now.workers == was.workers and was.keeps_patterns_in(now, trial, key.1))
  }
}

// A team's day only goes if it was chosen, and wasn't given a pattern.
spec fn takes_out_only(
  before: Days,
  after: Days,
  teams: [TeamId],
  dates: [Date],
  pattern: Pattern?,
) -> Bool {
  every key: (Text, Date) {
    every team: TeamId {
      if before.row(key)?.pattern_for(team) is not none
          and after.row(key)?.pattern_for(team) is none {
        pattern is none and teams.has(team) and dates.has(key.1)
      }
    }
  }
}

// This is far more than a rotation, and stops a mistyped year from filling the calendar.
const longest_stretch = 92

fn stretch(first: Date, last: Date) -> List<Date> {
  if last < first {
    fail calls.invalid("The last day can't be before the first.", field: "last")
  }

  if Int(last.day_number()) - first.day_number() >= longest_stretch {
    fail calls.invalid("Choose up to {longest_stretch} days at a time.", field: "last")
  }

  first.through(last)
}
