// A trial's calendars: which pattern each team works on each date.
import calls
import time { Date }
import server/backend { Tx, User }
import ../share/pattern { Pattern }
import ../share/team { Team, TeamId }
import ./access
import ./qualifying { keeps_every_credit }
import ./reports
import ./state { Days, State }
import ./trial { Day, Trial }

// One team's day. It's the reader's own if they're in that team on that date.
pub data TrialDay {
  date: Date,
  team: Team,
  pattern: Pattern,
  has_members: Bool,
  worker_count: Int,
  is_mine: Bool,
  i_worked: Bool,
}

// Every team's days, by date and then by team.
export query list(user: User, db: State, id: Text) -> List<TrialDay> {
  trial = access.visit(db, user, id).trial
  teams = trial.team_list()
  db.days_of(id).flat_map((((_, date), day)) => {
    counts = worker_counts(trial, date, day)
    my_team = day.team_of(trial, user.id, date)
    teams.filter_map(team => some(TrialDay {
      date,
      team,
      pattern: try day.pattern_for(team.id),
      has_members: counts.has(team.id),
      worker_count: counts.get(team.id) else 0,
      is_mine: my_team == team.id,
      i_worked: my_team == team.id and day.workers.has(user.id),
    }))
  })
}

// How many are ticked in each team that has anybody in it on this date.
fn worker_counts(trial: Trial, date: Date, day: Day) -> Map<TeamId, Int> {
  var counts = Map<TeamId, Int>()
  for handler_id, placement in trial.crew {
    team = day.team_given(handler_id, placement.team_on(date))
    counts.get_or_insert(team, 0) += if day.workers.has(handler_id) { 1 } else { 0 }
  }

  counts
}

// With no pattern, the days are taken out. With no team, it's for all of them.
export mutation plan(
  edit db: State,
  edit tx: Tx,
  id: Text,
  pattern: Pattern?,
  first: Date,
  last: Date,
  team: TeamId? = none,
) {
  claim if succeeds { keeps_every_credit(old db, db) }

  trial = access.supervised(db, tx, id)
  trial.check_unlocked()
  dates = stretch(first, last)
  teams = chosen_or_all_teams(trial, team)
  if pattern is none
      and dates.first_where(it => reports.holds_day(db, id, trial, it, teams)) is some(date) {
    fail calls.invalid("A handler has reported {date}. Answer that before you take the day out.")
  }

  replan(edit db.days, id, trial, teams, dates, pattern)
}

fn chosen_or_all_teams(trial: Trial, chosen: TeamId?) -> List<TeamId> {
  team = chosen else return trial.teams.keys()
  trial.check_has_team(team)
  [team]
}

pub fn replan(
  edit days: Days,
  id: Text,
  trial: Trial,
  teams: [TeamId],
  dates: [Date],
  pattern: Pattern?,
) {
  claim is_replanned(old days, days, id, trial)
  claim takes_out_only(old days, days, teams, dates, pattern)

  for date in dates {
    invariant is_replanned(old days, days, id, trial)
    invariant takes_out_only(old days, days, teams, dates, pattern)

    saved = days.get((id, date)) else Day {}
    day = replanned(saved, teams, pattern)
    if not saved.keeps_patterns_in(day, trial, date) {
      fail calls.invalid(
        "People are recorded as working on {date}. To change that day, untick them first."
      )
    }

    if day == Day {} { days.remove((id, date)) } else if day != saved { days.put((id, date), day) }
  }
}

fn replanned(day: Day, teams: [TeamId], pattern: Pattern?) -> Day {
  claim identical(result, Day { ..day, patterns: result.patterns })
  claim every team: TeamId {
    result.patterns.get(team) == if teams.has(team) { pattern } else { day.patterns.get(team) }
  }

  var patterns = day.patterns
  for done, team in teams {
    invariant every other: TeamId {
      patterns.get(other)
        == if teams[..done].has(other) { pattern } else { day.patterns.get(other) }
    }

    if pattern is some(chosen) { patterns[team] = chosen } else { patterns.swap_remove(team) }
  }

  Day { ..day, patterns }
}

// A change of plan stays within its trial, and never gives, takes or alters a day of work.
spec fn is_replanned(before: Days, after: Days, id: Text, trial: Trial) -> Bool {
  every key: (Text, Date) {
    (was, now) = (before.row(key) else Day {}, after.row(key) else Day {})
    identical(after.row(key), before.row(key))
      or (key.0 == id
        and now.workers == was.workers
        and now.covers == was.covers
        and was.keeps_patterns_in(now, trial, key.1))
  }
}

// A team's day only goes if it was chosen, and wasn't given a pattern.
spec fn takes_out_only(
  before: Days,
  after: Days,
  teams: [TeamId],
  dates: [Date],
  pattern: Pattern?,
) -> Bool {
  every key: (Text, Date) {
    every team: TeamId {
      if before.row(key)?.pattern_for(team) is not none
          and after.row(key)?.pattern_for(team) is none {
        pattern is none and teams.has(team) and dates.has(key.1)
      }
    }
  }
}

// This is far more than a rotation, and stops a mistyped year from filling the calendar.
const longest_stretch = 92

fn stretch(first: Date, last: Date) -> List<Date> {
  if last < first {
    fail calls.invalid("The last day can't be before the first.", field: "last")
  }

  if Int(last.day_number()) - first.day_number() >= longest_stretch {
    fail calls.invalid("Choose up to {longest_stretch} days at a time.", field: "last")
  }

  first.through(last)
}
