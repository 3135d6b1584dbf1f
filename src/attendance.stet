// Who worked each team's day.
import calls
import time { Date }
import server/backend { Tx, User }
import ../share/pattern { Pattern }
import ../share/team { Team, TeamId, main_team }
import ./access
import ./account
import ./namesakes
import ./qualifying { credit }
import ./reports
import ./state { State }
import ./trial { Day, Trial }

pub data RollLine { key id: Text, name: Text, is_me: Bool, has_worked: Bool, is_covering: Bool }

// `teams` are all that have a roll on this date.
pub data Roll { date: Date, team: Team, teams: List<Team>, pattern: Pattern, lines: List<RollLine> }

// If no team is chosen, it's the reader's own, or else the first that has this date.
export query roll(user: User, db: State, id: Text, date: Date, team: TeamId? = none) -> Roll {
  trial = access.visit(db, user, id).trial
  day = db.day(id, date)
  teams = trial.team_list().filter(it => day.patterns.has(it.id))
  own = teams.first_where(it => it.id == day.team_of(trial, user.id, date))
  shown =
    team else (own else teams.first())?.id else fail calls.not_found("That isn't a trial day.")
  members = trial.crew.keys().filter(handler_id => day.team_of(trial, handler_id, date) == shown)
  lines = members.map(handler_id => RollLine {
    id: handler_id,
    name: account.name_of(db, handler_id),
    is_me: handler_id == user.id,
    has_worked: day.workers.has(handler_id),
    is_covering: trial.own_team_of(handler_id, date) != shown,
  })

  Roll {
    date,
    team: Team { id: shown, name: trial.team_name(shown) },
    teams,
    pattern: day.checked_pattern(shown),
    lines,
  }
}

// This changes only the handlers that it names, so two supervisors can take one roll at once.
// `pattern` and `team` are those of the roll that the supervisor was shown.
export mutation record(
  edit db: State,
  edit tx: Tx,
  id: Text,
  date: Date,
  pattern: Pattern,
  handler_ids: List<Text>,
  has_worked: Bool,
  team: TeamId = main_team,
) {
  claim succeeds
    == (may_change_roll(old db, tx, id, date, team)
      and pattern_of(old db, id, date, team) == pattern
      and every named in handler_ids { is_on_roll(old db, id, date, team, named) })

  // The named handlers are ticked or unticked, and nobody else is.
  claim if succeeds {
    every anyone: Text {
      is_recorded(db, id, date, anyone)
        == if handler_ids.has(anyone) { has_worked } else { is_recorded(old db, id, date, anyone) }
    }
  }

  // An untick ends the named handlers' covers, and nothing else changes one.
  claim if succeeds {
    every anyone: Text {
      cover_of(db, id, date, anyone)
        == if handler_ids.has(anyone) and not has_worked {
          none
        } else {
          cover_of(old db, id, date, anyone)
        }
    }
  }

  claim changes_one_day(old db, db, (id, date))

  (trial, saved) = open_roll(db, tx, id, date, team)
  check_pattern(saved, team, pattern)
  var workers = saved.workers, covers = saved.covers
  for done, handler_id in handler_ids {
    invariant every anyone: Text {
      workers.has(anyone)
        == if handler_ids[..done].has(anyone) { has_worked } else { saved.workers.has(anyone) }
    }

    invariant every anyone: Text {
      covers.get(anyone)
        == if handler_ids[..done].has(anyone) and not has_worked {
          none
        } else {
          saved.covers.get(anyone)
        }
    }

    if not trial.crew.has(handler_id) { fail calls.invalid("That person isn't on this crew.") }
    if saved.team_of(trial, handler_id, date) != team {
      fail calls.invalid("That person is no longer on this roll. Check it, and try again.")
    }

    if has_worked {
      workers.add(handler_id)
    } else {
      workers.swap_remove(handler_id)
      covers.swap_remove(handler_id)
    }
  }

  db.days.put((id, date), Day { ..saved, workers, covers })
}

// Unticks whoever is on this roll by now, so it doesn't matter what the supervisor was shown.
export mutation clear(edit db: State, edit tx: Tx, id: Text, date: Date, team: TeamId) {
  claim succeeds == may_change_roll(old db, tx, id, date, team)
  claim if fails { identical(db, old db) }

  // Whoever was on this roll or covering for it is unticked, and nobody else's tick changes. So a
  // cover that's ended doesn't turn into a tick on the handler's own roll.
  claim if succeeds {
    every anyone: Text {
      is_recorded(db, id, date, anyone)
        == (is_recorded(old db, id, date, anyone)
          and not is_on_roll(old db, id, date, team, anyone)
          and cover_of(old db, id, date, anyone) != team)
    }
  }

  // The covers for this team end, and no other changes.
  claim if succeeds {
    every anyone: Text {
      covered = cover_of(old db, id, date, anyone)
      cover_of(db, id, date, anyone) == if covered == team { none } else { covered }
    }
  }

  claim changes_one_day(old db, db, (id, date))

  (trial, saved) = open_roll(db, tx, id, date, team)
  var workers = saved.workers, covers = saved.covers

  // Whoever covers is on the roll anyway, but the proofs can't assume that they're on the crew.
  workers.retain(handler_id => {
    saved.team_of(trial, handler_id, date) != team and saved.covers.get(handler_id) != team
  })

  covers.retain((_, covered) => covered != team)
  db.days.put((id, date), Day { ..saved, workers, covers })
}

// Ticks a handler from another team on this roll, which puts them in its team for this date alone.
export mutation add_cover(
  edit db: State,
  edit tx: Tx,
  id: Text,
  date: Date,
  pattern: Pattern,
  team: TeamId,
  handler_id: Text,
) {
  claim succeeds
    == (may_change_roll(old db, tx, id, date, team)
      and pattern_of(old db, id, date, team) == pattern
      and (old db).trials.row(id) is some(saved)
      and saved.teams.has(team)
      and saved.crew.get(handler_id) is some(placement)
      and placement.team_on(date) != team
      and (not is_recorded(old db, id, date, handler_id)
        or cover_of(old db, id, date, handler_id) == team)
      and not reports.awaits_answer(old db, id, saved, date, handler_id))

  // They're credited with this team's pattern, and nobody else's tick or cover changes.
  claim if succeeds { credit(db, id, handler_id, date) == (team, pattern) }
  claim every other: Text {
    if other != handler_id {
      is_recorded(db, id, date, other) == is_recorded(old db, id, date, other)
        and cover_of(db, id, date, other) == cover_of(old db, id, date, other)
    }
  }

  claim changes_one_day(old db, db, (id, date))

  // Nobody loses a day that they had earned, not even the one who covers.
  claim every anyone: Text {
    every any_date: Date {
      if credit(old db, id, anyone, any_date) is some(earned) {
        credit(db, id, anyone, any_date) == earned
      }
    }
  }

  (trial, saved) = open_roll(db, tx, id, date, team)
  check_pattern(saved, team, pattern)
  team_name = trial.team_name(team)
  current = saved.team_of(trial, handler_id, date)
    else fail calls.invalid("That person isn't on this crew.")
  name = namesakes.name_for_supervisor(db, tx, trial, handler_id)

  // A recorded day keeps its team, and so does one that has an unanswered report.
  if current != team and saved.workers.has(handler_id) {
    fail calls.invalid(
      "{name} is recorded as working in {trial.team_name(current)} on {date}. Untick them there first."
    )
  }

  if trial.own_team_of(handler_id, date) == team {
    fail calls.invalid("{team_name} is {name}'s own team on {date}, so they can't cover for it.")
  }

  if reports.is_unanswered(db, id, trial, date, handler_id) {
    fail calls.invalid("{name} has reported {date}. Answer that before you add them as cover.")
  }

  var workers = saved.workers, covers = saved.covers
  workers.add(handler_id)
  covers[handler_id] = team
  db.days.put((id, date), Day { ..saved, workers, covers })
}

// Returns the trial and the day if the caller may change this team's roll.
fn open_roll(db: State, tx: Tx, id: Text, date: Date, team: TeamId) -> (Trial, Day) {
  trial = access.supervised(db, tx, id)
  trial.check_running()
  trial.check_has_begun(date, tx.now)
  day = db.day(id, date)
  day.check_planned_for(team)
  (trial, day)
}

fn check_pattern(day: Day, team: TeamId, shown: Pattern) {
  planned = day.checked_pattern(team)
  if planned != shown {
    fail calls.invalid(
      "That day has been changed to the {planned.name} pattern. Check it, and try again."
    )
  }
}

// Whoever runs a trial that's under way may change the roll of a team's day that has begun.
spec fn may_change_roll(db: State, tx: Tx, id: Text, date: Date, team: TeamId) -> Bool {
  db.trials.row(id) is some(trial)
    and access.may_run(trial, tx)
    and trial.stage is :running
    and date <= trial.today(tx.now)
    and pattern_of(db, id, date, team) is not none
}

spec fn pattern_of(db: State, id: Text, date: Date, team: TeamId) -> Pattern? {
  (try db.days.row((id, date))).patterns.get(team)
}

spec fn is_recorded(db: State, id: Text, date: Date, handler_id: Text) -> Bool {
  db.days.row((id, date)) is some(day) and day.workers.has(handler_id)
}

spec fn cover_of(db: State, id: Text, date: Date, handler_id: Text) -> TeamId? {
  (try db.days.row((id, date))).covers.get(handler_id)
}

spec fn is_on_roll(db: State, id: Text, date: Date, team: TeamId, handler_id: Text) -> Bool {
  db.trials.row(id) is some(trial)
    and db.days.row((id, date)) is some(day)
    and day.team_of(trial, handler_id, date) == team
}

// The day keeps its patterns, and no other day, trial or table changes. A trial has the moves.
spec fn changes_one_day(before: State, after: State, key: (Text, Date)) -> Bool {
  after.days.row(key)?.patterns == before.days.row(key)?.patterns
    and after.days.differs_only_at(before.days, key)
    and identical(after, State { ..before, days: after.days })
}
