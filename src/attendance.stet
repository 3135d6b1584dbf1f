// Who worked each team's day.
import calls
import time { Date }
import server/backend { Tx, User }
import ../share/pattern { Pattern }
import ../share/team { Team, TeamId, main_team }
import ./access
import ./account
import ./state { State }

pub data RollLine { key id: Text, name: Text, is_me: Bool, has_worked: Bool }

// `teams` are all that have a roll on this date.
pub data Roll { date: Date, team: Team, teams: List<Team>, pattern: Pattern, lines: List<RollLine> }

// If no team is chosen, it's the reader's own, or else the first that has this date.
export query roll(user: User, db: State, id: Text, date: Date, team: TeamId? = none) -> Roll {
  trial = access.visit(db, user, id).trial
  day = db.day(id, date)
  teams = trial.team_list().filter(it => day.patterns.has(it.id))
  own = teams.first_where(it => it.id == trial.team_of(user.id, date))
  shown =
    team else (own else teams.first())?.id else fail calls.not_found("That isn't a trial day.")
  members = trial.crew.keys().filter(handler_id => trial.team_of(handler_id, date) == shown)
  lines = members.map(handler_id => RollLine {
    id: handler_id,
    name: account.name_of(db, handler_id),
    is_me: handler_id == user.id,
    has_worked: day.workers.has(handler_id),
  })

  Roll {
    date,
    team: Team { id: shown, name: trial.team_name(shown) },
    teams,
    pattern: day.checked_pattern(shown),
    lines,
  }
}

// This changes only the handlers that it names, so two supervisors can take one roll at once.
// `pattern` and `team` are those of the roll that the supervisor was shown.
export mutation record(
  edit db: State,
  edit tx: Tx,
  id: Text,
  date: Date,
  pattern: Pattern,
  handler_ids: List<Text>,
  has_worked: Bool,
  team: TeamId = main_team,
) {
  claim succeeds
    == ((old db).trials.row(id) is some(saved)
      and access.may_run(saved, tx)
      and saved.stage is :running
      and date <= saved.today(tx.now)
      and (old db).days.row((id, date))?.pattern_for(team) == pattern
      and every named in handler_ids { saved.team_of(named, date) == team })

  // The named handlers are ticked or unticked, and nobody else is.
  claim if succeeds {
    every anyone: Text {
      is_recorded(db, id, date, anyone)
        == if handler_ids.has(anyone) { has_worked } else { is_recorded(old db, id, date, anyone) }
    }
  }

  // The day keeps its patterns, and no other day, trial or table changes.
  claim db.days.row((id, date))?.patterns == (old db).days.row((id, date))?.patterns
  claim db.days.differs_only_at((old db).days, (id, date))
  claim identical(db, State { ..old db, days: db.days })

  trial = access.supervised(db, tx, id)
  trial.check_running()
  trial.check_has_begun(date, tx.now)
  var day = db.day(id, date)
  planned = day.checked_pattern(team)
  if planned != pattern {
    fail calls.invalid(
      "That day has been changed to the {planned.name} pattern. Check it, and try again."
    )
  }

  for done, handler_id in handler_ids {
    invariant every anyone: Text {
      day.workers.has(anyone)
        == if handler_ids[..done].has(anyone) {
          has_worked
        } else {
          is_recorded(db, id, date, anyone)
        }
    }

    if not trial.crew.has(handler_id) { fail calls.invalid("That person isn't on this crew.") }
    if trial.team_of(handler_id, date) != team {
      fail calls.invalid("That person is no longer on this roll. Check it, and try again.")
    }

    if has_worked { day.workers.add(handler_id) } else { day.workers.swap_remove(handler_id) }
  }

  db.days.put((id, date), day)
}

spec fn is_recorded(db: State, id: Text, date: Date, handler_id: Text) -> Bool {
  db.days.row((id, date)) is some(day) and day.workers.has(handler_id)
}
