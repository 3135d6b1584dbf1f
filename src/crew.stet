// Who is on a trial's crew, and in which team.
import calls
import fields
import time { Date }
import server/backend { Now, Tx, User }
import ../share/pattern { Counts }
import ../share/team { TeamId, main_team }
import ./access
import ./account
import ./roles { Role }
import ./namesakes
import ./placement { Placement, is_from }
import ./qualifying { Outlook, Record, keeps_every_credit }
import ./reports
import ./state { State }
import ./trial { Day, Trial }

pub data ShownMove { from: Date, team: Text }

// Teams are given by name, and `team` is the one that they're in today.
pub data Handler {
  key id: Text,
  name: Text,
  is_me: Bool,
  team: Text,
  first_team: Text,
  moves: List<ShownMove>,
  days: Counts,
  qualifies: Bool,
  outlook: Outlook?,
}

pub Handler is fields.Fields

export query list(user: User, now: Now, db: State, id: Text) -> List<Handler> {
  claim if succeeds {
    db.trials.row(id) is some(saved)
      and result.size == saved.crew.size
      and every i, shown in result {
        shown.id == saved.crew.keys()[i]
          and shown.qualifies == Record(db, id, saved).qualifies(shown.id)
          and shown.outlook == Record(db, id, saved).outlook(shown.id, saved.today(now))
      }
  }

  trial = access.visit(db, user, id).trial
  record = Record(db, id, trial)
  today = trial.today(now)
  day = db.days.get((id, today)) else Day {}
  trial.crew.map((handler_id, placement) => Handler {
    id: handler_id,
    name: account.name_of(db, handler_id),
    is_me: handler_id == user.id,
    team: trial.team_name(day.team_given(handler_id, placement.team_on(today))),
    first_team: trial.team_name(placement.first),
    moves: placement.moves.map(move => ShownMove {
      from: move.from,
      team: trial.team_name(move.team),
    }),
    days: record.days_worked(handler_id),
    qualifies: record.qualifies(handler_id),
    outlook: record.outlook(handler_id, today),
  })
}

// Anyone who is already on the crew stays in their own teams.
export mutation add(
  edit db: State,
  edit tx: Tx,
  id: Text,
  handler_ids: List<Text>,
  team: TeamId = main_team,
) {
  var trial = access.supervised(db, tx, id)
  trial.check_unlocked()
  trial.check_has_team(team)
  spec earlier = trial.crew
  for handler_id in handler_ids {
    invariant every member_id, placement in earlier { trial.crew.get(member_id) == placement }
    invariant every member_id, placement in trial.crew {
      earlier.get(member_id) == placement or placement == Placement { first: team }
    }

    if tx.members.get(handler_id)?.role != Role.handler.rank() {
      fail calls.invalid("Only handlers can be put on a crew.")
    }

    if not trial.crew.has(handler_id) { trial.crew[handler_id] = Placement { first: team } }
  }

  db.trials.put(id, trial)
}

export mutation remove(edit db: State, edit tx: Tx, id: Text, handler_id: Text) {
  var trial = access.supervised(db, tx, id)
  trial.check_unlocked()
  if reports.any_unanswered(db, id, trial, (_, sender_id) => sender_id == handler_id) {
    fail calls.invalid(
      "They've reported a missing day. Answer that before you take them off the crew."
    )
  }

  if db.days_of(id).any(((_, day)) => day.workers.has(handler_id)) {
    fail calls.invalid("They have days on record, so they stay on the crew.")
  }

  trial.crew.swap_remove(handler_id)
  db.trials.put(id, trial)
}

// With no date, it's from the start.
export mutation move_to(
  edit db: State,
  edit tx: Tx,
  id: Text,
  handler_ids: List<Text>,
  team: TeamId,
  from: Date?,
) {
  claim if succeeds { keeps_every_credit(old db, db) }
  claim if succeeds {
    (old db).trials.row(id) is some(was)
      and db.trials.row(id) is some(now)
      and is_moved(was, now, handler_ids, team, from)
  }

  trial = access.supervised(db, tx, id)
  trial.check_unlocked()
  trial.check_has_team(team)
  next = Trial { ..trial, crew: moved_crew(trial.crew, handler_ids, team, from) }
  check_fixed_days(db, tx, id, trial, next, handler_ids)
  db.trials.put(id, next)
}

// Those who are named have that as their own team from then on, and nobody's changes otherwise.
spec fn is_moved(was: Trial, now: Trial, handler_ids: [Text], team: TeamId, from: Date?) -> Bool {
  every anyone: Text {
    every date: Date {
      now.own_team_of(anyone, date)
        == if handler_ids.has(anyone) and is_from(date, from) {
          some(team)
        } else {
          was.own_team_of(anyone, date)
        }
    }
  }
}

fn moved_crew(
  crew: Map<Text, Placement>,
  handler_ids: [Text],
  team: TeamId,
  from: Date?,
) -> Map<Text, Placement> {
  claim if succeeds { has_moved(crew, result, handler_ids, team, from) }

  var moved = copy crew
  for done, handler_id in handler_ids {
    invariant has_moved(crew, moved, handler_ids[..done], team, from)

    placement = crew.get(handler_id) else fail calls.invalid("That person isn't on this crew.")
    moved[handler_id] = placement.moved(team, from)
  }

  moved
}

spec fn has_moved(
  was: Map<Text, Placement>,
  now: Map<Text, Placement>,
  handler_ids: [Text],
  team: TeamId,
  from: Date?,
) -> Bool {
  every anyone: Text {
    if handler_ids.has(anyone) {
      was.get(anyone) is some(earlier)
        and now.get(anyone) is some(later)
        and later.is_move_of(earlier, team, from)
    } else {
      identical(now.get(anyone), was.get(anyone))
    }
  }
}

fn check_fixed_days(db: State, tx: Tx, id: Text, trial: Trial, next: Trial, handler_ids: [Text]) {
  claim succeeds == every handler_id in handler_ids {
    every date: Date { keeps_if_fixed(db, id, trial, next, handler_id, date) }
  }

  days = db.days_of(id)
  for done, handler_id in handler_ids {
    invariant every checked in handler_ids[..done] {
      every date: Date { keeps_if_fixed(db, id, trial, next, checked, date) }
    }

    for at, ((_, date), day) in days {
      invariant every row in days[..at] { keeps_if_fixed(db, id, trial, next, handler_id, row.0.1) }

      if day.team_of(next, handler_id, date) == day.team_of(trial, handler_id, date) { continue }
      if day.workers.has(handler_id) {
        name = namesakes.name_for_supervisor(db, tx, trial, handler_id)
        fail calls.invalid(
          "{name} is recorded as working on {date}, so their team that day can't change."
        )
      }

      if reports.is_unanswered(db, id, trial, date, handler_id) {
        name = namesakes.name_for_supervisor(db, tx, trial, handler_id)
        fail calls.invalid(
          "{name} has reported {date}. Answer that before you change their team that day."
        )
      }
    }
  }
}

// A handler's team is fixed on each date where they're recorded or have an unanswered report. If
// they were covering, it doesn't depend on their own.
spec fn keeps_if_fixed(
  db: State,
  id: Text,
  trial: Trial,
  next: Trial,
  handler_id: Text,
  date: Date,
) -> Bool {
  if db.days.row((id, date)) is some(day) and day.workers.has(handler_id) {
    day.team_of(next, handler_id, date) == day.team_of(trial, handler_id, date)
  } else if reports.awaits_answer(db, id, trial, date, handler_id) {
    next.own_team_of(handler_id, date) == trial.own_team_of(handler_id, date)
  }
}
