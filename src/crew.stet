// Who is on a trial's crew, and in which team.
import calls
import fields
import time { Date }
import server/backend { Now, Tx, User }
import ../share/pattern { Counts }
import ../share/team { TeamId, main_team }
import ./access
import ./account
import ./roles { Role }
import ./namesakes
import ./placement { Placement }
import ./qualifying { Outlook, Record }
import ./reports
import ./state { State }
import ./trial { Day, Trial }

pub data ShownMove { from: Date, team: Text }

// Teams are given by name, and `team` is the one that they're in today.
pub data Handler {
  key id: Text,
  name: Text,
  is_me: Bool,
  team: Text,
  first_team: Text,
  moves: List<ShownMove>,
  days: Counts,
  qualifies: Bool,
  outlook: Outlook?,
}

pub Handler is fields.Fields

export query list(user: User, now: Now, db: State, id: Text) -> List<Handler> {
  claim if succeeds {
    db.trials.row(id) is some(saved)
      and result.size == saved.crew.size
      and every i, shown in result {
        shown.id == saved.crew.keys()[i]
          and shown.qualifies == Record(db, id, saved).qualifies(shown.id)
          and shown.outlook == Record(db, id, saved).outlook(shown.id, saved.today(now))
      }
  }

  trial = access.visit(db, user, id).trial
  record = Record(db, id, trial)
  today = trial.today(now)
  trial.crew.map((handler_id, placement) => Handler {
    id: handler_id,
    name: account.name_of(db, handler_id),
    is_me: handler_id == user.id,
    team: trial.team_name(placement.team_on(today)),
    first_team: trial.team_name(placement.first),
    moves: placement.moves.map(move => ShownMove {
      from: move.from,
      team: trial.team_name(move.team),
    }),
    days: record.days_worked(handler_id),
    qualifies: record.qualifies(handler_id),
    outlook: record.outlook(handler_id, today),
  })
}

// Anyone who is already on the crew stays in their own teams.
export mutation add(
  edit db: State,
  edit tx: Tx,
  id: Text,
  handler_ids: List<Text>,
  team: TeamId = main_team,
) {
  var trial = access.supervised(db, tx, id)
  trial.check_unlocked()
  _ = trial.team_name(team)
  spec earlier = trial.crew
  for handler_id in handler_ids {
    invariant every member_id, placement in earlier { trial.crew.get(member_id) == placement }

    if tx.members.get(handler_id)?.role != Role.handler.rank() {
      fail calls.invalid("Only handlers can be put on a crew.")
    }

    if not trial.crew.has(handler_id) { trial.crew[handler_id] = Placement { first: team } }
  }

  db.trials.put(id, trial)
}

export mutation remove(edit db: State, edit tx: Tx, id: Text, handler_id: Text) {
  var trial = access.supervised(db, tx, id)
  trial.check_unlocked()
  if reports.has_unanswered_from(db, id, trial, handler_id) {
    fail calls.invalid(
      "They've reported a missing day. Answer that before you take them off the crew."
    )
  }

  if db.days_of(id).any(((_, day)) => day.workers.has(handler_id)) {
    fail calls.invalid("They have days on record, so they stay on the crew.")
  }

  trial.crew.swap_remove(handler_id)
  db.trials.put(id, trial)
}

// With no date, it's from the start.
export mutation move_to(
  edit db: State,
  edit tx: Tx,
  id: Text,
  handler_ids: List<Text>,
  team: TeamId,
  from: Date?,
) {
  trial = access.supervised(db, tx, id)
  trial.check_unlocked()
  _ = trial.team_name(team)
  days = db.days_of(id)
  var crew = trial.crew
  for handler_id in handler_ids {
    placement =
      trial.crew.get(handler_id) else fail calls.invalid("That person isn't on this crew.")
    moved = placement.moved(team, from)
    check_may_move(db, tx, trial, days, handler_id, moved)
    crew[handler_id] = moved
  }

  db.trials.put(id, Trial { ..trial, crew })
}

fn check_may_move(
  db: State,
  tx: Tx,
  trial: Trial,
  days: [((Text, Date), Day)],
  handler_id: Text,
  moved: Placement,
) {
  for ((id, date), day) in days {
    if trial.team_of(handler_id, date) == moved.team_on(date) { continue }
    if day.workers.has(handler_id) {
      name = namesakes.name_for_supervisor(db, tx, trial, handler_id)
      fail calls.invalid(
        "{name} is recorded as working on {date}, so their team that day can't change."
      )
    }

    if reports.is_unanswered(db, trial, (id, date, handler_id)) {
      name = namesakes.name_for_supervisor(db, tx, trial, handler_id)
      fail calls.invalid(
        "{name} has reported {date}. Answer that before you change their team that day."
      )
    }
  }
}
