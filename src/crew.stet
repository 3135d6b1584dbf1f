// Who is on a trial's crew.
import calls
import fields
import server/backend { Tx, User }
import ../share/pattern { Counts }
import ../share/team { main_team }
import ./access
import ./account
import ./roles { Role }
import ./placement { Placement }
import ./qualifying { Record }
import ./reports
import ./state { State }

pub data Handler { key id: Text, name: Text, is_me: Bool, days: Counts, qualifies: Bool }

pub Handler is fields.Fields

export query list(user: User, db: State, id: Text) -> List<Handler> {
  claim if succeeds {
    db.trials.row(id) is some(saved)
      and result.size == saved.crew.size
      and every i, shown in result {
        shown.id == saved.crew.keys()[i]
          and shown.qualifies == Record(db, id, saved).qualifies(shown.id)
      }
  }

  trial = access.visit(db, user, id).trial
  record = Record(db, id, trial)
  trial.crew.keys().map(handler_id => Handler {
    id: handler_id,
    name: account.name_of(db, handler_id),
    is_me: handler_id == user.id,
    days: record.days_worked(handler_id),
    qualifies: record.qualifies(handler_id),
  })
}

export mutation add(edit db: State, edit tx: Tx, id: Text, handler_ids: List<Text>) {
  var trial = access.supervised(db, tx, id)
  trial.check_unlocked()
  spec earlier = trial.crew
  for handler_id in handler_ids {
    invariant every member_id, placement in earlier { trial.crew.get(member_id) == placement }

    if tx.members.get(handler_id)?.role != Role.handler.rank() {
      fail calls.invalid("Only handlers can be put on a crew.")
    }

    if not trial.crew.has(handler_id) { trial.crew[handler_id] = Placement { first: main_team } }
  }

  db.trials.put(id, trial)
}

export mutation remove(edit db: State, edit tx: Tx, id: Text, handler_id: Text) {
  var trial = access.supervised(db, tx, id)
  trial.check_unlocked()
  if reports.has_unanswered_from(db, id, trial, handler_id) {
    fail calls.invalid(
      "They've reported a missing day. Answer that before you take them off the crew."
    )
  }

  if db.days_of(id).any(((_, day)) => day.workers.has(handler_id)) {
    fail calls.invalid("They have days on record, so they stay on the crew.")
  }

  trial.crew.swap_remove(handler_id)
  db.trials.put(id, trial)
}
