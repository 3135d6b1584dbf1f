// Who may see and do what. Queries and mutations get their rows from these functions, and don't
// test the user themselves.
import calls
import server/backend { Tx, User }
import server/private_rows { Private }
import ./roles { Role }
import ./state { State }
import ./trial { Trial }

// What someone is to one trial.
pub type Part = handler | supervisor

// A trial that the user may see, and their part in it.
pub check Visit {
  pub readonly id: Text,
  pub readonly trial: Trial,
  pub readonly user_id: Text,
  pub readonly part: Part,
}

// Someone who is promoted during a trial stays one of its handlers.
fn part_in(trial: Trial, user: User) -> Part? {
  if trial.crew.has(user.id) { return :handler }
  if user.role >= Role.supervisor.rank() { :supervisor } else { none }
}

const no_such_trial = "There's no such trial, or you aren't on its crew."

pub fn visit(db: State, user: User, id: Str) -> Visit {
  claim succeeds
    == (db.trials.get(id) is some(saved)
      and (saved.crew.has(user.id) or user.role >= Role.supervisor.rank()))

  trial = db.trials.get(id) else fail calls.not_found(no_such_trial)
  Visit {
    id,
    trial,
    user_id: user.id,
    part: part_in(trial, user) else fail calls.not_found(no_such_trial),
  }
}

// Every trial that the user may see, newest first.
pub fn visits(db: State, user: User) -> List<Visit> {
  claim every listed in result {
    identical(db.trials.row(listed.id), some(listed.trial))
      and listed.user_id == user.id
      and (listed.trial.crew.has(user.id) or user.role >= Role.supervisor.rank())
  }

  newest_first = db.trials.all().reversed().to_list()
  newest_first.filter_map(((id, trial)) => some(Visit {
    id,
    trial,
    user_id: user.id,
    part: try part_in(trial, user),
  }))
}

pub fn Visit.may_see_reports_by(self, handler_id: Str) -> Bool {
  @part is :supervisor or handler_id == @user_id
}

pub fn Visit.may_see_addresses(self) -> Bool { @part is :supervisor }

pub fn check_supervisor(tx: Tx) {
  if tx.role < Role.supervisor.rank() { fail calls.forbidden("Only a supervisor can do that.") }
}

pub spec fn may_run(trial: Trial, tx: Tx) -> Bool {
  tx.role >= Role.supervisor.rank() and not trial.crew.has(tx.user_id)
}

// Returns the trial if the caller may run it.
pub fn supervised(db: State, tx: Tx, id: Str) -> Trial {
  claim succeeds == (db.trials.row(id) is some(saved) and may_run(saved, tx))

  check_supervisor(tx)
  trial = db.trials.get(id) else fail calls.not_found(no_such_trial)
  if trial.crew.has(tx.user_id) {
    fail calls.forbidden("You're on this trial's crew, so another supervisor has to run it.")
  }

  trial
}

// A roll shows names, so renaming a handler edits the record of every trial whose crew they're on.
pub fn may_rename(db: State, tx: Tx, member_id: Text) -> Bool {
  claim result == every id: Text {
    if db.trials.row(id) is some(trial) and trial.crew.has(member_id) {
      trial.stage is :planning | :running and may_run(trial, tx)
    }
  }

  is_supervisor = tx.role >= Role.supervisor.rank()
  saved = db.trials.all().to_list()
  prove every row in saved { identical(db.trials.row(row.0), some(row.1)) }
  saved.all(((_, trial)) => {
    may_edit = is_supervisor and trial.is_unlocked() and not trial.crew.has(tx.user_id)
    may_edit or not trial.crew.has(member_id)
  })
}

// Returns the trial if this person is on its crew.
pub fn crewed(db: State, user_id: Str, id: Str) -> Trial {
  if db.trials.get(id) is some(trial) and trial.crew.has(user_id) { return trial }
  fail calls.not_found(no_such_trial)
}

// Returns none if the row is someone else's, whatever the user's role.
pub fn own<T: Copy + Owned>(user: User, stored: Private<T>) -> T? {
  claim if result is not none { stored.owner == user.id }

  copy (try stored.read(private_rows.read_as(user.id)))
}
