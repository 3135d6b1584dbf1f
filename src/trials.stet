// Setting up a trial, starting it and calling it off.
import calls { Edit, Seen }
import time { Date }
import tzdata
import server/backend { Now, Staff, Tx, User }
import ../share/team { Team }
import ../share/terms { Terms }
import ../share/pattern { Counts }
import ./access { Part, Visit }
import ./account
import ./qualifying { Record }
import ./roles { Role }
import ./state { State }
import ./trial { Stage, Trial }

// A trial as one person sees it.
pub data Summary {
  key id: Text,
  terms: Terms,
  stage: Stage,
  is_locked: Bool,
  today: Date,
  teams: List<Team>,
  crew_size: Int,
  qualified_count: Int,
  part: Part,
  may_edit: Bool,
  my_days: Counts,
  i_qualify: Bool,
  disabled_voters: List<Voter>,
}

pub data Voter { id: Text, name: Text }

fn summary(db: State, visit: Visit, now: Moment) -> Summary {
  claim shows(result, db, visit.id, visit.trial, visit.user_id)

  trial = visit.trial
  record = Record(db, visit.id, trial)
  Summary {
    id: visit.id,
    terms: trial.terms,
    stage: trial.stage,
    is_locked: not trial.is_unlocked(),
    today: trial.today(now),
    teams: trial.team_list(),
    crew_size: trial.crew.size,
    qualified_count: record.voters().size,
    part: visit.part,
    may_edit: visit.part is :supervisor and trial.is_unlocked(),
    my_days: record.days_worked(visit.user_id),
    i_qualify: record.qualifies(visit.user_id),
    disabled_voters: trial.disabled_voters.map(id => Voter { id, name: account.name_of(db, id) }),
  }
}

// The result and the disabled voters are the saved ones, and each who qualified is counted once.
spec fn shows(shown: Summary, db: State, id: Text, trial: Trial, user_id: Text) -> Bool {
  record = Record(db, id, trial)
  shown.stage == trial.stage
    and shown.qualified_count == trial.crew.keys().count(handler_id => record.qualifies(handler_id))
    and shown.i_qualify == record.qualifies(user_id)
    and shown.disabled_voters.map(voter => voter.id) == trial.disabled_voters
}

export query list(user: User, now: Now, db: State) -> List<Summary> {
  claim if succeeds {
    every shown in result {
      db.trials.row(shown.id) is some(trial)
        and (trial.crew.has(user.id) or user.role >= Role.supervisor.rank())
        and shows(shown, db, shown.id, trial, user.id)
    }
  }

  access.visits(db, user).map(visit => summary(db, visit, now))
}

export query one(user: User, now: Now, db: State, id: Text) -> Summary {
  claim if succeeds {
    db.trials.row(id) is some(trial) and shows(result, db, id, trial, user.id)
  }

  summary(db, access.visit(db, user, id), now)
}

export query zones(_: Staff) -> List<Text> { tzdata.names() }

fn check_zone(terms: Terms) {
  if tzdata.load(terms.zone) is none { fail calls.invalid("Choose the airport's time zone.") }
}

export mutation create(edit db: State, edit tx: Tx, terms: Terms) -> Text {
  access.check_supervisor(tx)
  check_zone(terms)
  id = tx.new_id()
  db.trials.insert(id, Trial { terms })
  id
}

export mutation amend(edit db: State, edit tx: Tx, id: Text, change: Edit<Terms>) -> Terms {
  trial = access.supervised(db, tx, id)
  if trial.stage is not :planning {
    fail calls.invalid("The terms can only be changed while the trial is being planned.")
  }

  terms = change.over(trial.terms)
  check_zone(terms)
  db.trials.put(id, Trial { ..trial, terms })
  terms
}

// Starting fixes the terms, so they have to be the ones that the supervisor saw.
export mutation start(edit db: State, edit tx: Tx, id: Text, agreed: Seen<Terms>) {
  trial = access.supervised(db, tx, id)
  if trial.stage is not :planning {
    fail calls.invalid("This trial has already been started or called off.")
  }

  agreed.check_unchanged(trial.terms)
  db.trials.put(id, Trial { ..trial, stage: :running })
}

export mutation call_off(edit db: State, edit tx: Tx, id: Text) {
  trial = access.supervised(db, tx, id)
  trial.check_unlocked()
  db.trials.put(id, Trial { ..trial, stage: :called_off })
}
