// Closing a ballot and publishing its count.
import calls
import server/backend { Tx }
import ./access
import ./counting { count_votes }
import ./qualifying { Record }
import ./state { State, Votes }
import ./trial { Trial }

pub fn everyone_has_voted(db: State, id: Text, trial: Trial) -> Bool {
  claim result == every handler_id: Text {
    if Record(db, id, trial).qualifies(handler_id) { db.votes.row((id, handler_id)) is not none }
  }

  Record(db, id, trial).voters().all(handler_id => db.votes.has((id, handler_id)))
}

pub fn publish_result(edit db: State, id: Text, trial: Trial) {
  db.trials.put(id, Trial { ..trial, stage: :decided(count_votes(db.votes, id)) })
}

export mutation close_early(edit db: State, edit tx: Tx, id: Text) {
  claim succeeds
    == ((old db).trials.row(id) is some(saved)
      and access.may_run(saved, tx)
      and saved.stage is :voting(end)
      and (tx.now >= end.closes_at or everyone_has_voted(old db, id, saved)))
  claim if succeeds { db.trials.row(id)?.stage is some(:decided(_)) }

  trial = access.supervised(db, tx, id)
  if tx.now < trial.deadline().closes_at and not everyone_has_voted(db, id, trial) {
    fail calls.invalid("The ballot stays open until its deadline, unless everyone has voted.")
  }

  publish_result(edit db, id, trial)
}

// The server runs this when a ballot's time is up.
pub fn close_at_deadline(edit db: State, edit tx: Tx, id: Str) {
  claim if (old db).trials.row(id)?.stage is some(:voting(end)) and tx.now >= end.closes_at {
    db.trials.row(id)?.stage is some(:decided(_))
  }

  trial = db.trials.get(id) else panic("a row that's due is there")
  if trial.stage is :voting(deadline) and tx.now >= deadline.closes_at {
    publish_result(edit db, id, trial)
  }
}
