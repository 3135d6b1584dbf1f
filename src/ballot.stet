// Opening a trial's ballot, and voting in it.
import calls { Seen }
import time { Date }
import server/backend { Tx, User }
import server/private_rows { Private }
import ../share/pattern { Pattern }
import ./access
import ./qualifying { Record }
import ./reports
import ./state { State }
import ./trial { Deadline, Trial }

// All that anyone is told about the votes while the ballot is open.
pub data Paper { turnout: Int, my_vote: Pattern? }

export query paper(user: User, db: State, id: Text) -> Paper {
  visit = access.visit(db, user, id)
  Paper { turnout: db.votes.count_under(visit.id), my_vote: own_vote(db, user, id) }
}

fn own_vote(db: State, user: User, id: Str) -> Pattern? {
  access.own(user, try db.votes.get((id, user.id)))
}

// Opening locks the record, so `voter_ids` have to be the handlers that the supervisor saw qualify.
export mutation open(
  edit db: State,
  edit tx: Tx,
  id: Text,
  voter_ids: Seen<List<Text>>,
  last_day: Date,
) {
  claim if succeeds {
    (old db).trials.row(id) is some(saved)
      and db.trials.row(id)?.stage is some(:voting(end))
      and end.last_day == last_day
      and is_end_of_day(saved, end)
  }

  trial = access.supervised(db, tx, id)
  trial.check_running()
  if reports.any_unanswered(db, id, trial, (_, _) => true) {
    fail calls.invalid(
      "A handler has reported a missing day. Answer that before you open the ballot."
    )
  }

  voters = Record(db, id, trial).voters()
  voter_ids.check_unchanged(
    voters,
    message: "Who qualifies has just changed. Check the list, and try again.",
  )
  if voters.is_empty() { fail calls.invalid("Nobody has qualified yet.") }
  db.trials.put(id, Trial {
    ..trial,
    stage: :voting(deadline(trial, tx.now, last_day)),
    disabled_voters: voters.filter(voter_id => tx.members.get(voter_id)?.disabled == true),
  })
}

// A deadline can't be moved, so a mistyped one mustn't hold up the result for long.
const longest_ballot = 30

fn deadline(trial: Trial, now: Moment, last_day: Date) -> Deadline {
  claim if succeeds { result.last_day == last_day and is_end_of_day(trial, result) }

  days_ahead = Int(last_day.day_number()) - trial.today(now).day_number()
  if not (1 <= days_ahead <= longest_ballot) {
    fail calls.invalid(
      "Choose a day from tomorrow to {longest_ballot} days ahead.",
      field: "last_day",
    )
  }

  day_after = last_day.plus_days(1) else panic("it's within a month of today")
  Deadline { last_day, closes_at: trial.zone().start_of_day(day_after) }
}

// A ballot closes as its last day ends at the airport, and no sooner, however the clocks change.
// The zone library promises nothing at the calendar's two ends.
spec fn is_end_of_day(trial: Trial, end: Deadline) -> Bool {
  if 0 < end.last_day.year < 9998 {
    trial.today(end.closes_at) > end.last_day and every earlier: Moment {
      if earlier < end.closes_at { trial.today(earlier) <= end.last_day }
    }
  }
}

// A second vote replaces the first, so that a slip, or a vote cast while someone was watching, can
// be put right.
export mutation vote(edit db: State, edit tx: Tx, id: Text, choice: Pattern) {
  claim succeeds
    == ((old db).trials.row(id) is some(trial)
      and trial.crew.has(tx.user_id)
      and trial.stage is :voting(end)
      and tx.now < end.closes_at
      and Record(old db, id, trial).qualifies(tx.user_id))

  // It's saved as the choice that was made, and nothing else changes.
  claim if succeeds {
    db.votes.row((id, tx.user_id)) == Private(tx.user_id, choice)
  }

  claim db.votes.differs_only_at((old db).votes, (id, tx.user_id))
  claim identical(db, State { ..old db, votes: db.votes })

  check_may_vote(Record(db, id, access.crewed(db, tx.user_id, id)), tx.user_id, tx.now)
  db.votes.put((id, tx.user_id), Private(tx.user_id, choice))
}

// The rules would hold if every vote were refused, so this claims exactly when one is accepted.
fn check_may_vote(record: Record, handler_id: Str, now: Moment) {
  claim succeeds
    == (record.trial.stage is :voting(end) and now < end.closes_at and record.qualifies(handler_id))

  if now >= record.trial.deadline().closes_at { fail calls.invalid("The ballot has closed.") }
  if not record.qualifies(handler_id) {
    fail calls.forbidden("You haven't worked enough days under each pattern to vote.")
  }
}
