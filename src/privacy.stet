// Proves that no query's reply or refusal gives away a note, a vote or a report. Nothing calls this
// code. A secret's proof asks twice, changing the secret in between, and compares what's sent.
import calls { CallError }
import error
import time { Date }
import server/backend { Now, User }
import server/private_rows { Private }
import ../share/note { Note }
import ../share/team { TeamId }
import ./access
import ./account
import ./attendance
import ./ballot
import ./crew
import ./days
import ./notes
import ./reports
import ./roles { Role }
import ./state { State, Votes }
import ./trial { Report }
import ./trials

// Every query that takes the State, with its arguments. Add a case for each new one.
pub type Query =
  | my_name
  | trial_list
  | one_trial(id: Text)
  | crew_list(id: Text)
  | day_list(id: Text)
  | roll(id: Text, date: Date, team: TeamId?)
  | diary(id: Text)
  | paper(id: Text)
  | report_list(id: Text)

type Reply =
  | name(Text)
  | trial_list(List<trials.Summary>)
  | one_trial(trials.Summary)
  | crew_list(List<crew.Handler>)
  | day_list(List<days.TrialDay>)
  | roll(attendance.Roll)
  | diary(List<notes.Entry>)
  | paper(ballot.Paper)
  | report_list(List<reports.MissingDay>)
  | refused(CallError)
  | failed(error.Error)

fn run(query: Query, user: User, now: Now, db: State) -> Reply {
  match query {
    :my_name => :name(account.my_name(user, db))
    :trial_list => :trial_list(trials.list(user, now, db))
    :one_trial(id) => :one_trial(trials.one(user, now, db, id))
    :crew_list(id) => :crew_list(crew.list(user, now, db, id))
    :day_list(id) => :day_list(days.list(user, db, id))
    :roll(id, date, team) => :roll(attendance.roll(user, db, id, date, team))
    :diary(id) => :diary(notes.diary(user, now, db, id))
    :paper(id) => :paper(ballot.paper(user, db, id))
    :report_list(id) => :report_list(reports.list(user, db, id))
  }
}

fn reply_to(query: Query, user: User, now: Now, db: State) -> Reply {
  run(query, user, now, db) catch refusal {
    match refusal {
      CallError(reason) => :refused(reason)
      error.Error(reason) => :failed(reason)
    }
  }
}

// Any other votes give the same replies, if they have the same turnouts and the user's own vote.
pub fn votes_are_hidden(
  edit db: State,
  query: Query,
  user: User,
  now: Now,
  take other: Votes,
) -> ProofOnly<Bool> fails nothing {
  proved require every id: Text {
    other.count_under(id) == db.votes.count_under(id)
      and identical(other.row((id, user.id)), db.votes.row((id, user.id)))
  }

  claim result

  before = reply_to(query, user, now, db)
  db.votes = other
  after = reply_to(query, user, now, db)
  proof_only(identical(before, after))
}

// Writing, changing or deleting a note changes no reply to anyone but its author.
pub fn a_note_is_hidden(
  edit db: State,
  query: Query,
  user: User,
  now: Now,
  key: (Text, Text, Date),
  other: Private<Note>?,
) -> ProofOnly<Bool> fails nothing {
  claim result

  (author_id, _, _) = key
  if user.id == author_id { return proof_only(true) }
  before = reply_to(query, user, now, db)
  spec earlier = db
  if other is some(note) { db.notes.put(key, note) } else { db.notes.remove(key) }
  if query is :diary(id) {
    proof same_members_sorted(
      notes.written_by(earlier, user.id, id),
      notes.written_by(db, user.id, id),
      (a, b) => a.0 < b.0,
    )
  }

  after = reply_to(query, user, now, db)
  proof_only(identical(before, after))
}

// Sending or declining a report changes no reply, except to its sender and whoever runs the trial.
pub fn a_report_is_hidden(
  edit db: State,
  query: Query,
  user: User,
  now: Now,
  key: (Text, Date, Text),
  other: Report,
) -> ProofOnly<Bool> fails nothing {
  claim result

  (trial_id, _, sender_id) = key
  is_on_crew = db.trials.get(trial_id) is some(trial) and trial.crew.has(user.id)
  runs_trial = user.role >= Role.supervisor.rank() and not is_on_crew
  if user.id == sender_id or runs_trial { return proof_only(true) }
  before = reply_to(query, user, now, db)
  spec earlier = db
  db.reports.put(key, other)
  if query is :report_list(id)
      and (some(access.visit(db, user, id)) catch _ { none }) is some(visit) {
    proof same_members_sorted(
      reports.visible_to(earlier, visit),
      reports.visible_to(db, visit),
      (a, b) => a.precedes(b),
    )
  }

  after = reply_to(query, user, now, db)
  proof_only(identical(before, after))
}

// A handler who isn't on a trial's crew is refused by every query about it.
pub fn a_stranger_is_refused(db: State, query: Query, user: User, now: Now) -> Bool fails nothing {
  claim result

  id = match query {
    :my_name | :trial_list => return true
    :one_trial(id)
      | :crew_list(id)
      | :day_list(id)
      | :roll(id, _, _)
      | :diary(id)
      | :paper(id)
      | :report_list(id) => id
  }

  is_on_crew = db.trials.get(id) is some(trial) and trial.crew.has(user.id)
  is_on_crew or user.role >= Role.supervisor.rank() or reply_to(query, user, now, db) is :refused(_)
}
