// A handler's private notes. Nothing else on the server reads them, so no answer or refusal that
// someone else gets can depend on one.
import calls { Edit, Seen }
import time { Date }
import server/backend { Now, Tx, User }
import server/private_rows { Private }
import ../share/note { Note }
import ../share/pattern { Pattern }
import ./access
import ./state { State }
import ./trial { Day, Trial }

// `pattern` is none for a date that stopped being one of their days after its note was written.
pub data Entry { key date: Date, pattern: Pattern?, i_worked: Bool = false, note: Note? = none }

// Each of the handler's own days so far, and any other that has a note, newest first.
export query diary(user: User, now: Now, db: State, id: Text) -> List<Entry> {
  trial = access.crewed(db, user.id, id)
  diary_from(trial, db.days_of(id), written_by(db, user.id, id), user, trial.today(now))
}

pub type NoteRow = ((Text, Text, Date), Private<Note>)

// One handler's notes on one trial, in date order.
pub fn written_by(db: State, author_id: Text, id: Text) -> List<NoteRow> {
  claim every row in result {
    row.0.0 == author_id and row.0.1 == id and identical(db.notes.row(row.0), some(row.1))
  }

  claim every date: Date {
    if db.notes.row((author_id, id, date)) is not none {
      any row in result { row.0 == (author_id, id, date) }
    }
  }

  claim result.strictly_sorted((a, b) => a.0 < b.0)

  db.notes.all().under((author_id, id)).to_list()
}

fn diary_from(
  trial: Trial,
  days: [((Text, Date), Day)],
  notes: [NoteRow],
  user: User,
  today: Date,
) -> List<Entry> {
  var entries = Map<Date, Entry>()
  for ((_, date), day) in days {
    pattern = day.pattern_for(day.team_of(trial, user.id, date)) else continue
    entries[date] = Entry { date, pattern, i_worked: day.workers.has(user.id) }
  }

  for (key, stored) in notes {
    date = key.2
    entries.get_or_insert(date, Entry { date, pattern: none }).note = access.own(user, stored)
  }

  entries.values()
    .filter(entry => entry.date <= today or entry.note is not none)
    .sorted_by(entry => entry.date)
    .reversed()
}

fn own_note(db: State, user: User, id: Str, date: Date) -> Note? {
  access.own(user, try db.notes.get((user.id, id, date)))
}

// The Edit begins from none for a day's first note.
// allow(mass-assignment): Its author sets all of a note.
export mutation save(
  user: User,
  edit db: State,
  edit tx: Tx,
  id: Text,
  date: Date,
  change: Edit<Note?>,
) -> Note? {
  // The note that's sent back is the one that was saved, and nothing else changes.
  claim if succeeds {
    result is some(written) and db.notes.row((tx.user_id, id, date)) == Private(tx.user_id, written)
  }

  claim changes_one_note(old db, db, (tx.user_id, id, date))

  trial = access.crewed(db, tx.user_id, id)
  saved = own_note(db, user, id, date)
  if saved is none {
    day = db.day(id, date)
    day.check_planned_for(day.team_of(trial, tx.user_id, date))
    trial.check_has_begun(date, tx.now)
  }

  note = change.over(saved) else fail calls.invalid("Choose how you felt.")
  db.notes.put((tx.user_id, id, date), Private(tx.user_id, note))
  note
}

// allow(mass-assignment): The note that was seen is only compared.
export mutation delete(
  user: User,
  edit db: State,
  edit tx: Tx,
  id: Text,
  date: Date,
  seen: Seen<Note>,
) {
  claim changes_one_note(old db, db, (tx.user_id, id, date))

  seen.check_unchanged(own_note(db, user, id, date) else return)
  db.notes.remove((tx.user_id, id, date))
}

spec fn changes_one_note(before: State, after: State, key: (Text, Text, Date)) -> Bool {
  after.notes.differs_only_at(before.notes, key)
    and identical(after, State { ..before, notes: after.notes })
}
