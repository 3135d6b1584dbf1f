// A handler's report that they worked a day which the record has missed. The ballot locks the
// record, so it doesn't open until each report has been answered.
import calls
import time { Date }
import server/backend { Tx, User }
import ../share/pattern { Pattern }
import ../share/team { Team, TeamId }
import ./access { Visit }
import ./account
import ./state { Days, State }
import ./trial { Report, Trial }

pub data MissingDay {
  date: Date,
  team: Team,
  pattern: Pattern,
  handler_id: Text,
  name: Text,
  is_declined: Bool,
}

// A report is accepted by ticking the day, so it comes back if that tick is taken away.
fn is_still_missing(days: Days, trial: Trial, key: (Text, Date, Text)) -> Bool {
  (id, date, handler_id) = key
  days.get((id, date)) is some(day)
    and day.pattern_for(trial.own_team_of(handler_id, date)) is not none
    and not day.workers.has(handler_id)
}

pub fn are_all_answered(db: State, id: Text, trial: Trial) -> Bool {
  claim result == every date: Date {
    every handler_id: Text { not awaits_answer(db, id, trial, date, handler_id) }
  }

  sent = db.reports.all().under(id).to_list()
  sent.all(((key, report)) => report is :declined or not is_still_missing(db.days, trial, key))
}

pub fn has_unanswered_on(db: State, id: Text, trial: Trial, date: Date, teams: [TeamId]) -> Bool {
  claim result == any handler_id: Text {
    awaits_answer(db, id, trial, date, handler_id)
      and trial.own_team_of(handler_id, date) is some(team)
      and teams.has(team)
  }

  trial.crew.any((handler_id, placement) => {
    teams.has(placement.team_on(date)) and is_unanswered(db, trial, (id, date, handler_id))
  })
}

pub fn has_unanswered_from(db: State, id: Text, trial: Trial, handler_id: Text) -> Bool {
  claim result == any date: Date { awaits_answer(db, id, trial, date, handler_id) }

  sent = db.reports.all().under(id).to_list()
  sent.any(((key, _)) => key.2 == handler_id and is_unanswered(db, trial, key))
}

// Whether each unanswered report would be about the same team's day in `next`.
pub fn senders_keep_their_teams(db: State, id: Text, trial: Trial, next: Trial) -> Bool {
  claim result == every date: Date {
    every handler_id: Text {
      if awaits_answer(db, id, trial, date, handler_id) {
        next.own_team_of(handler_id, date) == trial.own_team_of(handler_id, date)
      }
    }
  }

  sent = db.reports.all().under(id).to_list()
  sent.all(((key, _)) => {
    next.own_team_of(key.2, key.1) == trial.own_team_of(key.2, key.1)
      or not is_unanswered(db, trial, key)
  })
}

pub fn is_unanswered(db: State, trial: Trial, key: (Text, Date, Text)) -> Bool {
  claim result == awaits_answer(db, key.0, trial, key.1, key.2)

  db.reports.get(key) is some(:sent) and is_still_missing(db.days, trial, key)
}

// This doesn't call `is_still_missing`, so that a slip there can't change the rule too.
pub spec fn awaits_answer(db: State, id: Text, trial: Trial, date: Date, handler_id: Text) -> Bool {
  db.reports.row((id, date, handler_id)) is some(:sent)
    and trial.crew.get(handler_id) is some(placement)
    and db.days.row((id, date)) is some(day)
    and day.patterns.has(placement.team_on(date))
    and not day.workers.has(handler_id)
}

export query list(user: User, db: State, id: Text) -> List<MissingDay> {
  visit = access.visit(db, user, id)
  missing = still_missing(visible_to(db, visit), db.days, visit.trial)
  missing.map((((_, date, handler_id), report)) => {
    team =
      visit.trial.own_team_of(handler_id, date) else panic("only the crew can be missing a day")
    MissingDay {
      date,
      team: Team {
        id: team,
        name: visit.trial.teams.get(team) else panic("a team with members stays"),
      },
      pattern: db.days.get((id, date))?.pattern_for(team)
        else panic("a missing day is a trial day"),
      handler_id,
      name: account.name_of(db, handler_id),
      is_declined: report is :declined,
    }
  })
}

pub type ReportRow = ((Text, Date, Text), Report)

// The reports that the visitor may see, in date order.
pub fn visible_to(db: State, visit: Visit) -> List<ReportRow> {
  claim every row in result {
    row.0.0 == visit.id
      and visit.may_see_reports_by(row.0.2)
      and identical(db.reports.row(row.0), some(row.1))
  }

  claim every key: (Text, Date, Text) {
    if key.0 == visit.id and visit.may_see_reports_by(key.2) and db.reports.row(key) is not none {
      any row in result { row.0 == key }
    }
  }

  claim result.strictly_sorted((a, b) => a.0 < b.0)

  db.reports.all().under(visit.id).to_list().filter(((key, _)) => visit.may_see_reports_by(key.2))
}

fn still_missing(rows: [ReportRow], days: Days, trial: Trial) -> List<ReportRow> {
  rows.filter(((key, _)) => is_still_missing(days, trial, key))
}

export mutation send(edit db: State, edit tx: Tx, id: Text, date: Date) {
  claim succeeds
    == ((old db).trials.row(id) is some(saved)
      and saved.crew.has(tx.user_id)
      and saved.stage is :running
      and date <= saved.today(tx.now)
      and (old db).days.row((id, date)) is some(day)
      and day.pattern_for(saved.own_team_of(tx.user_id, date)) is not none
      and not day.workers.has(tx.user_id)
      and (old db).reports.row((id, date, tx.user_id)) is none)

  // A report that's accepted holds up the ballot, and nothing else changes.
  claim if succeeds {
    db.trials.row(id) is some(saved) and awaits_answer(db, id, saved, date, tx.user_id)
  }

  claim changes_one_report(old db, db, (id, date, tx.user_id))

  trial = access.crewed(db, tx.user_id, id)
  trial.check_running()
  trial.check_has_begun(date, tx.now)
  reported = db.day(id, date)
  reported.check_planned_for(reported.team_of(trial, tx.user_id, date))
  if reported.workers.has(tx.user_id) { fail calls.invalid("That day is already on your record.") }

  // Otherwise one person could hold up the ballot for ever.
  if db.reports.has((id, date, tx.user_id)) {
    fail calls.invalid("You've already reported that day.")
  }

  db.reports.put((id, date, tx.user_id), Report.sent)
}

export mutation decline(edit db: State, edit tx: Tx, id: Text, date: Date, handler_id: Text) {
  claim if succeeds { db.reports.row((id, date, handler_id)) is some(:declined) }
  claim changes_one_report(old db, db, (id, date, handler_id))

  access.supervised(db, tx, id).check_running()
  if not db.reports.has((id, date, handler_id)) { fail calls.not_found("There's no such report.") }
  if db.day(id, date).workers.has(handler_id) {
    fail calls.invalid("That day has just been added to their record.")
  }

  db.reports.put((id, date, handler_id), Report.declined)
}

spec fn changes_one_report(before: State, after: State, key: (Text, Date, Text)) -> Bool {
  after.reports.differs_only_at(before.reports, key)
    and identical(after, State { ..before, reports: after.reports })
}
