// A handler's report that they worked a day which the record has missed. The ballot locks the
// record, so it doesn't open until each report has been answered.
import calls
import time { Date }
import server/backend { Tx, User }
import ../share/pattern { Pattern }
import ../share/team { Team, TeamId }
import ./access { Visit }
import ./account
import ./state { Days, State }
import ./trial { Report, Trial }

pub data MissingDay {
  date: Date,
  team: Team,
  pattern: Pattern,
  handler_id: Text,
  name: Text,
  is_declined: Bool,
}

// Whether this is one of the handler's own team's days, and they aren't recorded on it. A report is
// accepted by ticking the day, so it comes back if that tick is taken away.
fn record_lacks(days: Days, id: Text, trial: Trial, date: Date, handler_id: Text) -> Bool {
  days.get((id, date)) is some(day)
    and day.pattern_for(trial.own_team_of(handler_id, date)) is not none
    and not day.workers.has(handler_id)
}

pub fn is_unanswered(db: State, id: Text, trial: Trial, date: Date, handler_id: Text) -> Bool {
  claim result == awaits_answer(db, id, trial, date, handler_id)

  db.reports.get((id, date, handler_id)) is some(:sent)
    and record_lacks(db.days, id, trial, date, handler_id)
}

// Whether the trial has an unanswered report whose date and sender pass this test.
pub fn any_unanswered(db: State, id: Text, trial: Trial, matches: fn(Date, Text) -> Bool) -> Bool {
  claim result == any date: Date {
    any handler_id: Text {
      matches(date, handler_id) and awaits_answer(db, id, trial, date, handler_id)
    }
  }

  rows = db.reports.all().under(id).to_list()
  rows.any((((_, date, handler_id), report)) => {
    report is :sent
      and matches(date, handler_id)
      and record_lacks(db.days, id, trial, date, handler_id)
  })
}

// Whether a report keeps one of these teams' days from being taken out. This is asked for each date
// of a stretch, so it goes through the crew, and not through all of the trial's reports.
pub fn holds_day(db: State, id: Text, trial: Trial, date: Date, teams: [TeamId]) -> Bool {
  claim result == any handler_id: Text {
    awaits_answer(db, id, trial, date, handler_id)
      and trial.own_team_of(handler_id, date) is some(team)
      and teams.has(team)
  }

  trial.crew.any((handler_id, placement) => {
    teams.has(placement.team_on(date)) and is_unanswered(db, id, trial, date, handler_id)
  })
}

// This doesn't call `record_lacks`, so that a slip there can't change the rule too.
pub spec fn awaits_answer(db: State, id: Text, trial: Trial, date: Date, handler_id: Text) -> Bool {
  db.reports.row((id, date, handler_id)) is some(:sent)
    and trial.crew.get(handler_id) is some(placement)
    and db.days.row((id, date)) is some(day)
    and day.patterns.has(placement.team_on(date))
    and not day.workers.has(handler_id)
}

export query list(user: User, db: State, id: Text) -> List<MissingDay> {
  visit = access.visit(db, user, id)
  trial = visit.trial
  missing =
    visible_to(db, visit).filter(it => record_lacks(db.days, id, trial, it.date, it.handler_id))
  missing.map(it => {
    team =
      trial.own_team_of(it.handler_id, it.date) else panic("only the crew can be missing a day")
    MissingDay {
      date: it.date,
      team: Team { id: team, name: trial.teams.get(team) else panic("a team with members stays") },
      pattern: db.days.get((id, it.date))?.pattern_for(team)
        else panic("a missing day is a trial day"),
      handler_id: it.handler_id,
      name: account.name_of(db, it.handler_id),
      is_declined: it.report is :declined,
    }
  })
}

// The reports that the visitor may see, in date order.
pub fn visible_to(db: State, visit: Visit) -> List<Filed> {
  claim every filed in result {
    visit.may_see_reports_by(filed.handler_id)
      and db.reports.row((visit.id, filed.date, filed.handler_id)) == filed.report
  }

  claim every filed: Filed {
    if visit.may_see_reports_by(filed.handler_id)
        and db.reports.row((visit.id, filed.date, filed.handler_id)) == filed.report {
      result.has(filed)
    }
  }

  claim result.strictly_sorted((a, b) => a.precedes(b))

  filed_in(db, visit.id).filter(filed => visit.may_see_reports_by(filed.handler_id))
}

// One of a trial's reports, with the date and the sender that it's saved under.
pub data Filed { date: Date, handler_id: Text, report: Report }

pub spec fn Filed.precedes(self, other: Filed) -> Bool {
  (@date, @handler_id) < (other.date, other.handler_id)
}

fn filed_in(db: State, id: Text) -> List<Filed> {
  claim every filed: Filed {
    result.has(filed) == (db.reports.row((id, filed.date, filed.handler_id)) == filed.report)
  }

  claim result.strictly_sorted((a, b) => a.precedes(b))

  rows = db.reports.all().under(id).to_list()
  rows.map((((_, date, handler_id), report)) => Filed { date, handler_id, report })
}

export mutation send(edit db: State, edit tx: Tx, id: Text, date: Date) {
  claim succeeds
    == ((old db).trials.row(id) is some(saved)
      and saved.crew.has(tx.user_id)
      and saved.stage is :running
      and date <= saved.today(tx.now)
      and (old db).days.row((id, date)) is some(day)
      and day.pattern_for(saved.own_team_of(tx.user_id, date)) is not none
      and not day.workers.has(tx.user_id)
      and (old db).reports.row((id, date, tx.user_id)) is none)

  // A report that's accepted holds up the ballot, and nothing else changes.
  claim if succeeds {
    db.trials.row(id) is some(saved) and awaits_answer(db, id, saved, date, tx.user_id)
  }

  claim changes_one_report(old db, db, (id, date, tx.user_id))

  trial = access.crewed(db, tx.user_id, id)
  trial.check_running()
  trial.check_has_begun(date, tx.now)
  reported = db.day(id, date)
  reported.check_planned_for(reported.team_of(trial, tx.user_id, date))
  if reported.workers.has(tx.user_id) { fail calls.invalid("That day is already on your record.") }

  // Otherwise one person could hold up the ballot for ever.
  if db.reports.has((id, date, tx.user_id)) {
    fail calls.invalid("You've already reported that day.")
  }

  db.reports.put((id, date, tx.user_id), Report.sent)
}

export mutation decline(edit db: State, edit tx: Tx, id: Text, date: Date, handler_id: Text) {
  claim if succeeds { db.reports.row((id, date, handler_id)) is some(:declined) }
  claim changes_one_report(old db, db, (id, date, handler_id))

  access.supervised(db, tx, id).check_running()
  if not db.reports.has((id, date, handler_id)) { fail calls.not_found("There's no such report.") }
  if db.day(id, date).workers.has(handler_id) {
    fail calls.invalid("That day has just been added to their record.")
  }

  db.reports.put((id, date, handler_id), Report.declined)
}

spec fn changes_one_report(before: State, after: State, key: (Text, Date, Text)) -> Bool {
  after.reports.differs_only_at(before.reports, key)
    and identical(after, State { ..before, reports: after.reports })
}
