// Who has tried both patterns enough to vote.
import time { Date }
import ../share/pattern { Counts, Pattern }
import ../share/team { TeamId }
import ./state { State }
import ./trial { Day, Trial }

// A trial's attendance record, which is read once and can then be asked about the whole crew.
pub type Record { pub readonly trial: Trial, days: List<((Text, Date), Day)> }

pub fn Record.new(db: State, trial_id: Text, trial: Trial) -> Record {
  claim identical(result.trial, trial)

  Record { trial, days: db.days_of(trial_id) }
}

// The handler's own days under this pattern that they're recorded on, and any others from
// `open_from` on.
fn Record.own_dates(self, handler_id: Str, pattern: Pattern, open_from: Date?) -> Set<Date> {
  claim every date: Date {
    result.has(date)
      == (@trial.crew.get(handler_id) is some(placement) and any row in @days {
        row.0.1 == date
          and row.1.patterns.get(row.1.covers.get(handler_id) else placement.team_on(date))
            == pattern
          and (row.1.workers.has(handler_id) or (open_from is some(first) and first <= date))
      })
  }

  placement = @trial.crew.get(handler_id) else return Set()
  Set.of(@days.filter_map((((_, date), day)) => {
    counts = day.pattern_for(day.team_given(handler_id, placement.team_on(date))) == pattern
      and ((open_from is some(first) and first <= date) or day.workers.has(handler_id))
    if counts { some(date) } else { none }
  }))
}

fn Record.dates_worked(self, handler_id: Str, pattern: Pattern) -> Set<Date> {
  @own_dates(handler_id, pattern, none)
}

pub fn Record.days_worked(self, handler_id: Str) -> Counts {
  claim result.old == @dates_worked(handler_id, :old).size
  claim result.new == @dates_worked(handler_id, :new).size

  Counts { old: @dates_worked(handler_id, :old).size, new: @dates_worked(handler_id, :new).size }
}

pub fn Record.qualifies(self, handler_id: Str) -> Bool {
  claim result
    == (@trial.crew.has(handler_id) and every pattern: Pattern {
      @dates_worked(handler_id, pattern).size >= @trial.terms.days_needed
    })

  worked = @days_worked(handler_id)
  @trial.crew.has(handler_id) and min(worked.old, worked.new) >= @trial.terms.days_needed
}

// The ids of those who qualify, in the crew's order.
pub fn Record.voters(self) -> List<Text> {
  claim every id: Text { result.has(id) == @qualifies(id) }
  claim result.all_distinct(id => id)

  @trial.crew.keys().filter(id => @qualifies(id))
}

pub type Outlook = can_still_qualify | needs_more_days

// It's none for someone who has qualified, and for everyone once the record is locked.
pub fn Record.outlook(self, handler_id: Str, today: Date) -> Outlook? {
  claim (result is none) == (@qualifies(handler_id) or @trial.stage is not :planning | :running)
  claim if result is some(outlook) {
    (outlook is :can_still_qualify) == every pattern: Pattern {
      @own_dates(handler_id, pattern, today).size >= @trial.terms.days_needed
    }
  }

  if not @trial.is_unlocked() or @qualifies(handler_id) { return none }
  fewest = min(@own_dates(handler_id, :old, today).size, @own_dates(handler_id, :new, today).size)
  if fewest >= @trial.terms.days_needed { :can_still_qualify } else { :needs_more_days }
}

// The dates that count are just those on which the handler is recorded, and their team had that
// pattern. If they were covering, it's that team's pattern.
pub proof fn counts_the_recorded_dates(
  db: State,
  trial_id: Text,
  trial: Trial,
  handler_id: Text,
  pattern: Pattern,
  date: Date,
) {
  claim Record(db, trial_id, trial).dates_worked(handler_id, pattern).has(date)
    == (db.days.row((trial_id, date)) is some(day)
      and trial.crew.get(handler_id) is some(placement)
      and day.patterns.get(day.covers.get(handler_id) else placement.team_on(date)) == pattern
      and day.workers.has(handler_id))
}

// The dates that a handler could yet have are those, and their own days from today on.
pub proof fn looks_ahead_to_their_own_days(
  db: State,
  trial_id: Text,
  trial: Trial,
  handler_id: Text,
  pattern: Pattern,
  today: Date,
  date: Date,
) {
  claim Record(db, trial_id, trial).own_dates(handler_id, pattern, today).has(date)
    == (db.days.row((trial_id, date)) is some(day)
      and trial.crew.get(handler_id) is some(placement)
      and day.patterns.get(day.covers.get(handler_id) else placement.team_on(date)) == pattern
      and (day.workers.has(handler_id) or date >= today))
}

// Nobody earns a day under both patterns by working one.
pub proof fn no_date_counts_for_both(
  db: State,
  trial_id: Text,
  trial: Trial,
  handler_id: Text,
  date: Date,
) {
  claim not (Record(db, trial_id, trial).dates_worked(handler_id, :old).has(date)
    and Record(db, trial_id, trial).dates_worked(handler_id, :new).has(date))

  counts_the_recorded_dates(db, trial_id, trial, handler_id, :old, date)
  counts_the_recorded_dates(db, trial_id, trial, handler_id, :new, date)
}

// The team and the pattern that a handler is recorded under on this date, if any.
pub spec fn credit(db: State, id: Text, handler_id: Text, date: Date) -> (TeamId, Pattern)? {
  placement = try (try db.trials.row(id)).crew.get(handler_id)
  day = try db.days.row((id, date))
  team = day.covers.get(handler_id) else placement.team_on(date)
  if day.workers.has(handler_id) { (team, try day.patterns.get(team)) } else { none }
}

// Each change to teams, moves or calendars claims this, of every trial.
pub spec fn keeps_every_credit(before: State, after: State) -> Bool {
  every id: Text {
    after.trials.row(id)?.terms == before.trials.row(id)?.terms and every handler_id: Text {
      every date: Date {
        credit(after, id, handler_id, date) == credit(before, id, handler_id, date)
      }
    }
  }
}

// So none of those changes gives or takes away a ballot.
pub proof fn keeps_every_ballot(
  before: State,
  after: State,
  id: Text,
  was: Trial,
  now: Trial,
  handler_id: Text,
) {
  require keeps_every_credit(before, after)
  require identical(before.trials.row(id), some(was)) and identical(after.trials.row(id), some(now))
  claim Record(after, id, now).days_worked(handler_id)
    == Record(before, id, was).days_worked(handler_id)
  claim Record(after, id, now).qualifies(handler_id)
    == Record(before, id, was).qualifies(handler_id)

  keeps_count(before, after, id, was, now, handler_id, :old)
  keeps_count(before, after, id, was, now, handler_id, :new)
}

proof fn keeps_count(
  before: State,
  after: State,
  id: Text,
  was: Trial,
  now: Trial,
  handler_id: Text,
  pattern: Pattern,
) {
  require every date: Date {
    credit(after, id, handler_id, date) == credit(before, id, handler_id, date)
  }

  require identical(before.trials.row(id), some(was)) and identical(after.trials.row(id), some(now))
  claim Record(after, id, now).dates_worked(handler_id, pattern).size
    == Record(before, id, was).dates_worked(handler_id, pattern).size

  earlier = Record(before, id, was).dates_worked(handler_id, pattern)
  later = Record(after, id, now).dates_worked(handler_id, pattern)
  prove every date: Date { earlier.has(date) == later.has(date) } by {
    prove credit(after, id, handler_id, date) == credit(before, id, handler_id, date)
    counts_the_recorded_dates(before, id, was, handler_id, pattern, date)
    counts_the_recorded_dates(after, id, now, handler_id, pattern, date)
  }

  pigeonhole(earlier.keys(), date => date, later.keys())
  pigeonhole(later.keys(), date => date, earlier.keys())
}
