// Who has tried both patterns enough to vote.
import time { Date }
import ../share/pattern { Counts, Pattern }
import ./state { State }
import ./trial { Day, Trial }

// A trial's attendance record, which is read once and can then be asked about the whole crew.
pub type Record { pub readonly trial: Trial, days: List<((Text, Date), Day)> }

pub fn Record.new(db: State, trial_id: Text, trial: Trial) -> Record {
  claim identical(result.trial, trial)

  Record { trial, days: db.days_of(trial_id) }
}

// A tick counts under the pattern of the team that the handler is in on that date.
fn Record.counts(self, date: Date, day: Day, handler_id: Str, pattern: Pattern) -> Bool {
  day.workers.has(handler_id) and day.pattern_for(@trial.team_of(handler_id, date)) == pattern
}

fn Record.dates_worked(self, handler_id: Str, pattern: Pattern) -> Set<Date> {
  claim every date: Date {
    result.has(date) == any row in @days {
      row.0.1 == date and @counts(date, row.1, handler_id, pattern)
    }
  }

  Set.of(@days.filter_map(((key, day)) => if @counts(key.1, day, handler_id, pattern) {
    some(key.1)
  } else {
    none
  }))
}

pub fn Record.days_worked(self, handler_id: Str) -> Counts {
  claim result.old == @dates_worked(handler_id, :old).size
  claim result.new == @dates_worked(handler_id, :new).size

  Counts { old: @dates_worked(handler_id, :old).size, new: @dates_worked(handler_id, :new).size }
}

pub fn Record.qualifies(self, handler_id: Str) -> Bool {
  claim result
    == (@trial.crew.has(handler_id) and every pattern: Pattern {
      @dates_worked(handler_id, pattern).size >= @trial.terms.days_needed
    })

  worked = @days_worked(handler_id)
  @trial.crew.has(handler_id) and min(worked.old, worked.new) >= @trial.terms.days_needed
}

// The ids of those who qualify, in the crew's order.
pub fn Record.voters(self) -> List<Text> {
  claim every id: Text { result.has(id) == @qualifies(id) }
  claim result.all_distinct(id => id)

  @trial.crew.keys().filter(id => @qualifies(id))
}

pub type Outlook = can_still_qualify | needs_more_days

// It's none for someone who has qualified, and for everyone once the record is locked.
pub fn Record.outlook(self, handler_id: Str, today: Date) -> Outlook? {
  claim (result is none) == (@qualifies(handler_id) or @trial.stage is not :planning | :running)
  claim if result is some(outlook) {
    (outlook is :can_still_qualify) == every pattern: Pattern {
      @dates_in_reach(handler_id, pattern, today).size >= @trial.terms.days_needed
    }
  }

  if not @trial.is_unlocked() or @qualifies(handler_id) { return none }
  fewest = min(
    @dates_in_reach(handler_id, :old, today).size,
    @dates_in_reach(handler_id, :new, today).size,
  )
  if fewest >= @trial.terms.days_needed { :can_still_qualify } else { :needs_more_days }
}

// One of the handler's own days under this pattern, which they've worked or still could.
fn Record.is_in_reach(
  self,
  date: Date,
  day: Day,
  handler_id: Str,
  pattern: Pattern,
  today: Date,
) -> Bool {
  (date >= today or day.workers.has(handler_id))
    and day.pattern_for(@trial.team_of(handler_id, date)) == pattern
}

fn Record.dates_in_reach(self, handler_id: Str, pattern: Pattern, today: Date) -> Set<Date> {
  claim every date: Date {
    result.has(date) == any row in @days {
      row.0.1 == date and @is_in_reach(date, row.1, handler_id, pattern, today)
    }
  }

  Set.of(@days.filter_map(((key, day)) => if @is_in_reach(key.1, day, handler_id, pattern, today) {
    some(key.1)
  } else {
    none
  }))
}

// The dates that count are just those on which the handler is recorded, and their team had that
// pattern.
pub proof fn counts_the_recorded_dates(
  db: State,
  trial_id: Text,
  trial: Trial,
  handler_id: Text,
  pattern: Pattern,
  date: Date,
) {
  claim Record(db, trial_id, trial).dates_worked(handler_id, pattern).has(date)
    == (db.days.row((trial_id, date)) is some(day)
      and trial.crew.get(handler_id) is some(placement)
      and day.patterns.get(placement.team_on(date)) == pattern
      and day.workers.has(handler_id))
}

// Nobody earns a day under both patterns by working one.
pub proof fn no_date_counts_for_both(
  db: State,
  trial_id: Text,
  trial: Trial,
  handler_id: Text,
  date: Date,
) {
  claim not (Record(db, trial_id, trial).dates_worked(handler_id, :old).has(date)
    and Record(db, trial_id, trial).dates_worked(handler_id, :new).has(date))

  counts_the_recorded_dates(db, trial_id, trial, handler_id, :old, date)
  counts_the_recorded_dates(db, trial_id, trial, handler_id, :new, date)
}
