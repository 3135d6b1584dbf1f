// A trial as it's saved: what the crew agreed, who they are, and how far they've got.
import calls
import time { Date }
import tzdata
import zone { Zone }
import ../share/pattern { Counts, Pattern }
import ../share/terms { Terms }

// A ballot closes when its last day ends at the airport.
pub data Deadline { last_day: Date, closes_at: Moment }

pub type Stage = planning | running | voting(Deadline) | decided(votes: Counts) | called_off

pub table Stage.may_become(self, next: Stage) -> Bool {
  :planning  | :running or :called_off   => true
  :running   | :voting(_) or :called_off => true
  :voting(_) | :decided(_)               => true
  _          | _                         => false
}

// `crew` has the handlers' account ids, and `disabled_voters` has those who qualified but were
// disabled when the ballot opened.
pub data Trial {
  terms: Terms,
  crew: Set<Text> = Set(),
  stage: Stage = :planning,
  disabled_voters: List<Text> = [],
}

// A day is saved under its date and has one pattern, so no date can count twice for anyone.
pub data Day { pattern: Pattern, workers: Set<Text> = Set() }

pub fn Day.counts_for(self, handler_id: Str, pattern: Pattern) -> Bool {
  @pattern == pattern and @workers.has(handler_id)
}

// Where a handler's report of a missing day stands, for as long as the day is missing.
pub type Report = sent | declined

// Whether the crew, the calendar and the attendance can still change.
pub fn Trial.is_unlocked(self) -> Bool { @stage is :planning | :running }

pub fn Trial.check_unlocked(self) {
  if @stage is :called_off { fail calls.invalid("This trial has been called off.") }
  if not @is_unlocked() {
    fail calls.invalid("The ballot has opened, so this trial's record is locked.")
  }
}

pub fn Trial.check_running(self) {
  @check_unlocked()
  if @stage is :planning { fail calls.invalid("The trial hasn't started yet.") }
}

// Fails unless the trial is being voted on.
pub fn Trial.deadline(self) -> Deadline {
  match @stage {
    :voting(deadline) => deadline
    :decided(_) => fail calls.invalid("The ballot has closed.")
    else => fail calls.invalid("The ballot hasn't opened.")
  }
}

pub fn Trial.zone(self) -> Zone {
  tzdata.load(@terms.zone) else panic("a zone is checked before it's saved")
}

// The date at the airport.
pub fn Trial.today(self, now: Moment) -> Date { @zone().to_local(now).date }

pub fn Trial.check_has_begun(self, date: Date, now: Moment) {
  if @today(now) < date { fail calls.invalid("That day hasn't begun yet.") }
}
