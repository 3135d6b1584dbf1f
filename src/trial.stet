// A trial as it's saved: what the crew agreed, who they are, and how far they've got.
import calls
import ../share/terms { Terms }

pub type Stage = planning | running | called_off

pub table Stage.may_become(self, next: Stage) -> Bool {
  :planning | :running or :called_off => true
  :running  | :called_off             => true
  _         | _                       => false
}

// `crew` has the handlers' account ids.
pub data Trial { terms: Terms, crew: Set<Text> = Set(), stage: Stage = :planning }

// Whether the crew, the calendar and the attendance can still change.
pub fn Trial.is_unlocked(self) -> Bool { @stage is :planning | :running }

pub fn Trial.check_unlocked(self) {
  if not @is_unlocked() { fail calls.invalid("This trial has been called off.") }
}
