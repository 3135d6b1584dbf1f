// A trial as it's saved: what the crew agreed, who they are, and how far they've got.
import ../share/terms { Terms }

pub type Stage = planning | running | called_off

pub table Stage.may_become(self, next: Stage) -> Bool {
  :planning | :running or :called_off => true
  :running  | :called_off             => true
  _         | _                       => false
}

// `crew` has the handlers' account ids.
pub data Trial { terms: Terms, crew: Set<Text> = Set(), stage: Stage = :planning }
