// A trial as it's saved: what the crew agreed, who they are, and how far they've got.
import ../share/terms { Terms }

pub type Stage = planning | running | called_off

// `crew` has the handlers' account ids.
pub data Trial { terms: Terms, crew: Set<Text> = Set(), stage: Stage = :planning }
