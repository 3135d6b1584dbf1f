// What a crew agrees before its trial starts. A form shows the message that follows each `where`.
import ./pattern { Pattern }

pub type Name = Text
  where not it.is_blank() and it.char_count() <= 60, "Enter a name of up to 60 characters."

pub type Hours = Text where it.char_count() <= 300, "Keep this to 300 characters."
pub type DaysNeeded = Int where 1 <= it <= 30, "Choose from 1 to 30 days."

// A shift pattern, in the crew's own words.
pub data Roster { name: Name, hours: Hours = "" }

pub data Terms {
  title: Name,
  old_roster: Roster,
  new_roster: Roster,
  days_needed: DaysNeeded = 4,  // under each pattern
  zone: Text,                   // the airport's, such as "Europe/London"
}

pub fn Terms.roster(self, pattern: Pattern) -> Roster {
  if pattern is :old { @old_roster } else { @new_roster }
}
