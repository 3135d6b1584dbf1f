// The two shift patterns that a trial compares.

pub table Pattern | label: Str {
  old             | "Old"
  new             | "New"
}

// A number for each pattern, such as days worked or votes cast.
pub data Counts { old: Int = 0, new: Int = 0 }

pub fn Counts.under(self, pattern: Pattern) -> Int {
  if pattern is :old { @old } else { @new }
}
