// The two shift patterns that a trial compares.

pub table Pattern | label: Str {
  old             | "Old"
  new             | "New"
}

// A number for each pattern, such as days worked or votes cast.
pub data Counts { old: Int = 0, new: Int = 0 }

pub fn Counts.under(self, pattern: Pattern) -> Int {
  if pattern is :old { @old } else { @new }
}

// The pattern that the crew works after a ballot.
pub fn winner(votes: Counts) -> Pattern {
  claim (result is :new) == (votes.new > votes.old)

  // Nobody's shifts change unless more than half of those who voted asked for it.
  claim if result is not :old { 2 * votes.new > votes.old + votes.new }

  if votes.new > votes.old { :new } else { :old }
}
