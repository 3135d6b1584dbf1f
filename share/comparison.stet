// What one handler's notes say about the two patterns.
import ./note { Note }
import ./pattern { Pattern }

// The average tiredness to the nearest tenth, counted in tenths.
pub fn average(notes: [Note]) -> Int? {
  if notes.is_empty() { return none }
  total = notes.sum(note => note.tiredness.score)
  (20 * total + notes.size) / (2 * notes.size)
}

pub type Verdict = too_few_notes | level | easier(Pattern)

// This compares the averages as they're shown, so it never parts two that look equal.
pub fn verdict(old_notes: [Note], new_notes: [Note]) -> Verdict {
  old_average = average(old_notes) else return :too_few_notes
  new_average = average(new_notes) else return :too_few_notes
  if old_average == new_average { return :level }
  :easier(if old_average < new_average { :old } else { :new })
}
