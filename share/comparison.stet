// What one handler's notes say about the two patterns.
import ./note { Note }
import ./pattern { Pattern }

// The average tiredness to the nearest tenth, counted in tenths.
pub fn average(notes: [Note]) -> Int? {
  claim (result is none) == notes.is_empty()

  // It's within half a tenth of the true average, and a half is rounded up.
  claim if result is some(tenths) {
    (2 * tenths - 1) * notes.size <= 20 * total_score(notes) < (2 * tenths + 1) * notes.size
  }

  if notes.is_empty() { return none }
  total = notes.sum(note => note.tiredness.score)
  (20 * total + notes.size) / (2 * notes.size)
}

spec fn total_score(notes: [Note]) -> Int { notes.sum(note => note.tiredness.score) }

pub type Verdict = too_few_notes | level | easier(Pattern)

// This compares the averages as they're shown, so it never parts two that look equal.
pub fn verdict(old_notes: [Note], new_notes: [Note]) -> Verdict {
  claim (result is :too_few_notes) == (old_notes.is_empty() or new_notes.is_empty())
  claim if average(old_notes) is some(old_shown) and average(new_notes) is some(new_shown) {
    (result is :easier(:old)) == (old_shown < new_shown)
      and (result is :easier(:new)) == (new_shown < old_shown)
  }

  // Rounding never has a handler told that a pattern was easier when it wasn't.
  claim if result is :easier(:old) { is_less_tiring(old_notes, new_notes) }
  claim if result is :easier(:new) { is_less_tiring(new_notes, old_notes) }

  old_average = average(old_notes) else return :too_few_notes
  new_average = average(new_notes) else return :too_few_notes
  if old_average == new_average { return :level }
  proof rounding_keeps_order(old_notes, new_notes)
  proof rounding_keeps_order(new_notes, old_notes)
  :easier(if old_average < new_average { :old } else { :new })
}

// Compares the exact averages.
spec fn is_less_tiring(notes: [Note], others: [Note]) -> Bool {
  total_score(notes) * others.size < total_score(others) * notes.size
}

proof fn rounding_keeps_order(notes: [Note], others: [Note]) {
  claim if average(notes) is some(low) and average(others) is some(high) and low < high {
    is_less_tiring(notes, others)
  }

  // The point at which `low` would have been rounded up lies between the two exact averages.
  if average(notes) is some(low) and average(others) is some(high) and low < high {
    mul_monotonic(2 * low + 1, 2 * high - 1, others.size)
    mul_monotonic(20 * total_score(notes) + 1, (2 * low + 1) * notes.size, others.size)
    mul_monotonic((2 * low + 1) * others.size, 20 * total_score(others), notes.size)
  }
}
