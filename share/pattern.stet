// The two shift patterns that a trial compares.

pub table Pattern | label: Str {
  old             | "Old"
  new             | "New"
}
