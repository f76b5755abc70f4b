// Picks a value by its place among others.

import sorted

// The value that a sort would put at this index.
pub fn ranked(take values: List<F64>, index: Size) -> F64 {
  sorted.select_nth(edit values, index, (a, b) => a < b)
  values[index]
}

// It's 0 if there are no values.
pub fn median(values: [F64]) -> F64 {
  values.sorted_by(value => value).get(values.size / 2) else 0.0
}
