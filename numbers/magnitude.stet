// A number's magnitude is its absolute value.

import ./wide { Wide }

// Returns 0 if there are no values.
pub fn largest_magnitude(values: [F64]) -> F64 {
  var largest = 0.0
  for value in values { largest = max(largest, value.abs()) }
  largest
}

pub fn total_magnitude(values: [Wide]) -> F64 { values.sum(value => value.high.abs()) }
