// A recording's Allan deviation, worked out in a unit in which nothing overflows or vanishes.

import math
import ../numbers/magnitude { largest_magnitude }

// The largest value is put just under 2^900. That leaves room above it for a sum of any number of
// values, and as much as possible below it for their differences.
const top_exponent = 900

// A recording in a unit of 2^exponent. Scaling by a power of two is exact.
pub type Scaled { pub readonly values: List<F64>, exponent: Int }

// The values have to be finite.
pub fn Scaled.of(recording: [F64]) -> Scaled {
  claim result.values.size == recording.size

  exponent = largest_magnitude(recording).frexp().1 - top_exponent
  Scaled { values: recording.map(value => value.ldexp(-exponent)), exponent }
}

// Returns a number in the recording's own unit, where it may be infinite.
pub fn Scaled.unscale(self, number: F64) -> F64 { number.ldexp(@exponent) }

pub fn Scaled.allan_deviation(self, span: Int) -> F64 {
  require 1 <= span <= @values.size / 2

  root_mean_square(differences_of_sums(@values, span)) / F64(span) * (0.5).sqrt()
}

// For each starting point, subtracts the sum of `span` values from that of the next `span`.
fn differences_of_sums(values: [F64], span: Int) -> List<F64> {
  require 1 <= span <= values.size / 2

  var first = math.ExactSum.new()
  first.add_all(values[span..2 * span])
  for value in values[..span] { first.add(-value) }

  // Values are subtracted from each other before they're added up. So a large mean costs no digits,
  // and a pattern that repeats with the span gives exactly 0.
  var differences = List.filled(values.size - 2 * span + 1, first.value())
  for t in 0..differences.size - 1 {
    (leaving, middle, entering) = (values[t], values[t + span], values[t + 2 * span])
    differences[t + 1] = differences[t] + ((entering - middle) - (middle - leaving))
  }

  differences
}

fn root_mean_square(numbers: [F64]) -> F64 {
  largest = largest_magnitude(numbers)
  if largest == 0.0 { return 0.0 }
  squares = math.sum_of(numbers, number => (number / largest) * (number / largest))
  largest * (squares / F64(numbers.size)).sqrt()
}
