// A long season's predicted Allan deviation, whose speed only shows in a built program.

import noise { autoregression, predicted_allan_deviation }
import ./stopwatch { check, seconds_for }

fn seconds_for_day(coefficient: F64, span: Int, expected: F64) -> F64 {
  day = autoregression(1.0, List.filled(1439, 0.0) + [coefficient])
  seconds = seconds_for(() => {
    predicted = predicted_allan_deviation([day], span)
    check(predicted.is_near(expected, 1e-12 * expected), "it agrees to 12 digits")
  })

  Console.print("a day of {coefficient} takes {seconds} s at a span of {span}")
  seconds
}

fn main() {
  longest = seconds_for_day(0.9, 2_073_601, 0.00691009248803)
  for (coefficient, span, expected) in [
    (0.9, 65_536, 0.0324759012078),
    (0.9, 1_048_576, 0.00966986650745),
    (0.99, 1_048_576, 0.0870852149416),
  ] {
    seconds = seconds_for_day(coefficient, span, expected)
    check(seconds <= 3.0 * longest, "a shorter span takes at most three times as long")
  }
}
