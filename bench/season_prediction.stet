// A long season's predicted Allan deviation, whose speed only shows in a built program.

import noise { autoregression, predicted_allan_deviation }
import ./stopwatch { check, seconds_for }

fn seconds_to_predict(day: [F64], span: Int, expected: F64) -> F64 {
  part = autoregression(1.0, day)
  seconds = seconds_for(() => {
    predicted = predicted_allan_deviation([part], span)
    check(predicted.is_near(expected, 1e-12 * expected), "it agrees to 12 digits")
  })

  Console.print("{expected} takes {seconds} s at a span of {span}")
  seconds
}

fn plain_day(last: F64) -> List<F64> { List.filled(1439, 0.0) + [last] }

fn main() {
  longest = seconds_to_predict(plain_day(0.9), 2_073_601, 0.00691009248803)
  smoothed_day = [0.6] + List.filled(1438, 0.0) + [0.9, -0.54]
  for (day, span, expected) in [
    (plain_day(0.9), 65_536, 0.0324759012078),
    (plain_day(0.9), 1_048_576, 0.00966986650745),
    (plain_day(0.99), 1_048_576, 0.0870852149416),
    // This one is from an earlier version, which took minutes over it.
    (smoothed_day, 1_048_576, 0.024174664528312146),
  ] {
    seconds = seconds_to_predict(day, span, expected)
    check(seconds <= 3.0 * longest, "a shorter span takes at most three times as long")
  }
}
