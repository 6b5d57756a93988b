// For a season, no span's predicted Allan deviation takes much longer than a longer span's does.

import noise { autoregression, predicted_allan_deviation }
import random
import ./stopwatch { check, seconds_for }
import ../tests/factors { combined, seasonal }

fn check_spans(name: Str, coefficients: [F64]) {
  part = autoregression(1.0, coefficients)
  square = coefficients.size * coefficients.size
  spans = List.filled_by(12, i => 3 << (2 * i)) + [square, square + 1]

  var quickest_longer = F64.infinity()
  for span in reverse spans.sorted() {
    seconds =
      seconds_for(() => check(predicted_allan_deviation([part], span) > 0.0, "it's positive"))
    if seconds > 4.0 * quickest_longer {
      Console.print("{name} takes {seconds} s at {span}, and {quickest_longer} s at a longer span")
    }

    check(seconds <= 4.0 * quickest_longer, "no span takes much longer than a longer one")
    quickest_longer = min(quickest_longer, seconds)
  }
}

fn check_drawn_seasons() {
  var generator = random.new(1)
  for _ in 0..4 {
    period = 200 + generator.below(100)
    share = generator.choice([0.9, -0.9, 0.99, 0.99999]) else panic("there are four")
    first = 1.9 * generator.float() - 0.95
    season = seasonal(period, share)
    check_spans("a season of {period} and {share}", season)
    check_spans("that season with a first coefficient of {first}", combined(season, [first]))
    check_spans("that season with a shorter one", combined(season, seasonal(24, 0.5)))
  }

  var smooth = List<F64>()
  for _ in 0..4 { smooth = combined(smooth, seasonal(96, 0.999)) }
  check_spans("a season that's smoothed four times", smooth)
}

fn seconds_to_predict(day: [F64], span: Int, expected: F64) -> F64 {
  part = autoregression(1.0, day)
  seconds = seconds_for(() => {
    predicted = predicted_allan_deviation([part], span)
    check(predicted.is_near(expected, 1e-12 * expected), "it agrees to 12 digits")
  })

  Console.print("{expected} takes {seconds} s at a span of {span}")
  seconds
}

fn check_days() {
  longest = seconds_to_predict(seasonal(1440, 0.9), 2_073_601, 0.00691009248803)
  smoothed_day = [0.6] + List.filled(1438, 0.0) + [0.9, -0.54]
  for (day, span, expected) in [
    (seasonal(1440, 0.9), 65_536, 0.0324759012078),
    (seasonal(1440, 0.9), 1_048_576, 0.00966986650745),
    (seasonal(1440, 0.99), 1_048_576, 0.0870852149416),
    // This one is from an earlier version, which took minutes over it.
    (smoothed_day, 1_048_576, 0.024174664528312146),
  ] {
    seconds = seconds_to_predict(day, span, expected)
    check(seconds <= 3.0 * longest, "a shorter span takes at most three times as long")
  }
}

fn main() {
  check_drawn_seasons()
  check_days()
}
