// A fit of a million values is quick at any last lag.

import noise { Lag, Stream, autoregression, fit, pink, white }
import ./stopwatch { check, seconds_for }

const count = 1_000_000

// Returns the seconds that a default fit of white noise takes, which is a fraction of one.
fn usual_seconds() -> F64 {
  var stream = Stream([white(1.0)], seed: 1)
  recording = stream.next(count)
  seconds_for(() => check(fit(recording).order() == 0, "white noise has no memory"))
}

fn check_time(name: Str, recording: [F64], last_lag: Lag, limit: F64) {
  seconds = seconds_for(() => {
    report = fit(recording, last_lag: last_lag).correlations
    check(report.recorded.size == last_lag + 1, "every lag is reported")
  })

  Console.print("{name} takes {seconds} s to lag {last_lag}, and may take {limit} s")
  check(seconds <= limit, "a fit takes seconds at any last lag")
}

fn check_alternation(limit: F64) {
  recording = List.filled_by(count, t => [1.0, -1.0][t % 2])
  fitted = fit(recording, last_lag: 500_000)
  check(fitted.order() == 1 and fitted.correlations.recorded[0] == 1.0, "it has order 1")
  for lag, correlation in fitted.correlations.recorded {
    expected = recording[lag] * F64(count - lag) / F64(count)
    check(correlation.is_near(expected, 1e-12), "each correlation is the share that's paired")
  }

  check_time("an alternation", recording, 500_000, limit)
}

fn main() {
  limit = 15.0 * usual_seconds()

  // The last two are fitted with long orders, whose own correlations take time too.
  for (name, part) in [
    ("a short memory", autoregression(1.0, [0.9])),
    ("a season", autoregression(1.0, List.filled(59, 0.0) + [0.6])),
    ("pink noise", pink(1.0, 24)),
  ] {
    var stream = Stream([part], seed: 1)
    recording = stream.next(count)
    for last_lag in [300, 500, 3000, 30_000, count - 1] {
      check_time(name, recording, last_lag, limit)
    }
  }

  check_alternation(limit)
}
