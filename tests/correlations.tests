import math
import noise { Lag, Stream, autoregression, fit, pink, white }
import ./helpers { Kinds, draw_weights, hourly_readings, parts_of, repeated }
import ./plain_fit { plain_covariance }

fn expect_true_report(recording: [F64], max_order: Size, last_lag: Lag) {
  fitted = fit(recording, max_order, last_lag: last_lag)
  report = fitted.correlations
  expect report.recorded.size == last_lag + 1 and report.fitted.size == last_lag + 1

  variance = plain_covariance(recording, 0)
  weights = draw_weights([fitted.part], last_lag + 1)
  var largest = 0.0, squares = 0.0
  for lag in 0..=last_lag {
    recorded = plain_covariance(recording, lag) / variance
    made = math.dot(weights[0], weights[lag]) / variance
    expect report.recorded[lag].is_near(recorded, 1e-10)
    expect report.fitted[lag].is_near(made, 1e-10)
    largest = max(largest, (recorded - made).abs())
    squares += (recorded - made).powi(2)
  }

  expect report.largest_gap.is_near(largest, 1e-10)
  expect report.rms_gap.is_near((squares / F64(last_lag)).sqrt(), 1e-10)
}

test "the report is of the recording, and of the noise that the fit makes" (
  kinds: Kinds,
  seed: Int,
) {
  var source = Stream(parts_of(kinds) + [white(0.05)], seed)
  expect_true_report(source.next(200), max_order: 8, last_lag: 12)
}

test "so is the report of a long fit, far past its order" {
  expect_true_report(hourly_readings(100), max_order: 60, last_lag: 150)
}

test "the gaps tell a good fit from a poor one" {
  var ringing = Stream([autoregression(1.0, [1.5, -0.7])], seed: 3)
  expect fit(ringing.next(20_000)).correlations.largest_gap < 0.04

  // One coefficient can't imitate pink noise's long memory.
  var flicker = Stream([pink(1.0)], seed: 3)
  expect fit(flicker.next(20_000), max_order: 1).correlations.largest_gap > 0.3
}

test "the lags that are compared" {
  ramp = List.filled_by(100, i => F64(i))
  expect fit(ramp).correlations.fitted.size == 41
  expect fit(ramp, max_order: 0).correlations.fitted == [1.0] + List.filled(40, 0.0)
  expect fit(ramp, max_order: 30).correlations.fitted.size == 61
  expect fit(ramp[..2]).correlations.recorded == [1.0, -0.5]
  expect fit(ramp, last_lag: 99).correlations.fitted.size == 100
  expect fit(ramp, last_lag: 100) fails :too_short
}

test "the lags that are compared don't change the fit" {
  wave = List.filled_by(200, i => F64(i).sin())
  expect fit(wave, last_lag: each(1, 199)).coefficients == fit(wave).coefficients
}

test "any recording is refused, or gets a fit whose numbers are all finite" (recording: List<F64>) {
  fitted = fit(recording) catch problem {
    expect match problem {
      :not_finite(index) => not recording[index].is_finite()
      :too_short => recording.size < 2
      :constant => recording.all(value => value == recording[0])
      else => false
    }

    return
  }

  numbers = fitted.scores + fitted.coefficients + [fitted.mean, fitted.shock]
  expect numbers.all(number => number.is_finite())
  expect fitted.correlations.rms_gap <= 2.0
}

fn expect_settled_as_reported(recording: [F64], max_order: Size) {
  fitted = fit(recording, max_order)
  expect fitted.scores.all(score => score.is_finite())

  variance = plain_covariance(recording, 0)
  reported = fitted.correlations.fitted
  weights = draw_weights([fitted.part], reported.size + 30)
  for t in [0, 1, 30] {
    for lag, correlation in reported {
      expect (math.dot(weights[t], weights[t + lag]) / variance).is_near(correlation, 1e-10)
    }
  }
}

// With so few levels, many patterns are predicted exactly, or leave nothing to pair.
type Level = Int where -2 <= it <= 2
type Pattern = List<Level> where 2 <= it.size <= 8
type Repeats = Int where 1 <= it <= 6

test "even at the edge of stability, a fit's noise stays settled, and is as reported" (
  pattern: Pattern,
  repeats: Repeats,
  max_order: u8,
) {
  if pattern.all(level => level == pattern[0]) { return }

  recording = repeated(pattern.map(level => F64(level)), repeats * pattern.size)
  expect_settled_as_reported(recording, max_order)
}

test "so is that of a fit whose coefficients would be refused" {
  ramp = List.filled_by(20_000, i => F64(i))
  fitted = fit(ramp, max_order: 20)
  expect autoregression(fitted.shock, fitted.coefficients) fails :unstable
  expect_settled_as_reported(ramp, max_order: 20)
}

test "the recorded correlations are the recording's, however far out they're compared" (
  kinds: Kinds,
  seed: Int,
  extra: u16,
  unpaired: u8,
) {
  var source = Stream(parts_of(kinds) + [white(0.05)], seed)
  recording = source.next(400 + Int(extra) % 700)
  last_lag = recording.size - 1 - unpaired
  recorded = fit(recording, max_order: 1, last_lag: last_lag).correlations.recorded

  expect recorded.size == last_lag + 1 and recorded[0] == 1.0
  variance = plain_covariance(recording, 0)
  for lag, correlation in recorded {
    expect correlation.is_near(plain_covariance(recording, lag) / variance, 1e-13)
  }
}

test "an alternation's recorded correlations are the same on both sides of a last lag of 500" {
  (last_lag, last) = each((500, 24.0 / 524.0), (501, -23.0 / 524.0))
  recording = repeated([1.0, -1.0], 524)
  recorded = fit(recording, last_lag: last_lag).correlations.recorded

  expect recorded.size == last_lag + 1 and recorded[0] == 1.0
  expect recorded[last_lag].is_near(last, 1e-12)
  for lag, correlation in recorded {
    expect correlation.is_near(recording[lag] * F64(524 - lag) / 524.0, 1e-12)
  }
}

test "the fitted correlations are the noise's, until they're too small to hold" {
  var source = Stream([autoregression(1.0, [each(0.1, 0.6, -0.8, 0.99)])], seed: 1)
  fitted = fit(source.next(5000), max_order: 1, last_lag: 4999)
  for lag, correlation in fitted.correlations.fitted {
    expected = fitted.coefficients[0].pow(F64(lag))
    expect correlation.is_near(expected, 1e-12 * expected.abs() + F64.smallest_normal())
  }
}
