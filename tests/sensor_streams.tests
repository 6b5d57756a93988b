// Sensor fits of streams whose parts are known.

import noise {
  Part, allan_deviation, autoregression, drift, fit_sensor, pink, pink_with_floor,
  predicted_allan_deviation, white,
}
import ./helpers { is_within, record }

fn expect_alone(part: Part, seed: Int, sizes: [F64]) {
  fitted = fit_sensor(record([part], seed, 10_000))
  expect fitted.parts.size == 1
  for i, size in [fitted.white_size, fitted.pink_floor, fitted.walk_shock] {
    expect is_within(0.03, size, sizes[i])
  }
}

test "each kind of noise is fitted as itself alone" {
  seed = each(1..=10)
  floor = predicted_allan_deviation([pink(1.0, 14)], 128)
  expect_alone(white(2.0), seed, [2.0, 0.0, 0.0])
  expect_alone(pink(1.0, 14), seed, [0.0, floor, 0.0])
  expect_alone(drift(0.5), seed, [0.0, 0.0, 0.5])
}

test "all three are found together, and their imitation has the recording's Allan deviations" {
  set_time_limit(120s)
  seed = each(1..=10)
  recording = record([white(1.0), pink_with_floor(0.1, 20), drift(0.002)], seed, 500_000)
  fitted = fit_sensor(recording)
  expect fitted.parts.size == 3
  expect is_within(0.01, fitted.white_size, 1.0)
  expect is_within(0.04, fitted.pink_floor, 0.1)
  expect is_within(0.25, fitted.walk_shock, 0.002)

  imitation = record(fitted.parts, seed + 100, 500_000)
  for span in [1, 10, 100, 1000] {
    expect is_within(0.1, allan_deviation(imitation, span), allan_deviation(recording, span))
  }
}

test "a later first span skips a sensor's smoothing" {
  parts = [autoregression(0.3, [0.7]), pink_with_floor(0.1, 20), drift(0.002)]
  recording = record(parts, seed: 1, count: 500_000)
  misled = fit_sensor(recording)
  expect misled.parts.size == 1 and misled.pink_floor > 0.0 and misled.deviations.largest_gap > 0.5

  fitted = fit_sensor(recording, first_span: 64)
  expect fitted.parts.size == 3 and fitted.deviations.largest_gap < 0.2
  expect is_within(0.04, fitted.white_size, 1.0) and is_within(0.04, fitted.pink_floor, 0.1)
}
