import noise { allan_deviation, fit_sensor }
import ./helpers { is_within, repeated }

fn ramp(count: Size) -> List<F64> { List.filled_by(count, t => F64(t)) }

fn expect_three_places(found: [F64], expected: [F64]) {
  expect found.map(number => number.round_to(3)) == expected
}

test "a ramp is fitted as a walk, at any level and in any unit" {
  (unit, level) = each((1.0, 0.0), (1.0, 1e12), (1e200, 0.0), (1e-200, 0.0), (5e306, 0.0))
  fitted = fit_sensor(ramp(32).map(value => level + unit * value))
  expect is_within(1e-15, fitted.mean, level + 15.5 * unit)
  expect_three_places(fitted.scores, [
    -53.932, -71.819, -83.507, -68.353, -80.042, -80.042, -76.576,
  ])
  expect fitted.parts.size == 1 and fitted.white_size == 0.0 and fitted.pink_floor == 0.0

  report = fitted.deviations
  expect report.spans == [1, 2, 4]
  expect_three_places(report.recorded.map(deviation => deviation / unit), [0.707, 1.414, 2.828])
  expect_three_places(report.fitted.map(deviation => deviation / unit), [1.040, 1.274, 1.725])
  expect_three_places([fitted.walk_shock / unit, report.largest_gap], [1.471, 0.640])
}

test "an alternation is fitted as white noise" {
  fitted = fit_sensor(repeated([1.0, -1.0], 32))
  expect fitted.parts.size == 1 and fitted.pink_floor == 0.0 and fitted.walk_shock == 0.0
  expect_three_places([fitted.white_size, fitted.scores[0]], [1.069, 24.114])
  expect fitted.deviations.largest_gap == 1.0
}

test "the spans double from the first while they're at most an eighth of the recording" {
  expect fit_sensor(ramp(63)).deviations.spans == [1, 2, 4]
  expect fit_sensor(ramp(64)).deviations.spans == [1, 2, 4, 8]
  expect fit_sensor(ramp(96), first_span: 3).deviations.spans == [3, 6, 12]
}

test "pink has the fewest octaves that cover the recording, unless it's given a count" {
  expect [32, 33, 64, 65].map(count => fit_sensor(ramp(count)).octaves) == [5, 6, 6, 7]
  octaves = each(1, 40)
  expect fit_sensor(ramp(32), octaves: octaves).octaves == octaves
}

test "a recording that's too short, constant or not finite is refused, as are bad settings" {
  expect fit_sensor(ramp(each(0, 1, 31))) fails :too_short
  expect fit_sensor(ramp(95), first_span: each(3, Int.max_value())) fails :too_short
  expect fit_sensor(List.filled(32, 0.1)) fails :constant
  expect fit_sensor(repeated([1.0, -1.0], 64), first_span: 2) fails :constant
  expect fit_sensor(repeated([0.1, 0.7, -21.3], 100), first_span: 3) fails :constant
  expect fit_sensor(ramp(32) + [F64.nan()]) fails :not_finite(32)
  expect fit_sensor(ramp(32), first_span: each(0, -1)) fails :bad_span
  expect fit_sensor(ramp(32), octaves: each(-1, 0, 41)) fails :bad_octaves
}

test "a deviation or a size that's too large to hold is an overflow" {
  expect fit_sensor(repeated([1.2e308, -1.2e308], 32)) succeeds
  expect fit_sensor(repeated([1.3e308, -1.3e308], 32)) fails :overflow

  // This is white noise alone, whose size is over twice its deviation at span 16.
  square_wave = repeated(List.filled(16, 1e308) + List.filled(16, -1e308), 512)
  expect allan_deviation(square_wave, 16) succeeds
  expect fit_sensor(square_wave, first_span: 16) fails :overflow
}
