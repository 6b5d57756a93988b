// Recordings that some order predicts with no error at all.

import noise { Stream, fit }
import ./helpers { normal_draws, repeated }

fn expect_exact_fit(pattern: [F64], coefficients: [F64]) {
  // Rounding spoils the last two, as it would most real recordings.
  (unit, level) = each((1.0, 0.0), (1e300, 0.0), (1e-300, 0.0), (0.1, 0.7), (0.3, -21.3))
  fitted = fit(repeated(pattern, 100).map(value => level + unit * value))
  expect fitted.order() == coefficients.size and fitted.scores.size == coefficients.size + 1
  for i, coefficient in coefficients { expect fitted.coefficients[i].is_near(coefficient, 1e-6) }
  expect fitted.scores.all(score => score.is_finite())
  expect 0.0 < fitted.shock < 5e-7 * unit
  expect fitted.correlations.largest_gap < 0.41

  var stream = Stream([fitted.part], seed: 1)
  expect stream.next(1000).all(value => value.abs() < 5.0 * unit)
}

test "an alternation has order 1, and no longer one is tried" {
  expect_exact_fit([1.0, -1.0], coefficients: [-1.0])
}

test "a wave of four steps has order 2, and no longer one is tried" {
  expect_exact_fit([1.0, 0.0, -1.0, 0.0], coefficients: [0.0, -1.0])
}

test "an exact order's partial correlation is 1e-13 inside the edge" {
  fitted = fit(repeated([1.0, -1.0], 100), score: :aic)
  expect fitted.coefficients == [-0.9999999999999]
  expect fitted.scores[1].is_near(100.0 * (2e-13).ln() + 2.0, 1e-9)
}

test "faint noise isn't taken for rounding" {
  draws = normal_draws(100, seed: 1)
  fitted = fit(List.filled_by(100, t => [1.0, -1.0][t % 2] + 1e-10 * draws[t]))
  expect fitted.scores.size == 21 and 0.5e-10 < fitted.shock < 2e-10
}
