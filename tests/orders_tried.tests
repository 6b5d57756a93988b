// Which orders a fit tries. exact_fits.tests and smooth_fits.tests have the recordings that stop it
// early, since they leave nothing but rounding.

import noise { Score, fit, white }
import ./helpers { expect_near, hourly_readings, normal_draws, record }

test "the orders that it tries" {
  hiss = normal_draws(100, seed: 1)
  expect fit(hiss).scores.size == 21
  expect fit(hiss, max_order: 0).scores == [0.0]
  expect fit(hiss, max_order: 5000).scores.size == 51
  expect fit(hiss[..2]).scores.size == 1
  expect fit(hiss[..2], max_order: 1).scores.size == 2
  expect fit(hiss[..47]).scores.size == 16
  expect fit(hiss[..48]).scores.size == 17
  expect fit(hiss[..99]).scores.size == 20
  expect fit(hourly_readings(1000)).scores.size == 44
}

test "by default, a short recording's orders stop at a third of its length, but its lags don't" {
  recording = [0.0, 3.0, 5.0, 4.0, 1.0, -3.0, -5.0, -4.0, -2.0, 1.0]
  fitted = fit(recording)
  expect_near(fitted.scores, [0.0, -5.305091, -31.970316, -30.606497])
  expect_near(fitted.coefficients, [1.439285, -0.972008])
  expect fitted.shock.is_near(0.522909, 1e-6)
  expect fitted.correlations.recorded.size == 10 and fitted.correlations.fitted.size == 10

  longer = fit(recording, max_order: 5)
  expect_near(longer.scores, fitted.scores + [-30.517892, -29.653068])
  expect longer.coefficients == fitted.coefficients and longer.shock == fitted.shock
  expect longer.correlations == fitted.correlations
}

test "a blip among zeros is scored up to half its length" {
  (unit, level) = each((1.0, 0.0), (0.1, 0.7))
  blip = [0.0, 1.0, 0.0, -1.0, 0.0, 0.0, 0.0].map(value => level + unit * value)
  unexplained = [1.0, 1.0, 5.0 / 9.0, 5.0 / 9.0]
  scores = List.filled_by(4, order => 7.0 * unexplained[order].ln() + 2.0 * F64(order))
  expect_near(fit(blip, max_order: 6, score: :aic).scores, scores)
}

// An order near a recording's length can match any values at all, so a fit stops at half of it.
test "a large maximum finds no long memory in white noise" {
  (score, order, shock) = each((Score.bic, 0, "0.92525"), (Score.aic, 2, "0.89302"))
  hiss = record([white(1.0)], seed: 1, count: 101)
  fitted = fit(hiss[..100], max_order: 100, score: score)
  expect fitted.order() == order and fitted.shock.to_fixed(5) == shock
  expect fitted.scores.size == 51 and fitted.correlations.recorded.size == 100
  expect fitted.scores == fit(hiss[..100], max_order: 50, score: score).scores
  expect fit(hiss, max_order: 101, score: score).scores.size == 51
}

test "five values are fitted up to order 2, and two values up to order 1" {
  fitted = fit([1.0, 3.0, 2.0, 5.0, 4.0], max_order: 4)
  expect fitted.scores.map(score => score.to_fixed(4)) == ["0.0000", "1.6094", "3.0508"]
  expect fitted.order() == 0 and fitted.shock == (2.0).sqrt()
  expect fitted.correlations.recorded == [1.0, 0.0, 0.1, -0.4, -0.2]

  pair = fit([1.0, 2.0], max_order: 5)
  expect pair.scores.size == 2 and pair.order() == 1
}

test "every order is scored up to half the length, or the maximum if that's less" (
  extra: u8,
  max_order: u8,
  seed: Int,
  score: Score,
) {
  recording = record([white(1.0)], seed, 2 + Int(extra))
  longest = min(Int(max_order), recording.size / 2)
  fitted = fit(recording, max_order, score)
  expect fitted.scores.size == longest + 1

  capped = fit(recording, longest, score)
  expect fitted.scores == capped.scores and fitted.coefficients == capped.coefficients
  expect fitted.correlations == capped.correlations
}
