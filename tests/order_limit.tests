// An order near a recording's length can match any values at all, so a fit stops at half of it.

import noise { Score, fit, white }
import ./helpers { record }

test "a large maximum finds no long memory in white noise" {
  (score, order, shock) = each((Score.bic, 0, "0.92525"), (Score.aic, 2, "0.89302"))
  hiss = record([white(1.0)], seed: 1, count: 101)
  fitted = fit(hiss[..100], max_order: 100, score: score)
  expect fitted.order() == order and fitted.shock.to_fixed(5) == shock
  expect fitted.scores.size == 51 and fitted.correlations.recorded.size == 100
  expect fitted.scores == fit(hiss[..100], max_order: 50, score: score).scores
  expect fit(hiss, max_order: 101, score: score).scores.size == 51
}

test "five values are fitted up to order 2, and two values up to order 1" {
  fitted = fit([1.0, 3.0, 2.0, 5.0, 4.0], max_order: 4)
  expect fitted.scores.map(score => score.to_fixed(4)) == ["0.0000", "1.6094", "3.0508"]
  expect fitted.order() == 0 and fitted.shock == (2.0).sqrt()
  expect fitted.correlations.recorded == [1.0, 0.0, 0.1, -0.4, -0.2]

  pair = fit([1.0, 2.0], max_order: 5)
  expect pair.scores.size == 2 and pair.order() == 1
}

test "every order is scored up to half the length, or the maximum if that's less" (
  extra: u8,
  max_order: u8,
  seed: Int,
  score: Score,
) {
  recording = record([white(1.0)], seed, 2 + Int(extra))
  longest = min(Int(max_order), recording.size / 2)
  fitted = fit(recording, max_order, score)
  expect fitted.scores.size == longest + 1

  capped = fit(recording, longest, score)
  expect fitted.scores == capped.scores and fitted.coefficients == capped.coefficients
  expect fitted.correlations == capped.correlations
}
