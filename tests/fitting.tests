import math { tau }
import noise { Score, Shaper, Stream, autoregression, drift, fit, white }
import ./helpers {
  Kinds, bits, draw_weights, expect_near, hourly_readings, normal_draws, parts_of, repeated,
}
import ./plain_fit { plain_coefficients }
import ./precise_fit { precise_shocks }

fn expect_textbook_fit(recording: [F64], max_order: Size, score: Score) {
  count = F64(recording.size)
  fitted = fit(recording, max_order, score)
  shocks = precise_shocks(recording, min(max_order, recording.size / 2))

  expect fitted.scores.size == shocks.size
  for order, shock in shocks {
    penalty = F64(order) * if score is :bic { count.ln() } else { 2.0 }
    expected = count * (shock / shocks[0]).powi(2).ln() + penalty
    expect fitted.scores[order].is_near(expected, 1e-7)
    expect fitted.scores[fitted.order()] <= fitted.scores[order]
  }

  chosen = shocks[fitted.order()]
  expect fitted.shock.is_near(chosen, 1e-9 * chosen)
  for i, coefficient in plain_coefficients(recording, fitted.order()) {
    expect fitted.coefficients[i].is_near(coefficient, 1e-9)
  }
}

test "it agrees with the textbook formulas" (kinds: Kinds, seed: Int, extra: u8, score: Score) {
  var stream = Stream(parts_of(kinds) + [white(0.05)], seed, mean: 7.0)
  expect_textbook_fit(stream.next(7 + Int(extra)), max_order: 6, score: score)
}

test "it agrees with them on seven values that an order of 6 would all but match" {
  var stream = Stream(parts_of([:silent, :trend, :weekly, :weekly]) + [white(0.05)], 6, mean: 7.0)
  expect_textbook_fit(stream.next(7), max_order: 6, score: :bic)
}

test "a long fit agrees with them too" {
  recording = hourly_readings(100)
  score = each(Score.all)
  expect fit(recording, max_order: 60, score: score).order() >= 48
  expect_textbook_fit(recording, max_order: 60, score: score)
}

test "a small recording, worked by hand" {
  fitted = fit([1.0, 2.0, 3.0, 4.0, 5.0, 6.0], max_order: 1, last_lag: 1)
  expect_near([fitted.mean, fitted.shock], [3.5, 1.073435])
  expect_near(fitted.coefficients, [7.0 / 9.0])
  expect_near(fitted.scores, [0.0, -3.780520])

  report = fitted.correlations
  expect_near(report.recorded, [1.0, 0.5])
  expect_near(report.fitted, [1.0, 7.0 / 9.0])
  expect_near([report.largest_gap, report.rms_gap], [5.0 / 18.0, 5.0 / 18.0])
}

test "a recording that hardly changes from one value to the next is still fitted" {
  ramp = List.filled_by(100_000, i => F64(i))
  expect fit(ramp, max_order: 2).coefficients[0] > 0.9999
}

test "the score is BIC by default" {
  recording = hourly_readings(5)
  expect fit(recording).scores == fit(recording, score: :bic).scores
}

const sources: List<List<F64>> = [[], [0.9], [1.5, -0.7], [0.0, 0.0, 0.0, 0.5]]

test "it finds the autoregression that made a recording" {
  coefficients = sources[each(0..4)]
  var stream = Stream([autoregression(2.0, coefficients)], seed: 11, mean: 50.0)
  fitted = fit(stream.next(20_000))
  expect fitted.order() == coefficients.size
  expect fitted.shock.is_near(2.0, 0.05) and fitted.mean.is_near(50.0, 0.5)
  for i, coefficient in coefficients { expect fitted.coefficients[i].is_near(coefficient, 0.03) }
}

test "its part is the autoregression that it describes" (kinds: Kinds, seed: Int) {
  var source = Stream(parts_of(kinds) + [white(0.05)], seed)
  fitted = fit(source.next(300))
  var from_part = Stream([fitted.part], seed)
  var described = Stream([autoregression(fitted.shock, fitted.coefficients)], seed)
  expected = described.next(50)
  for t, value in from_part.next(50) { expect value.is_near(expected[t], 1e-8 * fitted.shock) }
}

test "a fit's shock and coefficients may not rebuild its noise, but a saved shaper keeps it" {
  fitted = fit(repeated([5.0, 6.0, 6.0, 7.0, 9.0, 2.0, 1.0], 52 * 7))
  expect autoregression(fitted.shock, fitted.coefficients) fails :unstable

  var rebuilt = Stream([drift(fitted.shock, fitted.coefficients)], seed: 1)
  expect rebuilt.next(30).all(value => value.abs() < 2e-7)
  var from_part = Stream([fitted.part], seed: 1)
  expect from_part.next(30).map(value => value.abs().round_to(2)).max() == 2.44

  var unsaved = Shaper([fitted.part], fitted.mean), resumed = Shaper.resume(unsaved.save())
  draws = normal_draws(100, seed: 1)
  values = unsaved.shape(draws)
  expect values.size == 100 - fitted.order() and bits(resumed.shape(draws)) == bits(values)
}

test "a recording that's too short, constant or not finite is refused" {
  expect fit([]) fails :too_short
  expect fit([1.0]) fails :too_short
  expect fit([0.1, 0.1, 0.1]) fails :constant
  expect fit([1.0, 2.0, F64.nan()]) fails :not_finite(2)
}

test "a pulse that's predictable down to rounding still gives stable noise" {
  pulse = List.filled_by(2001, i => F64(i - 1000) * (-(F64(i - 1000) / 100.0).powi(2)).exp())
  fitted = fit(pulse)
  expect fitted.scores.size < 34 and fitted.scores.all(score => score.is_finite())
  var stream = Stream([fitted.part], seed: 1)
  expect stream.next(20_000).all(value => value.abs() < 100.0)
}

test "a recording that swings between the largest F64s is fitted" {
  half = each(5, 6)
  fitted =
    fit(List.filled(half, F64.max_value()) + List.filled(half, -F64.max_value()), max_order: 0)
  expect fitted.shock == F64.max_value()
}

test "the imitation of a hum has its variance over all seeds, but not in each stream" {
  fitted = fit(List.filled_by(20_000, t => (tau * F64(t) / 20.0).sin()))
  weights = draw_weights([fitted.part], 100)
  expect weights.all(row => math.dot(row, row).is_near(0.5, 1e-9))

  var stream = Stream([fitted.part], seed: 1)
  values = stream.next(20_000)
  expect (math.dot(values, values) / 20_000.0).sqrt().to_fixed(2) == "0.19"
}
