import noise { Score, Stream, autoregression, fit, white }
import ./helpers { Kinds, hourly_readings, parts_of }
import ./plain_fit { plain_fit }

fn expect_textbook_fit(recording: [F64], max_order: Size, score: Score) {
  count = F64(recording.size)
  fitted = fit(recording, max_order, score)
  plain = List.filled_by(max_order + 1, order => plain_fit(recording, order))

  expect fitted.scores.size == max_order + 1
  for order, candidate in plain {
    penalty = F64(order) * if score is :bic { count.ln() } else { 2.0 }
    expected = count * (candidate.shock / plain[0].shock).powi(2).ln() + penalty
    expect fitted.scores[order].is_near(expected, 1e-7)
    expect fitted.scores[fitted.order()] <= fitted.scores[order]
  }

  chosen = plain[fitted.order()]
  expect fitted.shock.is_near(chosen.shock, 1e-9 * chosen.shock)
  for i, coefficient in chosen.coefficients {
    expect fitted.coefficients[i].is_near(coefficient, 1e-9)
  }
}

test "it agrees with the textbook formulas" (kinds: Kinds, seed: Int, extra: u8, score: Score) {
  var stream = Stream(parts_of(kinds) + [white(0.05)], seed, mean: 7.0)
  expect_textbook_fit(stream.next(7 + Int(extra)), max_order: 6, score: score)
}

test "a long fit agrees with them too" {
  recording = hourly_readings(100)
  score = each(Score.all)
  expect fit(recording, max_order: 60, score: score).order() >= 48
  expect_textbook_fit(recording, max_order: 60, score: score)
}

test "a recording that hardly changes from one value to the next is still fitted" {
  ramp = List.filled_by(100_000, i => F64(i))
  expect fit(ramp, max_order: 2).coefficients[0] > 0.9999
}

test "the score is BIC by default" {
  recording = hourly_readings(5)
  expect fit(recording).scores == fit(recording, score: :bic).scores
}

const sources: List<List<F64>> = [[], [0.9], [1.5, -0.7], [0.0, 0.0, 0.0, 0.5]]

test "it finds the autoregression that made a recording" {
  coefficients = sources[each(0..4)]
  var stream = Stream([autoregression(2.0, coefficients)], seed: 11, mean: 50.0)
  fitted = fit(stream.next(20_000))
  expect fitted.order() == coefficients.size
  expect fitted.shock.is_near(2.0, 0.05) and fitted.mean.is_near(50.0, 0.5)
  for i, coefficient in coefficients { expect fitted.coefficients[i].is_near(coefficient, 0.03) }
}

test "its part is the autoregression that it describes" (kinds: Kinds, seed: Int) {
  var source = Stream(parts_of(kinds) + [white(0.05)], seed)
  fitted = fit(source.next(300))
  var from_part = Stream([fitted.part], seed)
  var described = Stream([autoregression(fitted.shock, fitted.coefficients)], seed)
  expected = described.next(50)
  for t, value in from_part.next(50) { expect value.is_near(expected[t], 1e-8 * fitted.shock) }
}

test "the orders that it tries" {
  ramp = List.filled_by(100, i => F64(i))
  expect fit(ramp).scores.size == 21
  expect fit(ramp, max_order: 0).scores == [0.0]
  expect fit(ramp, max_order: 5000).scores.size == 100
  expect fit(ramp[..2]).scores.size == 2
  expect fit(ramp[..99]).scores.size == 20
  expect fit(hourly_readings(1000)).scores.size == 44
}

test "a recording that's too short, constant or not finite is refused" {
  expect fit([]) fails :too_short
  expect fit([1.0]) fails :too_short
  expect fit([0.1, 0.1, 0.1]) fails :constant
  expect fit([1.0, 2.0, F64.nan()]) fails :not_finite(2)
}

test "a pulse that's predictable down to rounding still gives stable noise" {
  pulse = List.filled_by(2001, i => F64(i - 1000) * (-(F64(i - 1000) / 100.0).powi(2)).exp())
  fitted = fit(pulse)
  expect fitted.scores.size < 34 and fitted.scores.all(score => score.is_finite())
  var stream = Stream([fitted.part], seed: 1)
  expect stream.next(20_000).all(value => value.abs() < 100.0)
}

test "a recording that swings between the largest F64s is fitted" {
  half = each(5, 6)
  fitted =
    fit(List.filled(half, F64.max_value()) + List.filled(half, -F64.max_value()), max_order: 0)
  expect fitted.shock == F64.max_value()
}
