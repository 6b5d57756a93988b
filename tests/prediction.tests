import math
import noise {
  Part, autoregression, drift, fit, pink, pink_with_floor, predicted_allan_deviation, white,
}
import ./factors { seasonal }
import ./helpers { Kinds, Order, adding_up_to, draw_weights, is_within, normal_draws, parts_of }

// Works out the expected Allan deviation at one starting point from what a real Shaper does with
// each draw.
fn real_deviation(weights: [List<F64>], start: Int, span: Int) -> F64 {
  var difference = List.filled(weights[0].size, 0.0)
  for t in start..start + span {
    for i in 0..difference.size { difference[i] += weights[t + span][i] - weights[t][i] }
  }

  (math.dot(difference, difference) / 2.0).sqrt() / F64(span)
}

fn expect_real_deviations(parts: [Part], tolerance: F64) {
  weights = draw_weights(parts, 50)
  for span in [1, 2, 3, 4, 7, 12, 21] {
    predicted = predicted_allan_deviation(parts, span)
    for start in [0, 1, 8] {
      expect is_within(tolerance, predicted, real_deviation(weights, start, span))
    }
  }
}

test "it's that of the noise that the parts make, from the first value on" (kinds: Kinds) {
  if kinds.has(:trend) or kinds.has(:weekly) {
    expect predicted_allan_deviation(parts_of(kinds), 1) fails :unpredictable_drift
  } else {
    expect_real_deviations(parts_of(kinds), 1e-12)
  }
}

test "that goes for long autoregressions" (order: Order, seed: Int) {
  expect_real_deviations([autoregression(0.3, adding_up_to(0.9999, order, seed))], 1e-11)
}

test "it goes for every count of pink's octaves, and for an autoregression of order 0" {
  expect_real_deviations([pink(2.0, each(1..=40)), autoregression(0.1, [])], 1e-12)
}

test "it goes for fits whose Allan deviation is next to nothing beside their size" {
  draws = normal_draws(200, seed: 1)
  faint = each(0.0, 1e-10)
  shape = each(0..4)
  recording = List.filled_by(200, t => {
    shapes = [[1.0, -1.0][t % 2], [1.0, 0.0, -1.0, 0.0][t % 4], F64(t % 3), F64(t * t) / 4e4]
    shapes[shape] + faint * draws[t]
  })

  // The noise's own rounding is a millionth of the faint draws.
  expect_real_deviations([fit(recording).part], 1e-5)
}

// The textbook formula for `autoregression(1.0, [a])`. It loses digits at spans within its memory.
fn first_order_deviation(a: F64, span: Int) -> F64 {
  m = F64(span)
  left = a.pow(m)
  half_square = m * (1.0 + a) / (1.0 - a) - a * (1.0 - left) * (3.0 - left) / (1.0 - a).powi(2)
  (half_square / ((1.0 - a) * (1.0 + a))).sqrt() / m
}

test "an autoregression of order 1 follows its formula, out to the longest span" {
  a = each(0.5, 0.999, -0.999, 0.999999998, -0.999999998)
  span = each(100_000_000, 1_234_567_891, 1 << 40, Int.max_value())
  predicted = predicted_allan_deviation([autoregression(1.0, [a])], span)
  expect is_within(1e-12, predicted, first_order_deviation(a, span))
}

test "over whole seasons, a season is the mean of that many autoregressions of order 1" {
  seasons = each(1, 9, 1001, 1_000_000_000_000)
  predicted = predicted_allan_deviation([autoregression(1.0, seasonal(168, 0.999))], 168 * seasons)
  expect is_within(1e-9, predicted, first_order_deviation(0.999, seasons) / (168.0).sqrt())
}

test "a season of 24 is right on both sides of half its length, where the method changes" {
  (span, expected) = each((12, "0.662266178533"), (13, "0.590593766115"), (24, "0.148087219440"))
  part = autoregression(1.0, seasonal(24, 0.9))
  expect predicted_allan_deviation([part], span).to_fixed(12) == expected
}

test "far beyond its memory, any autoregression is like white noise" {
  part = autoregression(0.3, adding_up_to(0.99, each(2, 7, 30), seed: 1))
  expect is_within(1e-12, predicted_allan_deviation([part], 1_000_000_000_000_000_000), 30e-9)
}

type Period = Int where 2 <= it <= 6

test "a fit at the edge of stability has a prediction at every span, which its size bounds" (
  pattern: [i8; 6],
  period: Period,
  shift: u8,
) {
  recording = List.filled_by(60, t => F64(pattern[t % period]) + 0.1 * F64(t % period))
  part = fit(recording, max_order: 8).part
  predicted = predicted_allan_deviation([part], Int.max_value() >> (shift % 63))
  expect 0.0 < predicted < 129.0 * (2.0).sqrt()
}

test "white noise, a walk and an autoregression, alone and together" {
  parts = [white(2.0), drift(3.0), autoregression(1.0, [0.5])]
  (span, variances, together) = each(
    (1, [4.0, 4.5, 2.0 / 3.0], 3.027650),
    (2, [2.0, 6.75, 0.625], 3.061862),
    (3, [4.0 / 3.0, 9.5, 0.587963], 3.379541),
  )

  for i, part in parts {
    expect predicted_allan_deviation([part], span).powi(2).is_near(variances[i], 5e-7)
  }

  expect predicted_allan_deviation(parts, span).is_near(together, 5e-7)
}

test "pink noise of size 1" {
  (span, expected) = each((1, 0.3429), (8, 0.3159), (1024, 0.3147))
  expect predicted_allan_deviation([pink(1.0, 16)], span).is_near(expected, 5e-5)
}

test "README's parts for a data sheet have its figures, at any rate" {
  per_second = each(100, 2000)
  rate = F64(per_second)
  (part, seconds, figure) = [
    (white(0.005 * rate.sqrt()), 1, 0.005),
    (pink_with_floor(0.002, octaves: 22), 100, 0.002),
    (drift(0.0001 / rate.sqrt()), 3, 0.0001),
  ][each(0..3)]
  expect is_within(0.01, predicted_allan_deviation([part], seconds * per_second), figure)
}

test "no parts, a bad span and any unstable drift but the plain walk are refused" {
  expect predicted_allan_deviation([], 1) fails :no_parts
  expect predicted_allan_deviation([white(1.0)], each(0, -1)) fails :bad_span
  unstable: List<List<F64>> = [[2.0, -1.0], [-1.0], [1.001], [0.9999999999], [1.0, 0.0]]
  for coefficients in unstable {
    parts = [white(1.0), drift(1.0, coefficients)]
    expect predicted_allan_deviation(parts, 1) fails :unpredictable_drift
  }

  expect_real_deviations([white(1.0), drift(1.0, [0.999])], 1e-12)
}

test "only a prediction that's too large to hold is an overflow" {
  unit = each(1e-300, 1e307)
  parts = [white(3.0 * unit), white(4.0 * unit)]
  expect is_within(1e-15, predicted_allan_deviation(parts, 1), 5.0 * unit)
  expect predicted_allan_deviation([white(1.5e308), white(1.5e308)], 1) fails :overflow
  expect predicted_allan_deviation([white(1.5e308), white(1.5e308)], 2) succeeds
  expect predicted_allan_deviation([drift(1e300)], Int.max_value()) fails :overflow
}
