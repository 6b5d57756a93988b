import math
import noise { Part, Shaper, Stream, autoregression, drift, fit, pink, white }
import random
import ./factors { seasonal }

// A few of each kind of part, for generated tests to mix.
pub type Kind = white | silent | pink | smooth | ringing | walk | trend | weekly | fitted

pub type Kinds = List<Kind> where 1 <= it.size <= 5

pub fn parts_of(kinds: [Kind]) -> List<Part> {
  kinds.map(kind => match kind {
    :white => white(0.3)
    :silent => white(0.0)
    :pink => pink(0.5)
    :smooth => autoregression(0.1, [0.95])
    :ringing => autoregression(0.7, [1.2, -0.9, 0.1])
    :walk => drift(0.01)
    :trend => drift(0.001, [2.0, -1.0])
    :weekly => drift(0.01, seasonal(7, 1.0))
    :fitted => fit(hourly_readings(15)).part
  })
}

// A noisy daily sawtooth, which takes an order of at least 24 to fit.
pub fn hourly_readings(days: Size) -> List<F64> {
  draws = normal_draws(24 * days, seed: 1)
  List.filled_by(draws.size, hour => F64(hour % 24) / 24.0 + 0.02 * draws[hour])
}

pub fn normal_draws(count: Size, seed: Int) -> List<F64> {
  var generator = random.new(seed)
  List.filled_by(count, _ => generator.normal())
}

pub fn record(parts: [Part], seed: i128, count: Size) -> List<F64> {
  var stream = Stream(parts, seed)
  stream.next(count)
}

pub fn repeated(pattern: [F64], count: Size) -> List<F64> {
  List.filled_by(count, t => pattern[t % pattern.size])
}

// Unlike ==, a comparison of these tells 0.0 from -0.0.
pub fn bits(values: [F64]) -> List<u64> { values.map(value => value.bits()) }

// Noise is linear in its draws, so its statistics can be found with no sampling. `result[t][i]` is
// how much of draw i is in value t, and the covariance of two values is the dot product of their
// rows.
pub fn draw_weights(parts: [Part], count: Size) -> List<List<F64>> {
  draw_count = Shaper(parts).draws_needed(count)
  var weights = List.filled(count, List<F64>())
  for i in 0..draw_count {
    var shaper = Shaper(parts)
    values = shaper.shape(List.filled_by(draw_count, j => if j == i { 1.0 } else { 0.0 }))
    for t, value in values { weights[t].push(value) }
  }

  weights
}

// Returns `order` positive coefficients that add up to `sum`. They're stable just when it's
// under 1.
pub fn adding_up_to(sum: F64, order: Size, seed: Int) -> List<F64> {
  var generator = random.new(seed)
  weights = List.filled_by(order, _ => 0.1 + generator.float())
  weights.map(weight => sum * weight / math.sum(weights))
}

// A fit of ten million values tries orders up to 70.
pub type Order = Int where 1 <= it <= 80

// Says whether `found` is off by no more than that share of `expected`.
pub fn is_within(share: F64, found: F64, expected: F64) -> Bool {
  found.is_near(expected, share * expected.abs())
}

pub fn expect_near(found: [F64], expected: [F64]) {
  expect found.size == expected.size
  for i, number in expected { expect found[i].is_near(number, 1e-6) }
}
