// Noise from a seed.

part of noise

import random

// A Shaper that gets its draws from `random.new(seed).normal()`.
pub type Stream { shaper: Shaper, generator: random.Rng }

pub fn Stream.new(parts: [Part], seed: i128, mean: F64 = 0.0) -> Stream fails Problem {
  Stream { shaper: Shaper(parts, mean), generator: random.new(seed) }
}

// Returns the next `count` values. If it fails, the stream stays where it was.
pub fn Stream.next(edit self, count: Size) -> List<F64> fails Problem {
  var ahead = copy self, values = List<F64>()
  for _ in 0..@shaper.draws_needed(count) {
    value = ahead.shaper.feed(ahead.generator.normal()) else continue
    if not value.is_finite() { fail :overflow }
    values.push(value)
  }

  self = ahead
  values
}
