// Noise from a seed.

part of noise

import random

// A Shaper that gets its draws from `random.new(seed).normal()`. Only the seed's low 64 bits count.
pub type Stream { shaper: Shaper, generator: random.Rng }

pub fn Stream.new(parts: [Part], seed: i128, mean: F64 = 0.0) -> Stream fails Problem {
  claim succeeds == (not parts.is_empty() and mean.is_finite())

  Stream { shaper: Shaper(parts, mean), generator: random.new(seed) }
}

// Returns the next `count` values. If it fails, the stream stays where it was.
pub fn Stream.next(edit self, count: Size) -> List<F64> fails Problem {
  claim succeeds == are_finite(first_values(old self, count))
  claim if succeeds { are_finite(result) } else { identical(self, old self) }
  claim if succeeds { result.size == count }
  claim if succeeds {
    identical(result, first_values(old self, count))
      and identical(self, stream_after(old self, count))
  }

  var ahead = copy self, values = List<F64>()
  values.reserve(count)
  for done in 0..count {
    invariant identical(ahead, stream_after(self, done))
    invariant identical(values, first_values(self, done))

    value = ahead.step()
    proof counts_can_be_split(self, done + 1, count - done - 1)
    if not value.is_finite() { fail :overflow }
    values.push(value)
  }

  self = ahead
  values
}

fn Stream.step(edit self) -> F64 {
  claim never panics
  claim terminates

  loop {
    decreases @shaper.draws_for(1)

    if @shaper.feed(@generator.normal()) is some(value) { return value }
  }
}
