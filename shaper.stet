// Noise from the caller's own random numbers.

part of noise

// Turns random numbers, called draws, into noise. The draws should be independent, with a mean of 0
// and a variance of 1. Unless they're normal, only the mean and the covariances start settled.
//
// It works a draw at a time, and the parts take turns. That's why a chunk can end anywhere, even in
// the middle of a value.
pub type Shaper {
  parts: List<Part>,
  mean: F64,
  turn: Size,  // The part that gets the next draw.
  total: F64,  // What the parts before it have added to the value that's under way.
} where turn < parts.size
  // A part keeps the turn until it has settled.
  claim every i in 0..@turn { @parts[i].draws_to_settle() == 0 }

pub fn Shaper.new(parts: [Part], mean: F64 = 0.0) -> Shaper fails Problem {
  claim succeeds == (not parts.is_empty() and mean.is_finite())
  claim if succeeds {
    identical(result.parts, parts) and identical(result.mean, mean)
  }

  if parts.is_empty() { fail :no_parts }
  if not mean.is_finite() { fail :bad_mean }
  Shaper { parts, mean, turn: 0, total: 0.0 }
}

// Returns how many more draws it takes to get the next `count` values. A value takes one for each
// part, and the first takes more, to settle the stable parts. It fails with :too_many_draws if
// the answer is too large for an Int.
pub fn Shaper.draws_needed(self, count: Size) -> Int fails Problem {
  spec needed = if count == 0 { 0 } else { @draws_for(count) }
  claim if needed <= Int.max_value() {
    succeeds and result == needed
  } else {
    fails :too_many_draws
  }

  claim never panics

  if count == 0 { return 0 }
  var draws = i128(count) * @parts.size - @turn
  for part in @parts { draws += part.draws_to_settle() }

  Int.of(draws) else fail :too_many_draws
}

// Uses all of the draws, and returns the values that they complete. If it fails, it uses none.
pub fn Shaper.shape(edit self, draws: [F64]) -> List<F64> fails Problem {
  claim succeeds == (are_finite(draws) and are_finite(values_from(old self, draws)))
  claim if succeeds { are_finite(result) } else { identical(self, old self) }
  claim if succeeds {
    identical(result, values_from(old self, draws))
      and identical(self, shaper_after(old self, draws))
  }

  check_finite(draws)
  var ahead = copy self, values = List<F64>()
  for at, draw in draws {
    invariant identical(ahead, shaper_after(self, draws[..at]))
    invariant identical(values, values_from(self, draws[..at]))

    value = ahead.feed(draw) else continue
    proof draws_can_be_split(self, draws[..at + 1], draws[at + 1..])
    if not value.is_finite() { fail :overflow }
    values.push(value)
  }

  self = ahead
  values
}

// Takes one draw, and returns the value that it completes, if any.
fn Shaper.feed(edit self, draw: F64) -> F64? {
  claim @parts.size == old @parts.size
  claim (result is none) == ((old self).draws_for(1) > 1)
  claim @draws_for(1) == (old self).draws_for(if result is none { 1 } else { 2 }) - 1

  value = try @parts[@turn].feed(draw)
  total = @total + value
  if @turn + 1 < @parts.size {
    @turn += 1
    @total = total
    return none
  }

  @turn = 0
  @total = 0.0
  @mean + total
}
