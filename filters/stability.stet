// Decides whether an autoregression is stable. Its coefficients are for the latest value first.

import math
import ./rotation { Rotation }
import ../numbers/wide { Wide, one }

// A disturbance has to fade by more than this share at each step. With no margin, rounding would
// let in the likes of [-0.7, 0.3], which is meant never to fade, and it would start at a huge
// value.
const least_decay = 1e-9

// Returns the rotations of the autoregression's lattice, or none if it isn't stable. Their sines
// are its partial correlations, from lag 1 up.
pub fn rotations_if_stable(coefficients: [F64]) -> List<Rotation>? {
  claim if result is some(rotations) { passes_at_every_lag(rotations, coefficients.size) }

  if adds_up_to_one(coefficients) { return none }
  _ = try step_down(with_slower_decay(coefficients))
  step_down(coefficients.map(high => Wide { high }))
}

// Such coefficients are a random walk. If it's smoothed, its roots crowd together, and rounding can
// move them by far more than `least_decay`. Their sum only moves in its last digits.
fn adds_up_to_one(coefficients: [F64]) -> Bool {
  math.exact_sum(coefficients + [-1.0]).abs() <= 1e-15 * coefficients.sum(term => term.abs())
}

// A cosine is the square root of 1 - sine², so only a partial correlation between -1 and 1 has a
// positive one.
spec fn passes_at_every_lag(rotations: [Rotation], order: Int) -> Bool {
  rotations.size == order and every rotation in rotations { rotation.cosine > 0.0 }
}

// Divides each root by 1 - least_decay.
fn with_slower_decay(coefficients: [F64]) -> List<Wide> {
  radius = one.minus(Wide { high: least_decay })
  var power = one, slower = List<Wide>()
  for high in coefficients {
    power = power.times(radius)
    slower.push(Wide { high }.over(power))
  }

  slower
}

// The Schur-Cohn test, which runs Levinson's recursion backward. Each step divides by a number that
// can be tiny, so in plain F64s it misjudges smooth signals, whose roots crowd together.
fn step_down(take coefficients: List<Wide>) -> List<Rotation>? {
  claim if result is some(rotations) { passes_at_every_lag(rotations, coefficients.size) }

  var rest = coefficients, rotations = List<Rotation>()
  for order in reverse 0..rest.size {
    sine = rest[order]
    cosine_squared = one.minus(sine).times(one.plus(sine))
    if not (cosine_squared.high > 0.0) { return none }  // This also catches the NaN of an overflow.

    rotations.push(Rotation { sine: sine.high, cosine: cosine_squared.high.sqrt() })
    rest =
      List.filled_by(order, i => rest[i].plus(sine.times(rest[order - 1 - i])).over(cosine_squared))
  }

  rotations.reversed()
}
