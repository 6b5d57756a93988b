// Burg's method, which fits each order from the errors that the order before leaves. It never looks
// beyond the recording's ends, where any guess would be a jump that dwarfs a smooth one's shocks.

import math
import ../filters/rotation { Rotation }
import ../numbers/levinson { step_up }
import ../numbers/wide { Wide }
import ./centered { wide_offsets }
import ./energy { Energy, WideEnergy }

// An exact order's sine is kept this far from 1 or -1, so that its score is finite and its noise
// has a long-run state. Its cosine is then under a millionth.
const exact_gap = 1e-13
const exact_cosine = (exact_gap * (2.0 - exact_gap)).sqrt()

// `offsets` are the recording's, from its `Centered`. The first p rotations of the result are the
// lattice of order p.
//
// There are `max_order` rotations, unless fewer already predict the values so well that rounding
// would decide among the rest.
pub fn rotations_for(recording: [F64], offsets: [F64], max_order: Size) -> List<Rotation> {
  require offsets.size == recording.size, max_order < recording.size
  claim result.size <= max_order

  quick_rotations(offsets, max_order) else wide_rotations(wide_offsets(recording), max_order)
}

// Works in F64s, and returns none if the errors get too small for those.
fn quick_rotations(offsets: [F64], max_order: Size) -> List<Rotation>? {
  require max_order < offsets.size
  claim if result is some(rotations) { rotations.size == max_order }

  // What's left of each value when it's predicted from the ones before it, and from the ones after.
  var forward = copy offsets, backward = copy offsets
  count = offsets.size
  whole = Energy.of(forward, backward).total()

  var rotations = List<Rotation>(), coefficients = List<F64>()
  for order in 1..=max_order {
    edit later = forward[order..]
    edit earlier = backward[..count - order]
    energy = Energy.of(later, earlier)
    rotation = energy.rotation()
    coefficients = step_up(coefficients, rotation.sine)

    // If the values repeat, so does each step's rounding, which then adds up over the count. The
    // 1e5 is a margin, since it also builds up over the orders. This catches the NaN of 0 / 0 too.
    left = energy.total() / whole * rotation.cosine.powi(2)
    if not (left > 1e5 * F64(count) * least_share(coefficients, count)) { return none }

    rotations.push(rotation)
    take_out_of_each_other(edit later, edit earlier, rotation.sine)
  }

  rotations
}

fn take_out_of_each_other(edit later: [F64], edit earlier: [F64], share: F64) {
  require later.size == earlier.size

  for t in 0..later.size {
    (a, b) = (later[t], earlier[t])
    later[t] = a - share * b
    earlier[t] = b - share * a
  }
}

// Works with 32 digits, which is some ten times slower, until it's down to the values' own
// rounding.
fn wide_rotations(take offsets: List<Wide>, max_order: Size) -> List<Rotation> {
  require max_order < offsets.size
  claim result.size <= max_order

  count = offsets.size
  whole = WideEnergy.of(offsets, offsets).rounded().total()
  var forward = copy offsets, backward = offsets

  var rotations = List<Rotation>(), coefficients = List<F64>()
  for order in 1..=max_order {
    edit later = forward[order..]
    edit earlier = backward[..count - order]
    energy = WideEnergy.of(later, earlier)

    // Each order drops an error at each end, and those may have been all that was left.
    paired = energy.rounded().total() / whole
    if paired < least_share(coefficients, count) { break }

    rotation = energy.rounded().rotation()
    coefficients = step_up(coefficients, rotation.sine)
    if paired * rotation.cosine.powi(2) < least_share(coefficients, count) {
      if as_exact(rotation) is some(exact) { rotations.push(exact) }
      break
    }

    rotations.push(rotation)
    sine = energy.sine()
    for t in 0..later.size {
      (a, b) = (later[t], earlier[t])
      later[t] = a.minus(sine.times(b))
      earlier[t] = b.minus(sine.times(a))
    }
  }

  rotations
}

// Returns the share of the values' energy below which rounding could sway an order's score.
// Rounding changes each value's last digit, and the coefficients amplify that. A score multiplies
// the resulting error by the count. The 10 is a margin.
fn least_share(coefficients: [F64], count: Size) -> F64 {
  F64(count) * (10.0 * F64.epsilon()).powi(2) * (1.0 + math.dot(coefficients, coefficients))
}

// Of an order that leaves nothing but rounding, returns the rotation to use, or none if it isn't
// exact. The cosine is a constant, so rounding can't sway the order's score.
fn as_exact(rotation: Rotation) -> Rotation? {
  if rotation.cosine > exact_cosine { return none }
  Rotation { sine: (1.0 - exact_gap).copysign(rotation.sine), cosine: exact_cosine }
}
