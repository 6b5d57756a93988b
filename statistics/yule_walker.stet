// Solves the Yule-Walker equations for each order, from what the order before leaves unexplained in
// each value (Itakura and Saito's lattice method). Working from the values' correlations would be
// quicker, but those are sums of products, and rounding them loses a smooth recording's detail.

import math
import ../filters/rotation { Rotation }

// The values need a mean of 0, and a size near enough to 1 that their squares can be multiplied.
// The first p rotations of the result are the lattice of order p, whose correlations match theirs
// up to lag p.
//
// There are `max_order` rotations, unless fewer already predict the values so well that rounding
// would decide among the rest.
pub fn rotations_for(values: [F64], max_order: Size) -> List<Rotation> {
  claim result.size <= max_order

  // What's left of each value when it's predicted from the ones before it, and from the ones after.
  // The values beyond the ends count as zeros, and each order reaches one further into those.
  zeros = List.filled(max_order, 0.0)
  var forward = values + zeros, backward = zeros + values

  var rotations = List<Rotation>(), coefficients = List<F64>(), unexplained = 1.0
  for order in 1..=max_order {
    edit later = forward[..values.size + order]
    edit earlier = backward[max_order - order..]
    rotation = rotation_for(later, earlier)
    coefficients = step_up(coefficients, rotation.sine)
    unexplained *= rotation.cosine * rotation.cosine
    if is_lost_in_rounding(unexplained, coefficients, values.size) { break }

    rotations.push(rotation)
    take_out_of_each_other(edit later, edit earlier, rotation.sine)
  }

  rotations
}

// The sine is the correlation of the two, which have the same energy. Their sums and differences
// are squared separately, so that the cosine keeps its digits when the sine is near 1 or -1.
fn rotation_for(later: [F64], earlier: [F64]) -> Rotation {
  require later.size == earlier.size

  together = math.sum_of_pairs(later, earlier, (a, b) => (a + b) * (a + b))
  apart = math.sum_of_pairs(later, earlier, (a, b) => (a - b) * (a - b))
  total = together + apart
  Rotation { sine: (together - apart) / total, cosine: 2.0 * (together * apart).sqrt() / total }
}

fn take_out_of_each_other(edit later: [F64], edit earlier: [F64], share: F64) {
  require later.size == earlier.size

  for t in 0..later.size {
    (a, b) = (later[t], earlier[t])
    later[t] = a - share * b
    earlier[t] = b - share * a
  }
}

// Rounding changes each value's last digits, and the coefficients amplify that. A score multiplies
// the resulting error by the count. The 100 is a margin, since the error builds up over the orders.
fn is_lost_in_rounding(unexplained: F64, coefficients: [F64], count: Size) -> Bool {
  rounding = (100.0 * F64.epsilon()).powi(2) * (1.0 + math.dot(coefficients, coefficients))
  unexplained < F64(count) * rounding
}

// Returns a lattice's coefficients, with the one for the latest value first.
pub fn coefficients_of(rotations: [Rotation]) -> List<F64> {
  claim result.size == rotations.size

  var coefficients = List<F64>()
  for rotation in rotations { coefficients = step_up(coefficients, rotation.sine) }
  coefficients
}

fn step_up(shorter: [F64], sine: F64) -> List<F64> {
  claim result.size == shorter.size + 1

  var longer = List.filled_by(shorter.size, i => shorter[i] - sine * shorter[shorter.size - 1 - i])
  longer.push(sine)
  longer
}
