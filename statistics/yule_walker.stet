// Finds the autoregression of each order that has some given correlations, by Levinson's recursion.

import ../filters/rotation { Rotation }

// `correlations` starts at lag 0. The first p rotations of the result are the lattice of order p,
// whose correlations match up to lag p.
//
// There's one for each later lag, unless the earlier ones already predict the values so well that
// only rounding is left. That shows as a sine of 1 or more, which no stable lattice has.
pub fn rotations_for(correlations: [F64]) -> List<Rotation> {
  var rotations = List<Rotation>(), coefficients = List<F64>(), unexplained = 1.0
  for lag in 1..correlations.size {
    var surprise = correlations[lag]
    for i, coefficient in coefficients { surprise -= coefficient * correlations[lag - 1 - i] }
    sine = surprise / unexplained
    if not (sine.abs() < 1.0) { break }

    cosine_squared = (1.0 - sine) * (1.0 + sine)
    rotations.push(Rotation { sine, cosine: cosine_squared.sqrt() })
    coefficients = step_up(coefficients, sine)
    unexplained *= cosine_squared
  }

  rotations
}

// Returns a lattice's coefficients, with the one for the latest value first.
pub fn coefficients_of(rotations: [Rotation]) -> List<F64> {
  claim result.size == rotations.size

  var coefficients = List<F64>()
  for rotation in rotations { coefficients = step_up(coefficients, rotation.sine) }
  coefficients
}

fn step_up(shorter: [F64], sine: F64) -> List<F64> {
  claim result.size == shorter.size + 1

  var longer = List.filled_by(shorter.size, i => shorter[i] - sine * shorter[shorter.size - 1 - i])
  longer.push(sine)
  longer
}
