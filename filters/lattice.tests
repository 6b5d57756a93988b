import ./stability
import ../numbers/wide { one }
import ../prediction/methods { unfolded_variance }

// A root is 1 - 2^-nearness from 0. A season's roots are spread around the circle.
type Nearness = Int where 1 <= it <= 26
type Period = Int where 1 <= it <= 7
type Factor = rising(Period, Nearness) | flipping(Period, Nearness) | ringing(u8, Nearness)
type Factors = List<Factor> where 1 <= it.size <= 4

fn radius(nearness: Nearness) -> F64 { 1.0 - (1.0).ldexp(-nearness) }

fn coefficients_of(factors: [Factor]) -> List<F64> {
  var coefficients = List<F64>()
  for factor in factors {
    terms: List<F64> = match factor {
      :rising(period, nearness) => List.filled(period - 1, 0.0) + [radius(nearness)]
      :flipping(period, nearness) => List.filled(period - 1, 0.0) + [-radius(nearness)]
      :ringing(angle, nearness) => [
        2.0 * radius(nearness) * (F64(angle) / 81.0).cos(),
        -radius(nearness).powi(2),
      ]
    }

    var product = coefficients + List.filled(terms.size, 0.0)
    for j, b in terms {
      product[j] += b
      for i, a in coefficients { product[i + j + 1] -= a * b }
    }

    coefficients = product
  }

  coefficients
}

// Many of these are too smooth to fold, so this also tests that folding knows when to give up.
test "folding makes no difference to an Allan variance" (factors: Factors, shift: u8, extra: u8) {
  lattice = Lattice(stability.rotations_if_stable(coefficients_of(factors)) else return)
  span = (1 << (shift % 63)) + Int(extra)

  rotations = lattice.rotations.map(rotation => rotation.widened())
  weights = List.filled_by(rotations.size, i => if i == 0 { one } else { zero })
  unfolded = unfolded_variance(weights, span, (edit memory) => fade(rotations, edit memory))
  expect lattice.allan_variance(span).is_near(unfolded, 2e-14 * unfolded)
}
