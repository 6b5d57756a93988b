import ./stability
import ../numbers/wide { one }
import ../prediction/methods { unfolded_variance }
import ../tests/factors { combined, seasonal }

// A root is 1 - 2^-nearness from 0. A season's roots are spread around the circle.
type Nearness = Int where 1 <= it <= 26
type Period = Int where 1 <= it <= 7
type Factor = rising(Period, Nearness) | flipping(Period, Nearness) | ringing(u8, Nearness)
type Factors = List<Factor> where 1 <= it.size <= 4

fn radius(nearness: Nearness) -> F64 { 1.0 - (1.0).ldexp(-nearness) }

fn Factor.coefficients(self) -> List<F64> {
  match self {
    :rising(period, nearness) => seasonal(period, radius(nearness))
    :flipping(period, nearness) => seasonal(period, -radius(nearness))
    :ringing(angle, nearness) => [
      2.0 * radius(nearness) * (F64(angle) / 81.0).cos(),
      -radius(nearness).powi(2),
    ]
  }
}

// Many of these are too smooth to fold, so this also tests that folding knows when to give up.
test "folding makes no difference to an Allan variance" (factors: Factors, shift: u8, extra: u8) {
  var coefficients = List<F64>()
  for factor in factors { coefficients = combined(coefficients, factor.coefficients()) }
  lattice = Lattice(stability.rotations_if_stable(coefficients) else return)
  span = (1 << (shift % 63)) + Int(extra)

  rotations = lattice.rotations.map(rotation => rotation.widened())
  weights = List.filled_by(rotations.size, i => if i == 0 { one } else { zero })
  unfolded = unfolded_variance(weights, span, (edit memory) => fade(rotations, edit memory))
  expect lattice.allan_variance(span).is_near(unfolded, 2e-14 * unfolded)
}
