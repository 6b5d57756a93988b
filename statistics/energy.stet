// The sums over pairs of errors that give an order's partial correlation.

import math
import ../filters/rotation { Rotation }
import ../numbers/wide { Wide, zero }

// The squares of the pairs' sums, and of their differences, each added up. They're kept apart so
// that the cosine keeps its digits when the sine is near 1 or -1.
pub type Energy { together: F64, apart: F64 }

pub fn Energy.of(later: [F64], earlier: [F64]) -> Energy {
  require later.size == earlier.size

  Energy {
    together: math.sum_of_pairs(later, earlier, (a, b) => (a + b) * (a + b)),
    apart: math.sum_of_pairs(later, earlier, (a, b) => (a - b) * (a - b)),
  }
}

pub fn Energy.total(self) -> F64 { @together + @apart }

// The sine is the partial correlation: twice the sum of the pairs' products, over the sum of their
// squares.
pub fn Energy.rotation(self) -> Rotation {
  total = @total()
  Rotation { sine: (@together - @apart) / total, cosine: 2.0 * (@together * @apart).sqrt() / total }
}

// An Energy with 32 digits.
pub type WideEnergy { together: Wide, apart: Wide }

pub fn WideEnergy.of(later: [Wide], earlier: [Wide]) -> WideEnergy {
  require later.size == earlier.size

  var together = zero, apart = zero
  for t in 0..later.size {
    (sum, difference) = (later[t].plus(earlier[t]), later[t].minus(earlier[t]))
    together = together.plus(sum.times(sum))
    apart = apart.plus(difference.times(difference))
  }

  WideEnergy { together, apart }
}

pub fn WideEnergy.sine(self) -> Wide { @together.minus(@apart).over(@together.plus(@apart)) }

pub fn WideEnergy.rounded(self) -> Energy {
  Energy { together: @together.high, apart: @apart.high }
}
