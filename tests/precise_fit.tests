// A slow fit with 32 digits, for recordings that are too smooth for plain_fit. It shares no code
// with the package's fit.

import math
import ../filters/wide { Wide }

// Returns the shock of each order from 0 up. Their squares are the pivots that Gaussian elimination
// finds in the matrix of covariances.
pub fn precise_shocks(values: [F64], max_order: Size) -> List<F64> {
  mean = math.exact_sum(values) / F64(values.size)
  offsets = values.map(value => value - mean)
  size = max_order + 1
  covariances = List.filled_by(size, lag => covariance(offsets, lag))
  var rows = List.filled_by(size, i => List.filled_by(size, j => covariances[(i - j).abs()]))
  for pivot in 0..size {
    for i in pivot + 1..size {
      factor = rows[i][pivot].over(rows[pivot][pivot])
      for j in pivot..size { rows[i][j] = rows[i][j].minus(factor.times(rows[pivot][j])) }
    }
  }

  List.filled_by(size, order => rows[order][order].high.sqrt())
}

fn covariance(offsets: [F64], lag: Int) -> Wide {
  var sum = math.ExactSum.new()
  sum.add_dot(offsets[..offsets.size - lag], offsets[lag..])
  high = sum.value()
  sum.add(-high)
  Wide { high, low: sum.value() }.over(Wide { high: F64(offsets.size) })
}
