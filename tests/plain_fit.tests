// A slow fit, straight from the textbook formulas, that shares no code with the package.

pub data PlainFit { coefficients: List<F64>, shock: F64 }

pub fn plain_covariance(values: [F64], lag: Int) -> F64 {
  var sum = 0.0, products = 0.0
  for value in values { sum += value }
  mean = sum / F64(values.size)
  for t in lag..values.size { products += (values[t] - mean) * (values[t - lag] - mean) }
  products / F64(values.size)
}

// Solves the Yule-Walker equations by Gauss-Jordan elimination.
pub fn plain_fit(values: [F64], order: Size) -> PlainFit {
  covariances = List.filled_by(order + 1, lag => plain_covariance(values, lag))
  var rows = List.filled_by(
    order,
    i => List.filled_by(order, j => covariances[(i - j).abs()]) + [covariances[i + 1]],
  )
  for pivot in 0..order {
    for i in 0..order {
      if i == pivot { continue }
      factor = rows[i][pivot] / rows[pivot][pivot]
      for j in 0..=order { rows[i][j] -= factor * rows[pivot][j] }
    }
  }

  coefficients = List.filled_by(order, i => rows[i][order] / rows[i][i])
  var variance = covariances[0]
  for i, coefficient in coefficients { variance -= coefficient * covariances[i + 1] }
  PlainFit { coefficients, shock: variance.sqrt() }
}
