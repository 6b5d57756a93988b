// A slow fit, straight from the textbook formulas, that shares no code with the package.

pub fn plain_covariance(values: [F64], lag: Int) -> F64 {
  var sum = 0.0, products = 0.0
  for value in values { sum += value }
  mean = sum / F64(values.size)
  for t in lag..values.size { products += (values[t] - mean) * (values[t - lag] - mean) }
  products / F64(values.size)
}

// Burg's method, with every error worked out afresh from the values.
pub fn plain_coefficients(values: [F64], order: Size) -> List<F64> {
  if order == 0 { return [] }

  shorter = plain_coefficients(values, order - 1)
  mean = values.sum() / F64(values.size)
  var products = 0.0, squares = 0.0
  for t in order..values.size {
    var forward = values[t] - mean, backward = values[t - order] - mean
    for i, coefficient in shorter {
      forward -= coefficient * (values[t - 1 - i] - mean)
      backward -= coefficient * (values[t - order + 1 + i] - mean)
    }

    products += forward * backward
    squares += forward * forward + backward * backward
  }

  partial = 2.0 * products / squares
  List.filled_by(order - 1, i => shorter[i] - partial * shorter[order - 2 - i]) + [partial]
}
