// Builds coefficients for the tests and for bench/. It isn't a .tests file, since a program can't
// import one of those.

// Each value leans only on the one that came `period` before it.
pub fn seasonal(period: Int, coefficient: F64) -> List<F64> {
  List.filled(period - 1, 0.0) + [coefficient]
}

// Multiplies two autoregressions. The result has the roots of `coefficients`, and those of
// `factor`.
pub fn combined(coefficients: [F64], factor: [F64]) -> List<F64> {
  var product = coefficients + List.filled(factor.size, 0.0)
  for j, b in factor {
    product[j] += b
    for i, a in coefficients { product[i + j + 1] -= a * b }
  }

  product
}
