// So few eighths multiply with no rounding.
type Eighths = Int where -7 <= it <= 7
type FewSines = List<Eighths> where it.size <= 8

test "the two versions give the same coefficients, in opposite orders" (eighths: FewSines) {
  sines = eighths.map(count => F64(count) / 8.0)
  oldest_first = wide_coefficients_oldest_first(sines.map(high => Wide { high }))
  expect oldest_first.reversed().map(wide => wide.high) == coefficients_latest_first(sines)
}
