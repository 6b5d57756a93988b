test "it keeps the digits that an F64 would lose" {
  one = Wide { high: 1.0 }
  tiny = Wide { high: F64.epsilon() }
  expect one.plus(Wide { high: 1e-25 }).minus(one).high == 1e-25
  expect one.minus(one.plus(tiny).times(one.minus(tiny))).high == tiny.high * tiny.high
}

test "multiplying undoes dividing, to 30 digits" (a: u16, b: u16) {
  dividend = Wide { high: F64(a) + 0.1 }
  divisor = Wide { high: F64(b) + 0.3, low: 1e-18 }
  expect dividend.over(divisor).times(divisor).minus(dividend).high.abs() <= 1e-30 * dividend.high
}
