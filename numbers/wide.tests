test "it keeps the digits that an F64 would lose" {
  tiny = Wide { high: F64.epsilon() }
  expect one.plus(Wide { high: 1e-25 }).minus(one).high == 1e-25
  expect one.minus(one.plus(tiny).times(one.minus(tiny))).high == tiny.high * tiny.high
}

test "when the high halves cancel, both low halves are kept" {
  sum = Wide { high: 1.0, low: 1e-17 }.plus(Wide { high: -1.0, low: 1e-40 })
  expect sum == Wide { high: 1e-17, low: 1e-40 }
}

test "multiplying undoes dividing, to 30 digits" (a: u16, b: u16) {
  dividend = Wide { high: F64(a) + 0.1 }
  divisor = Wide { high: F64(b) + 0.3, low: 1e-18 }
  expect dividend.over(divisor).times(divisor).minus(dividend).high.abs() <= 1e-30 * dividend.high
}
