// Arithmetic with about 32 digits, on a number that's kept as the sum of two F64s
// ("double-double"). It relies on each step being rounded as it's written, so don't simplify the
// formulas.

// `high` is the nearest F64, and `low` is what that leaves out.
pub data Wide { high: F64, low: F64 = 0.0 }

pub const zero = Wide { high: 0.0 }
pub const one = Wide { high: 1.0 }
pub const two = Wide { high: 2.0 }

pub fn Wide.plus(self, other: Wide) -> Wide {
  highs = exact_sum(@high, other.high)
  lows = exact_sum(@low, other.low)
  most = exact_sum(highs.high, highs.low + lows.high)
  exact_sum(most.high, most.low + lows.low)
}

pub fn Wide.minus(self, other: Wide) -> Wide { @plus(Wide { high: -other.high, low: -other.low }) }

pub fn Wide.times(self, other: Wide) -> Wide {
  product = @high * other.high
  rounding = @high.mul_add(other.high, -product)
  exact_sum(product, rounding + (@high * other.low + @low * other.high))
}

pub fn Wide.over(self, other: Wide) -> Wide {
  quotient = @high / other.high
  remainder = @minus(other.times(Wide { high: quotient }))
  exact_sum(quotient, remainder.high / other.high)
}

pub fn add_multiple(edit totals: [Wide], factor: Wide, terms: [Wide]) {
  require totals.size == terms.size

  for i in 0..totals.size { totals[i] = totals[i].plus(factor.times(terms[i])) }
}

pub fn dot(a: [Wide], b: [Wide]) -> Wide {
  require a.size == b.size

  var total = zero
  for i in 0..a.size { total = total.plus(a[i].times(b[i])) }
  total
}

// Knuth's two-sum.
fn exact_sum(a: F64, b: F64) -> Wide {
  high = a + b
  from_b = high - a
  Wide { high, low: (a - (high - from_b)) + (b - from_b) }
}
