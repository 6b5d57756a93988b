// The sums of lagged products at every lag at once, by the fast Fourier transform. Their transform
// is the power at each frequency.

import math { tau }

type Complex { real: F64, imaginary: F64 = 0.0 }

fn Complex.plus(self, other: Complex) -> Complex {
  Complex { real: @real + other.real, imaginary: @imaginary + other.imaginary }
}

fn Complex.minus(self, other: Complex) -> Complex {
  Complex { real: @real - other.real, imaginary: @imaginary - other.imaginary }
}

fn Complex.times(self, other: Complex) -> Complex {
  Complex {
    real: @real * other.real - @imaginary * other.imaginary,
    imaginary: @real * other.imaginary + @imaginary * other.real,
  }
}

fn Complex.conjugate(self) -> Complex { Complex { real: @real, imaginary: -@imaginary } }

// For lags 0 to `last_lag`, returns the sum of the products of values that are that far apart, as
// a share of the sum at lag 0.
pub fn correlations(values: [F64], last_lag: Size) -> List<F64> {
  require last_lag < values.size
  claim result.size == last_lag + 1

  // The transform joins the ends, so zeros keep them more than `last_lag` apart.
  var terms = values.map(real => Complex { real })
  terms.grow_to(1 << (values.size + last_lag - 1).bit_width(), Complex { real: 0.0 })
  correlate(edit terms, turns: 0.0)
  List.filled_by(last_lag + 1, lag => terms[lag].real / terms[0].real)
}

// Transforms the terms, takes each frequency's power, and transforms back, but doesn't divide by
// their count, which is a power of two.
//
// They're a polynomial in z, for the frequencies at which z to the power of that count is `turns`
// of the way around the circle. Its two square roots split those frequencies in half.
fn correlate(edit terms: [Complex], turns: F64) {
  decreases terms.size

  if terms.size <= 1 {
    for edit term in terms { term = term.times(term.conjugate()) }
    return
  }

  half = terms.size / 2
  angle = tau * turns / 2.0
  root = Complex { real: angle.cos(), imaginary: angle.sin() }
  for i in 0..half {
    (low, high) = (terms[i], terms[half + i].times(root))
    terms[i] = low.plus(high)
    terms[half + i] = low.minus(high)
  }

  correlate(edit terms[..half], turns / 2.0)
  correlate(edit terms[half..], turns / 2.0 + 0.5)
  for i in 0..half {
    (low, high) = (terms[i], terms[half + i])
    terms[i] = low.plus(high)
    terms[half + i] = low.minus(high).times(root.conjugate())
  }
}
