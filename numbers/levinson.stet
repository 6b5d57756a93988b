// Levinson's recursion, which turns a lattice's sines into an autoregression's coefficients.
// filters/stability.stet runs it backward.
//
// There are two versions, in opposite orders. Neither can stand in for the other, since they round
// differently.

import ./negligible { zero_if_negligible }
import ./wide { Wide, add_multiple, zero }

// A fit reports these. They're in the order that `autoregression` takes.
pub fn coefficients_latest_first(sines: [F64]) -> List<F64> {
  claim result.size == sines.size

  var coefficients = List<F64>()
  for sine in sines { coefficients = step_up(coefficients, sine) }
  coefficients
}

// Returns the next order's coefficients. Both lists have the one for the latest value first.
pub fn step_up(shorter: [F64], sine: F64) -> List<F64> {
  claim result.size == shorter.size + 1

  var longer = List.filled_by(shorter.size, i => shorter[i] - sine * shorter[shorter.size - 1 - i])
  longer.push(sine)
  longer
}

// Folding uses these. It needs 32 digits, and lines them up with lags that count upward.
pub fn wide_coefficients_oldest_first(sines: [Wide]) -> List<Wide> {
  claim result.size == sines.size

  var coefficients = List<Wide>()
  for sine in sines {
    var longer = [sine] + coefficients
    add_multiple(edit longer[1..], zero.minus(sine), coefficients.reversed())
    coefficients = longer.map(zero_if_negligible)
  }

  coefficients
}
