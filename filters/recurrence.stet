// An autoregression that has no long-run state, and so starts from a past of zeros.

import bytes { Bytes }

// Both lists have the latest value first.
pub type Recurrence { coefficients: List<F64>, past: List<F64> }
  where past.size == coefficients.size

pub Recurrence is Bytes

pub fn Recurrence.new(coefficients: [F64]) -> Recurrence {
  Recurrence { coefficients, past: List.filled(coefficients.size, 0.0) }
}

pub fn Recurrence.step(edit self, shock: F64) -> F64 {
  var value = shock
  for i in reverse 0..@past.size {
    value += @coefficients[i] * @past[i]
    @past[i] = if i == 0 { value } else { @past[i - 1] }
  }

  value
}
