// An autoregression that has no long-run state, and so starts from zeros, or from a given past.

import bytes { Bytes }

// Both lists have the latest value first.
pub type Recurrence { coefficients: List<F64>, past: List<F64> }
  where past.size == coefficients.size

pub Recurrence is Bytes

pub fn Recurrence.new(coefficients: [F64]) -> Recurrence {
  claim identical(result.coefficients, coefficients)
  claim every value in result.past { value == 0.0 }

  Recurrence { coefficients, past: List.filled(coefficients.size, 0.0) }
}

// Here `past` has the oldest value first, as a recording does.
pub fn Recurrence.from_past(coefficients: [F64], past: [F64]) -> Recurrence {
  require past.size >= coefficients.size

  // Each coefficient is paired with the value that many steps back.
  claim identical(result.coefficients, coefficients)
  claim every i in 0..coefficients.size { identical(result.past[i], past[past.size - 1 - i]) }

  Recurrence { coefficients, past: past.last_items(coefficients.size).reversed() }
}

pub fn Recurrence.is_plain_walk(self) -> Bool {
  @coefficients.size == 1 and @coefficients[0] == 1.0
}

pub fn Recurrence.step(edit self, shock: F64) -> F64 {
  claim identical(result, weighted_sum(shock, old @coefficients, old @past))

  // The past is always the latest values, in order.
  claim identical(@past, ([result] + old @past)[..old @past.size])
  claim identical(@coefficients, old @coefficients)

  var value = shock
  for i in reverse 0..@past.size {
    // The terms so far are of the past as it was, though the loop shifts it as it goes.
    invariant identical(value, weighted_sum(shock, @coefficients[i..], (old @past)[i..]))

    value += @coefficients[i] * @past[i]
    @past[i] = if i == 0 { value } else { @past[i - 1] }
  }

  value
}

// The shock, plus each coefficient times its own earlier value. They're added from the oldest.
pub spec fn weighted_sum(shock: F64, coefficients: [F64], past: [F64]) -> F64 {
  if coefficients.is_empty() or past.is_empty() { return shock }
  weighted_sum(shock, coefficients[1..], past[1..]) + coefficients[0] * past[0]
}
