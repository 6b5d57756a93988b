// The expected Allan variance of a settled filter that's made of rotations.
//
// Such a filter's cells are independent, and a value is a weighted sum of them. So if the weights
// are put in its memory and left to fade, the values that follow, its echo, are its covariances.
//
// Throughout, `fade` moves a memory on by one step with a draw of 0. It all has 32 digits, since a
// smooth or ringing filter's Allan variance is a tiny difference between its covariances.

import ./wide { Wide }

const zero = Wide { high: 0.0 }

// An echo that's this faint is far below the last of those digits.
const faded = 1e-60

pub fn expected_variance(weights: [Wide], span: Int, fade: fn(edit [Wide])) -> F64 {
  require span >= 1

  half_square = by_steps(weights, span, fade)

  // A variance that's 0 to 32 digits could be rounded to either side of it.
  max(half_square.high, 0.0) / F64(span).powi(2)
}

// Returns half the expected square of the difference between two neighboring sums of `span` values.
fn by_steps(weights: [Wide], span: Int, fade: fn(edit [Wide])) -> Wide {
  var memory = copy weights, total = dot(weights, weights).times(Wide { high: F64(span) })
  for lag in 1..2 * span {
    fade(edit memory)
    if memory.all(cell => cell.high.abs() < faded) { break }

    pairs_within_sums = 2 * max(span - lag, 0)
    pairs_across_sums = min(lag, 2 * span - lag)
    times_counted = Wide { high: F64(pairs_within_sums - pairs_across_sums) }
    total = total.plus(dot(weights, memory).times(times_counted))
  }

  total
}

fn dot(a: [Wide], b: [Wide]) -> Wide {
  require a.size == b.size

  var total = zero
  for i in 0..a.size { total = total.plus(a[i].times(b[i])) }
  total
}
