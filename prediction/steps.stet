// The plainest method of a prediction, which adds up the covariances one lag at a time.
// methods.stet explains the terms, and says when this runs.

import ../numbers/negligible { is_negligible }
import ../numbers/wide { Wide, dot }

// Returns the half square.
pub fn by_steps(weights: [Wide], span: Int, fade: fn(edit [Wide])) -> Wide {
  var memory = copy weights, total = dot(weights, weights).times(Wide { high: F64(span) })
  for lag in 1..2 * span {
    fade(edit memory)
    if memory.all(is_negligible) { break }

    pairs_within_sums = 2 * max(span - lag, 0)
    pairs_across_sums = min(lag, 2 * span - lag)
    times_counted = Wide { high: F64(pairs_within_sums - pairs_across_sums) }
    total = total.plus(dot(weights, memory).times(times_counted))
  }

  total
}
