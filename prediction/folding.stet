// The method of a prediction that's only for a lattice. methods.stet explains the terms, and says
// when this runs.
//
// A half square is a weighted sum of covariances. They follow the autoregression's own formula, so
// the weight of any lag can be folded back onto the lags below its order. For a very smooth signal,
// those weights are huge and cancel, so this keeps track of how far rounding may have moved them.

import ../numbers/levinson { wide_coefficients_oldest_first }
import ../numbers/magnitude { total_magnitude }
import ../numbers/negligible { is_negligible, zero_if_negligible }
import ../numbers/wide { Wide, add_multiple, dot, one, zero }

// The share of a number that rounding may cost it, with a margin of a hundred.
const rounding = 1e-30

// Returns the half square, or none unless it has 14 good digits. `sines` are the lattice's.
pub fn by_folding(sines: [Wide], weights: [Wide], span: Int, fade: fn(edit [Wide])) -> Wide? {
  require span >= 1, not sines.is_empty(), weights.size == sines.size

  var echo = copy weights, covariances = List<Wide>()
  for _ in sines {
    covariances.push(echo[0])
    fade(edit echo)
  }

  formula = wide_coefficients_oldest_first(sines)
  lag_zero = Lags.exactly([one])
  lag_one = Lags.exactly([zero, one])
  nothing = Lags.exactly([])

  // The span is built up from its binary digits. For a run of m values, `end` is lag m, `run` is
  // all the lags below it, `variance` is that of the values' sum, and `with_next` is that sum's
  // covariance with the next run's.
  var end = lag_zero, run = nothing, variance = nothing, with_next = nothing
  for digit in reverse 0..span.bit_width() {
    variance = variance.plus(with_next).scaled(2.0)
    run = run.plus(end.times(run, formula))
    end = end.times(end, formula)
    if ((span >> digit) & 1) == 1 {
      variance = variance.plus(lag_zero).plus(lag_one.times(run, formula).scaled(2.0))
      run = run.plus(end)
      end = lag_one.times(end, formula)
    }

    with_next = lag_one.times(run.times(run, formula), formula)
  }

  difference = variance.plus(with_next.scaled(-1.0))
  half_square = dot(difference.weights, covariances[..difference.weights.size])
  if not (difference.error < 1e-14 * half_square.high) { return none }  // This catches a NaN too.
  half_square
}

// A weight for each lag, from 0 up. Two of these multiply as polynomials do, by adding their lags.
type Lags {
  weights: List<Wide>,
  // The most that it can magnify an error, since no covariance is above the variance.
  gain: F64,
  // How far rounding may have moved the sum that it stands for.
  error: F64,
}

fn Lags.exactly(weights: [Wide]) -> Lags {
  Lags { weights, gain: total_magnitude(weights), error: 0.0 }
}

fn Lags.scaled(self, factor: F64) -> Lags {
  Lags {
    weights: @weights.map(weight => weight.times(Wide { high: factor })),
    gain: @gain * factor.abs(),
    error: @error * factor.abs(),
  }
}

fn Lags.plus(self, other: Lags) -> Lags {
  var weights = copy @weights
  weights.grow_to(other.weights.size, zero)
  add_multiple(edit weights[..other.weights.size], one, other.weights)
  magnitude = total_magnitude(weights)
  Lags {
    weights,
    gain: min(@gain + other.gain, magnitude),
    error: @error + other.error + rounding * magnitude,
  }
}

// The result has no more weights than the formula does.
fn Lags.times(self, other: Lags, formula: [Wide]) -> Lags {
  var weights = List.filled(@weights.size + other.weights.size, zero)
  for lag, weight in @weights {
    if is_negligible(weight) { continue }
    add_multiple(edit weights[lag..lag + other.weights.size], weight, other.weights)
  }

  var folded = 0.0
  for lag in reverse formula.size..weights.size {
    weight = weights[lag]
    if is_negligible(weight) { continue }
    add_multiple(edit weights[lag - formula.size..lag], weight, formula)
    folded += weight.high.abs()
  }

  kept = weights.first_items(formula.size).map(zero_if_negligible)
  rounded =
    total_magnitude(@weights) * total_magnitude(other.weights) + folded * total_magnitude(formula)
  Lags {
    gain: min(@gain * other.gain, total_magnitude(kept)),
    error: @error * (other.gain + other.error) + other.error * @gain + rounding * rounded,
    weights: kept,
  }
}
