// Fitting an autoregression to a recording.

part of noise

import ./filters/rotation { Rotation }
import ./statistics/centered { Centered }
import ./statistics/yule_walker

// How a fit weighs a longer order against a closer one. For n values, an order's score is
//
//     n * ln(the share of the variance that it leaves unexplained) + penalty * order
//
// where the penalty is ln(n) for :bic, and 2 for :aic. So order 0 scores 0, and lower is better.
pub type Score = bic | aic

pub type Fit {
  // This starts settled, with the recording's variance. Its mean is 0, so give `mean` to the
  // stream.
  pub readonly part: Part,
  pub readonly mean: F64,
  // These two describe the part, in the terms of `autoregression`.
  pub readonly shock: F64,
  pub readonly coefficients: List<F64>,
  // The score of each order that was tried, from 0 up.
  pub readonly scores: List<F64>,
}

pub fn Fit.order(self) -> Size { @coefficients.size }

// Fits each order up to `max_order` by the Yule-Walker equations, and keeps the one with the lowest
// score, or the shortest of those that tie. For n values, `max_order` is 10 * log10(n) by default,
// and no order above n - 1 is tried.
pub fn fit(recording: [F64], max_order: Size? = none, score: Score = :bic) -> Fit fails Problem {
  check_finite(recording)
  if recording.size < 2 { fail :too_short }
  centered = Centered.of(recording) else fail :constant
  if not (centered.mean.is_finite() and centered.deviation.is_finite()) { fail :overflow }

  longest = min(max_order else default_max_order(recording.size), recording.size - 1)
  rotations = yule_walker.rotations_for(centered.correlations(longest))
  scores = scores_of(rotations, recording.size, score)
  chosen = rotations[..best_order(scores)]
  lattice = Lattice(chosen)
  Fit {
    mean: centered.mean,
    shock: centered.deviation * lattice.shock(),
    coefficients: yule_walker.coefficients_of(chosen),
    scores,
    part: Part { scale: centered.deviation, filter: :stable(lattice) },
  }
}

fn default_max_order(count: Size) -> Size {
  (10.0 * F64(count).log10()).to_int(0, 1000) else panic("a recording has at least one value")
}

fn scores_of(rotations: [Rotation], count: Size, score: Score) -> List<F64> {
  penalty = match score {
    :bic => F64(count).ln()
    :aic => 2.0
  }

  var scores: List<F64> = [0.0], log_unexplained = 0.0
  for i, rotation in rotations {
    log_unexplained += 2.0 * rotation.cosine.ln()
    scores.push(F64(count) * log_unexplained + penalty * F64(i + 1))
  }

  scores
}

fn best_order(scores: [F64]) -> Size {
  var best = 0
  for order, score in scores {
    if score < scores[best] { best = order }
  }

  best
}
