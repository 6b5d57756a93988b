// Fitting an autoregression to a recording.

part of noise

import math
import ./filters/rotation { Rotation }
import ./numbers/levinson { coefficients_latest_first }
import ./statistics/centered { Centered }
import ./statistics/burg

pub type Fit {
  // This starts settled, with the recording's variance over all seeds, though one stream of a hum
  // can be far from it. Its mean is 0, so give `mean` to the stream.
  pub readonly part: Part,
  pub readonly mean: F64,
  // These two describe the part, in the terms of `autoregression`.
  pub readonly shock: F64,
  pub readonly coefficients: List<F64>,
  // The score of each order that was tried, from 0 up.
  pub readonly scores: List<F64>,
  pub readonly correlations: Correlations,
}

pub type Lag = Int where it >= 1

// How closely a fit matches its recording.
pub data Correlations {
  // Both are indexed by lag, so they begin with 1.
  recorded: List<F64>,
  fitted: List<F64>,
  // The largest difference between the two, and their root-mean-square difference, from lag 1 on.
  largest_gap: F64,
  rms_gap: F64,
}

pub fn Fit.order(self) -> Size { @coefficients.size }

// Fits each order up to `max_order` by Burg's method, and keeps the one with the lowest score, or
// the shortest of those that tie. For n values, `max_order` is 10 * log10(n) by default, or n / 3
// if that's less, since the method overfits a very short recording. No order above n / 2 is tried,
// whatever the maximum, since it would have too few values left to be judged on.
//
// An order's score is the following, with the penalty of `score`. So order 0 scores 0.
//
//     n * ln(the share of the variance that it leaves unexplained) + penalty * order
//
// The correlations are compared up to `last_lag`, which has to be less than n. By default that's
// twice the larger of `max_order` and 10 * log10(n), or n - 1 if that's less.
pub fn fit(
  recording: [F64],
  max_order: Size? = none,
  score: Score = :bic,
  last_lag: Lag? = none,
) -> Fit fails Problem {
  claim if succeeds { is_best(result.order(), result.scores) }
  claim if succeeds {
    result.scores.size - 1 <= (max_order else (recording.size / 3))
  }

  // Whatever the maximum, an order is judged on at least as many values as it has coefficients.
  claim if succeeds {
    every order in 0..result.scores.size { recording.size - order >= order }
  }

  // The fitted correlations are those of the very filter that the fit hands out.
  claim if succeeds {
    result.part.filter is :stable(filter)
      and filter.draws_to_settle() == result.order()
      and identical(
        result.correlations.fitted,
        filter.correlations(result.correlations.recorded.size - 1),
      )
  }

  spec is_usable = are_finite(recording)
    and recording.size > (last_lag else 1)
    and recording.any(value => value != recording[0])
  claim succeeds == is_usable

  check_finite(recording)
  if recording.size <= (last_lag else 1) { fail :too_short }
  centered = Centered.of(recording) else fail :constant

  usual_order = usual_max_order(recording.size)
  longest = min(max_order else min(usual_order, recording.size / 3), recording.size / 2)
  compared = last_lag else min(2 * max(longest, usual_order), recording.size - 1)

  rotations = burg.rotations_for(recording, centered.offsets, longest)
  scores = scores_of(rotations, recording.size, score)
  chosen = rotations[..first_lowest(scores)]
  lattice = Lattice(chosen)
  Fit {
    mean: centered.mean,
    shock: centered.deviation * lattice.shock(),
    coefficients: coefficients_latest_first(chosen.map(rotation => rotation.sine)),
    scores,
    correlations: compare(centered.correlations(compared), lattice.correlations(compared)),
    part: Part { scale: centered.deviation, filter: :stable(lattice) },
  }
}

fn usual_max_order(count: Size) -> Size {
  claim result >= 1

  (10.0 * F64(count).log10()).to_int(low: 1) else panic("a recording has at least two values")
}

fn scores_of(rotations: [Rotation], count: Size, score: Score) -> List<F64> {
  claim result.size == rotations.size + 1

  penalty = score.penalty(count)
  var scores: List<F64> = [0.0], log_unexplained = 0.0
  for i, rotation in rotations {
    log_unexplained += 2.0 * rotation.cosine.ln()
    scores.push(F64(count) * log_unexplained + penalty * F64(i + 1))
  }

  scores
}

fn compare(recorded: [F64], fitted: [F64]) -> Correlations {
  require recorded.size >= 2, fitted.size == recorded.size

  gaps = List.filled_by(recorded.size - 1, i => (recorded[i + 1] - fitted[i + 1]).abs())
  var largest_gap = 0.0
  for gap in gaps { largest_gap = max(largest_gap, gap) }
  Correlations {
    recorded,
    fitted,
    largest_gap,
    rms_gap: (math.dot(gaps, gaps) / F64(gaps.size)).sqrt(),
  }
}
