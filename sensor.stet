// Fitting white noise, pink noise and a random walk to a recording's Allan deviations.

part of noise

import ./numbers/magnitude { largest_magnitude }
import ./statistics/blend { Point, best_blend }

pub type SensorFit {
  // These are in the order white, pink, walk. Their mean is 0, so give `mean` to the stream.
  pub readonly parts: List<Part>,
  pub readonly mean: F64,
  // These describe the parts, in the terms of `white`, `pink_with_floor` and `drift`. Each of the
  // first three is 0 if its part is left out.
  pub readonly white_size: F64,
  pub readonly pink_floor: F64,
  pub readonly walk_shock: F64,
  pub readonly octaves: Int,
  // The scores of white; pink; walk; white and pink; white and walk; pink and walk; and all three.
  pub readonly scores: List<F64>,
  pub readonly deviations: Deviations,
} where scores.all(score => score.is_finite())

// How closely a sensor fit matches its recording.
pub data Deviations {
  spans: List<Int>,
  // The Allan deviations at those spans.
  recorded: List<F64>,
  fitted: List<F64>,
  // The largest of |recorded - fitted| / fitted.
  largest_gap: F64,
}

type Ingredient = white | pink | walk

const mixes: List<List<Ingredient>> = [
  [:white],
  [:pink],
  [:walk],
  [:white, :pink],
  [:white, :walk],
  [:pink, :walk],
  [:white, :pink, :walk],
]

// Gives each mix of white noise, pink noise and a random walk the sizes that minimize its score,
// and keeps the mix with the lowest, or the earliest of those that tie. For n values, a score is
// the sum over the spans m of
//
//     n / (2 * m) * (recorded / fitted + ln(fitted / the recording's variance))
//
// where `recorded` and `fitted` are Allan variances, plus the penalty for each part.
//
// The spans double from `first_span` while they're at most n / 8, and there have to be three. By
// default, pink has the fewest octaves for which 2^octaves is at least n.
pub fn fit_sensor(
  recording: [F64],
  first_span: Int = 1,
  octaves: Int? = none,
  score: Score = :bic,
) -> SensorFit fails Problem {
  spec is_well_formed = are_finite(recording)
    and 32 <= 32 * first_span <= recording.size
    and 1 <= (octaves else usual_octaves(recording.size)) <= 40
  claim (succeeds or fails :constant or fails :overflow) == is_well_formed
  claim if fails :constant {
    every span in spans_for(recording.size, first_span) {
      allan_deviation(recording, span) returns deviation and deviation == 0.0
    }
  }

  claim if succeeds {
    result.scores.size == 7
      and is_best(first_lowest(result.scores), result.scores)
      and result.has_parts_of(mixes[first_lowest(result.scores)])
  }

  // The deviations are those of this recording, and of the very parts that the fit hands out.
  claim if succeeds {
    result.deviations.fitted.size == result.deviations.spans.size
      and every i, span in result.deviations.spans {
        predicted_allan_deviation(result.parts, span) returns predicted
          and identical(result.deviations.fitted[i], predicted)
      }
  }

  claim if succeeds {
    result.deviations.recorded.size == result.deviations.spans.size
      and every i, span in result.deviations.spans {
        allan_deviation(recording, span) returns deviation
          and identical(result.deviations.recorded[i], deviation)
      }
  }

  check_finite(recording)
  if first_span < 1 { fail :bad_span }
  pink_octaves = Octaves.of(octaves else usual_octaves(recording.size)) else fail :bad_octaves
  spans = spans_for(recording.size, first_span)
  if spans.size < 3 { fail :too_short }

  scaled = Scaled.of(recording)
  measured = spans.map(span => scaled.allan_deviation(span))
  recorded = measured.map(deviation => unless_overflowed(scaled.unscale(deviation)))
  if recorded.all(deviation => deviation == 0.0) { fail :constant }
  centered = Centered.of(scaled.values) else panic("a recording with an Allan deviation varies")

  curve = AllanCurve(spans, measured, centered)
  trials = curve.try_each_mix(pink_octaves, score)
  scores = trials.map(trial => trial.score)
  winner = trials[first_lowest(scores)]
  sizes = winner.sizes.map(size => unless_overflowed(scaled.unscale(size * curve.unit)))
  parts = parts_for(winner.mix, sizes, pink_octaves)
  SensorFit {
    parts,
    mean: scaled.unscale(centered.mean),
    white_size: sizes[Int(Ingredient.white)],
    pink_floor: sizes[Int(Ingredient.pink)],
    walk_shock: sizes[Int(Ingredient.walk)],
    octaves: pink_octaves,
    scores,
    deviations: Deviations {
      spans,
      recorded,
      fitted: predictions(parts, spans),
      largest_gap: curve.largest_gap(parts_for(winner.mix, winner.sizes, pink_octaves)),
    },
  }
}

// The fit's parts are those of this mix, at the sizes that it reports.
spec fn SensorFit.has_parts_of(self, mix: [Ingredient]) -> Bool {
  @parts.size == mix.size and every i, ingredient in mix {
    size = match ingredient {
      :white => @white_size
      :pink => @pink_floor
      :walk => @walk_shock
    }

    ingredient.part(size, @octaves) returns part and identical(@parts[i], part)
  }
}

fn usual_octaves(count: Size) -> Int { max(count - 1, 1).bit_width() }

fn spans_for(count: Size, first_span: Int) -> List<Int> {
  require first_span >= 1
  claim every i, span in result {
    1 <= span <= count / 8 and span == if i == 0 { first_span } else { 2 * result[i - 1] }
  }

  claim if result.last() is some(last) { 2 * last > count / 8 }
  claim (result.size >= 3) == (count >= 32 * first_span)

  var spans = List<Int>(), span = first_span
  while span <= count / 8 {
    decreases count - span

    spans.push(span)
    span *= 2
  }

  spans
}

// `sizes` has a size for every ingredient.
fn parts_for(mix: [Ingredient], sizes: [F64], octaves: Octaves) -> List<Part> fails Problem {
  require sizes.all(size => size.is_finite() and size >= 0.0)
  claim succeeds or fails :overflow
  claim if succeeds {
    result.size == mix.size and result.all(part => part.is_predictable())
  }

  claim if succeeds {
    every i, ingredient in mix {
      ingredient.part(sizes[Int(ingredient)], octaves) returns part and identical(result[i], part)
    }
  }

  mix.map(ingredient => ingredient.part(sizes[Int(ingredient)], octaves))
}

fn Ingredient.part(self, size: F64, octaves: Int) -> Part fails Problem {
  claim if is_size(size) and 1 <= octaves <= max_octaves { succeeds or fails :overflow }
  claim if succeeds { result.is_predictable() }

  match self {
    :white => white(size)
    :pink => pink_with_floor(size, octaves)
    :walk => drift(size)
  }
}

// What's fitted of a recording of `count` values. It has a unit of its own, a power of two near the
// largest deviation, so that no square overflows and no fitted deviation is rounded to 0.
type AllanCurve {
  count: Size,
  spans: List<Int>,
  unit: F64,
  deviations: List<F64>,
  log_variance: F64,
} where spans.all(span => span >= 1)

// A mix at its best. It has a size for every ingredient, in the curve's unit.
type Trial { mix: List<Ingredient>, sizes: List<F64>, score: F64 }

fn AllanCurve.new(spans: [Int], deviations: [F64], centered: Centered) -> AllanCurve {
  unit = (1.0).ldexp(largest_magnitude(deviations).frexp().1)
  AllanCurve {
    count: centered.size(),
    spans,
    unit,
    deviations: deviations.map(deviation => deviation / unit),
    log_variance: 2.0 * (centered.deviation.ln() - unit.ln()),
  }
}

fn AllanCurve.try_each_mix(self, octaves: Octaves, score: Score) -> List<Trial> fails Problem {
  claim succeeds or fails :overflow
  claim if succeeds {
    result.size == mixes.size and every i, trial in result { trial.mix == mixes[i] }
  }

  mixes.map(mix => @try_mix(mix, octaves, score))
}

fn AllanCurve.try_mix(self, mix: [Ingredient], octaves: Octaves, score: Score) -> Trial
    fails Problem {
  claim if succeeds { result.mix == mix } else { fails :overflow }

  points = List.filled_by(@spans.size, at => {
    Point { weight: F64(@count) / F64(2 * @spans[at]), recorded: @deviations[at].powi(2) }
  })

  variances = mix.map(ingredient => {
    predictions([ingredient.part(1.0, octaves)], @spans).map(deviation => deviation.powi(2))
  })

  best = best_blend(points, variances)
  var sizes = List.filled(Ingredient.all.size, 0.0)
  for i, ingredient in mix { sizes[Int(ingredient)] = best.amounts[i].sqrt() }

  closeness = best.misfit - points.sum(point => point.weight) * @log_variance
  Trial { mix, sizes, score: closeness + score.penalty(@count) * F64(mix.size) }
}

fn AllanCurve.largest_gap(self, parts: [Part]) -> F64 fails Problem {
  fitted = predictions(parts, @spans)
  largest_magnitude(List.filled_by(fitted.size, at => (@deviations[at] - fitted[at]) / fitted[at]))
}

fn predictions(parts: [Part], spans: [Int]) -> List<F64> fails Problem {
  require not parts.is_empty(), parts.all(part => part.is_predictable())
  require spans.all(span => span >= 1)
  claim succeeds or fails :overflow

  spans.map(span => predicted_allan_deviation(parts, span))
}
