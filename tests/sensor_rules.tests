// What has to be true of any sensor fit, worked out again from its definition.

import math
import noise {
  Part, Score, SensorFit, Stream, allan_deviation, drift, fit_sensor, pink_with_floor,
  predicted_allan_deviation, white,
}
import ./helpers { Kinds, parts_of, repeated }

// Which of white, pink and a walk each mix has.
const mixes: List<List<Int>> = [[0], [1], [2], [0, 1], [0, 2], [1, 2], [0, 1, 2]]

fn sizes_of(fitted: SensorFit) -> List<F64> {
  [fitted.white_size, fitted.pink_floor, fitted.walk_shock]
}

fn mix_parts(mix: [Int], sizes: [F64], octaves: Int) -> List<Part> {
  mix.map(kind => match kind {
    0 => white(sizes[0])
    1 => pink_with_floor(sizes[1], octaves)
    else => drift(sizes[2])
  })
}

fn winning_mix(fitted: SensorFit) -> List<Int> {
  mixes[fitted.scores.find_min_by(score => score) else panic("there are seven")]
}

fn expect_true_report(recording: [F64], fitted: SensorFit) {
  report = fitted.deviations
  expect fitted.scores.size == 7 and fitted.scores.all(score => score.is_finite())
  expect fitted.mean.is_finite() and report.largest_gap.is_finite()
  expect report.recorded == report.spans.map(span => allan_deviation(recording, span))
  expect report.fitted == report.spans.map(span => predicted_allan_deviation(fitted.parts, span))

  mix = winning_mix(fitted)
  for kind, size in sizes_of(fitted) { expect size == 0.0 or mix.has(kind) }
  described = mix_parts(mix, sizes_of(fitted), fitted.octaves)
  expect Stream(fitted.parts, seed: 1).save() == Stream(described, seed: 1).save()
}

// One span's share of a score. `unit_variances` are the Allan variances of parts of size 1.
data Term { weight: F64, recorded: F64, unit_variances: List<F64>, variance: F64 }

fn terms_of(recording: [F64], spans: [Int], octaves: Int) -> List<Term> {
  count = F64(recording.size)
  mean = math.sum(recording) / count
  parts = mix_parts([0, 1, 2], [1.0, 1.0, 1.0], octaves)
  spans.map(span => Term {
    weight: count / F64(2 * span),
    recorded: allan_deviation(recording, span).powi(2),
    unit_variances: parts.map(part => predicted_allan_deviation([part], span).powi(2)),
    variance: recording.sum(value => (value - mean).powi(2)) / count,
  })
}

// A score without its penalty, given the squares of the three sizes.
fn closeness(terms: [Term], squares: [F64]) -> F64 {
  terms.sum(term => {
    fitted = math.dot(squares, term.unit_variances)
    term.weight * (term.recorded / fitted + (fitted / term.variance).ln())
  })
}

// Goes downhill by multiplicative updates (Févotte, Bertin and Durrieu, 2009).
fn closeness_by_descent(terms: [Term], mix: [Int]) -> F64 {
  var squares = List.filled_by(3, kind => if mix.has(kind) { 1.0 } else { 0.0 })
  for _ in 0..200 {
    for kind in mix {
      var up = 0.0, down = 0.0
      for term in terms {
        fitted = math.dot(squares, term.unit_variances)
        up += term.weight * term.unit_variances[kind] * term.recorded / fitted.powi(2)
        down += term.weight * term.unit_variances[kind] / fitted
      }

      squares[kind] *= up / down
    }
  }

  closeness(terms, squares)
}

type FirstSpan = Int where 1 <= it <= 5
type Octaves = Int where 1 <= it <= 40

test "a sensor fit follows its definition" (
  kinds: Kinds,
  seed: Int,
  extra: u8,
  first_span: FirstSpan,
  octaves: Octaves,
  score: Score,
) {
  var stream = Stream(parts_of(kinds) + [white(0.05)], seed, mean: 7.0)
  recording = stream.next(32 * first_span + Int(extra))
  fitted = fit_sensor(recording, first_span, octaves, score)
  expect_true_report(recording, fitted)
  expect fitted.mean.is_near(math.sum(recording) / F64(recording.size), 1e-12)

  report = fitted.deviations
  gaps = List.filled_by(
    report.spans.size,
    i => (report.recorded[i] - report.fitted[i]).abs() / report.fitted[i],
  )
  expect gaps.max() == report.largest_gap

  terms = terms_of(recording, report.spans, octaves)
  penalty = if score is :bic { F64(recording.size).ln() } else { 2.0 }
  for i, mix in mixes {
    found = fitted.scores[i] - penalty * F64(mix.size)
    expect found < closeness_by_descent(terms, mix) + 1e-6
    if mix == winning_mix(fitted) {
      expect found.is_near(closeness(terms, sizes_of(fitted).map(size => size * size)), 1e-6)
    }
  }
}

table Extreme   | value: F64 {
  zero          | 0.0
  least         | 5e-324
  tiny          | -1e-200
  one           | 1.0
  just_over_one | 1.0000000000000002
  huge          | 1e200
  near_the_top  | -1e306
}

type Pattern = List<Extreme> where 1 <= it.size <= 8

test "every usable recording gets a sensor fit, however extreme" (
  pattern: Pattern,
  blip: Extreme,
  at: u8,
  first_span: FirstSpan,
) {
  var recording = repeated(pattern.map(extreme => extreme.value), 32 * first_span)
  recording[Int(at) % recording.size] = blip.value
  if [1, 2, 4].all(times => allan_deviation(recording, times * first_span) == 0.0) {
    expect fit_sensor(recording, first_span) fails :constant
  } else {
    expect_true_report(recording, fit_sensor(recording, first_span))
  }
}

test "deviations that are at the very bottom of the range, or tiny beside the values, are fitted" {
  flicker = repeated([0.0, 5e-324], 256)
  expect_true_report(flicker, fit_sensor(flicker))

  hidden_ramp = List.filled_by(64, t => [1e200, 1e-200 * F64(t)][t % 2])
  fitted = fit_sensor(hidden_ramp, first_span: 2)
  expect_true_report(hidden_ramp, fitted)
  expect fitted.parts.size == 1 and fitted.walk_shock.is_near(1.10534e-200, 1e-205)
}
