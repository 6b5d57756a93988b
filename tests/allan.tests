import math
import noise { Stream, allan_deviation, white }
import ./helpers { Kinds, is_within, parts_of, repeated }

fn plain_deviation(values: [F64], span: Int) -> F64 {
  negated = values.map(value => -value)
  differences = List.filled_by(
    values.size - 2 * span + 1,
    t => math.exact_sum(negated[t..t + span] + values[t + span..t + 2 * span]) / F64(span),
  )
  (math.dot(differences, differences) / F64(2 * differences.size)).sqrt()
}

test "it agrees with the definition at every span" (kinds: Kinds, seed: Int, extra: u8) {
  var stream = Stream(parts_of(kinds) + [white(0.05)], seed, mean: 1e9 * F64(seed % 2))
  recording = stream.next(2 + Int(extra) / 2)
  for span in 1..=recording.size / 2 {
    expect is_within(1e-11, allan_deviation(recording, span), plain_deviation(recording, span))
  }
}

const wave: List<F64> = [0.0, 3.0, 5.0, 4.0, 1.0, -3.0, -5.0, -4.0, -2.0, 1.0]

test "a small recording, at any level and in any unit" {
  (span, expected) = each((1, 1.779513), (2, 2.841026), (3, 3.422150), (5, 3.676955))
  (unit, level) = each((1.0, 0.0), (1.0, 1e12), (1e200, 0.0), (1e-200, 0.0), (3e307, 0.0))
  recording = wave.map(value => level + unit * value)
  expect (allan_deviation(recording, span) / unit).is_near(expected, 5e-7)
}

test "a bad span, or a value that isn't finite, is refused" {
  expect allan_deviation(wave, each(Int.min_value(), -1, 0, 6, Int.max_value())) fails :bad_span
  expect allan_deviation(wave[..9], 5) fails :bad_span
  expect allan_deviation([], 1) fails :bad_span
  expect allan_deviation([1.0, 2.0, each(F64.nan(), F64.infinity())], 1) fails :not_finite(2)
}

test "a constant recording gives 0, as does one that repeats with the span" {
  expect allan_deviation(List.filled(9, each(0.0, 0.1, F64.max_value())), 3) == 0.0
  expect allan_deviation(repeated([0.1, 0.7, -21.3], 50), each(3, 6)) == 0.0
}

test "a difference that's tiny beside the values is still measured" {
  (large, tiny) = each((1e16, 1.0), (1.0, 1e-300), (1e200, 1e-200))
  expect is_within(1e-14, allan_deviation([large, tiny, 0.0, large], 2), tiny / (8.0).sqrt())
}

test "only an answer that's too large to hold is an overflow" {
  most = F64.max_value()
  expect allan_deviation([most, -most], 1) fails :overflow
  expect is_within(1e-14, allan_deviation([most, most, most, most, -most], 1), most / (2.0).sqrt())
}
