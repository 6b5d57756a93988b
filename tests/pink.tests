import math { pi }
import noise { Shaper, pink, pink_with_floor, predicted_allan_deviation }
import ./helpers { bits, draw_weights, is_within, normal_draws, record }

// Returns what a single draw of 1 adds to the values from then on.
fn impulse_response(octaves: Int, count: Size) -> List<F64> {
  var shaper = Shaper([pink(1.0, octaves)]), draws = List.filled(shaper.draws_needed(count), 0.0)
  draws[shaper.draws_needed(1) - 1] = 1.0
  shaper.shape(draws)
}

fn power_at(response: [F64], angle: F64) -> F64 {
  var real = 0.0, imaginary = 0.0
  for t, value in response {
    real += value * (angle * F64(t)).cos()
    imaginary += value * (angle * F64(t)).sin()
  }

  real * real + imaginary * imaginary
}

// Octave 0 is the top one, from a quarter to half of the sample rate.
fn power_in_octave(response: [F64], octave: Int) -> F64 {
  bottom = pi / F64(2 << octave)
  math.sum(List.filled_by(8, i => power_at(response, bottom * (1.0 + (F64(i) + 0.5) / 8.0))))
    * bottom
}

test "the octaves have the same power, to within 2%" {
  response = impulse_response(8, 8000)
  powers = List.filled_by(8, octave => power_in_octave(response, octave))
  expect powers.all(power => power > 0.0 and powers.all(other => power <= 1.02 * other))
}

test "it has its size, and its long-run covariances, from the first value" {
  weights = draw_weights([pink(3.0, each(1, 7, 16, 40))], 40)
  expect math.dot(weights[0], weights[0]).is_near(9.0, 1e-12)
  for lag in 0..20 {
    at_start = math.dot(weights[0], weights[lag])
    for t in 1..20 {
      expect math.dot(weights[t], weights[t + lag]).is_near(at_start, 1e-12)
    }
  }
}

test "an odd count of octaves is rounded up" {
  values = [7, 8, 9].map(octaves => bits(record([pink(1.0, octaves)], seed: 1, count: 100)))
  expect values[0] == values[1] and values[1] != values[2]
  expect [7, 8, 9].map(octaves => Shaper([pink(1.0, octaves)]).draws_needed(1)) == [8, 8, 9]
}

test "a bad size or count of octaves is refused" {
  expect pink(-1.0) fails :bad_size
  expect pink(1.0, each(-1, 0, 41)) fails :bad_octaves
}

test "a bad floor or count of octaves is refused, as is a floor whose noise is too large" {
  expect pink_with_floor(each(-1.0, F64.nan(), F64.infinity())) fails :bad_size
  expect pink_with_floor(1.0, each(-1, 0, 41)) fails :bad_octaves
  expect pink_with_floor(1e308) fails :overflow
  expect predicted_allan_deviation([pink_with_floor(0.0)], 8) == 0.0
}

test "pink with a floor is the usual pink noise, with 16 octaves by default" {
  var by_floor = Shaper([pink_with_floor(0.3147)]), by_size = Shaper([pink(1.0, 16)])
  draws = normal_draws(100, seed: 1)
  values = by_floor.shape(draws)
  for t, value in by_size.shape(draws) { expect is_within(1e-3, values[t], value) }
}

test "pink with a floor of 0.1 is predicted there" {
  (octaves, longest) = each((16, 16_384), (40, 1_000_000))
  for span in [8, 11, 1000, 16_384, longest] {
    expect 0.099 < predicted_allan_deviation([pink_with_floor(0.1, octaves)], span) < 0.101
  }
}

test "the prediction is within 1% of the floor, from span 8 to 2^(octaves - 2)" {
  octaves = each(5..=40)
  part = pink_with_floor(3.0, octaves)
  for span in [8, (1 << (octaves / 2)) + 4, (1 << (octaves - 3)) + 4, 1 << (octaves - 2)] {
    expect is_within(0.01, predicted_allan_deviation([part], span), 3.0)
  }
}
