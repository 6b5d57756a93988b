import math { pi }
import noise { Shaper, pink }
import ./helpers { draw_weights }

// Returns what a single draw of 1 adds to the values from then on.
fn impulse_response(octaves: Int, count: Size) -> List<F64> {
  var shaper = Shaper([pink(1.0, octaves)]), draws = List.filled(shaper.draws_needed(count), 0.0)
  draws[shaper.draws_needed(1) - 1] = 1.0
  shaper.shape(draws)
}

fn power_at(response: [F64], angle: F64) -> F64 {
  var real = 0.0, imaginary = 0.0
  for t, value in response {
    real += value * (angle * F64(t)).cos()
    imaginary += value * (angle * F64(t)).sin()
  }

  real * real + imaginary * imaginary
}

// Octave 0 is the top one, from a quarter to half of the sample rate.
fn power_in_octave(response: [F64], octave: Int) -> F64 {
  bottom = pi / F64(2 << octave)
  math.sum(List.filled_by(8, i => power_at(response, bottom * (1.0 + (F64(i) + 0.5) / 8.0))))
    * bottom
}

test "the octaves have the same power, to within 2%" {
  response = impulse_response(8, 8000)
  powers = List.filled_by(8, octave => power_in_octave(response, octave))
  expect powers.all(power => power > 0.0 and powers.all(other => power <= 1.02 * other))
}

test "it has its size, and its long-run covariances, from the first value" {
  weights = draw_weights([pink(3.0, each(1, 7, 16, 40))], 40)
  expect math.dot(weights[0], weights[0]).is_near(9.0, 1e-12)
  for lag in 0..20 {
    at_start = math.dot(weights[0], weights[lag])
    for t in 1..20 {
      expect math.dot(weights[t], weights[t + lag]).is_near(at_start, 1e-12)
    }
  }
}

test "a bad size or count of octaves is refused" {
  expect pink(-1.0) fails :bad_size
  expect pink(1.0, each(-1, 0, 41)) fails :bad_octaves
}
