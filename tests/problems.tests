// Which problem a call fails with, and how it reads.

import noise { Problem, fit, fit_sensor, pink, predicted_allan_deviation }

test "with two things wrong at once, a call fails with the one that it checks first" {
  expect pink(-1.0, 41) fails :bad_size
  expect fit([2.0, 2.0], last_lag: 2) fails :too_short
  expect fit([F64.nan()]) fails :not_finite(0)
  expect predicted_allan_deviation([], 0) fails :no_parts
  expect fit_sensor([1.0, 2.0], octaves: 41) fails :bad_octaves
}

test "a problem's text gives its index or its limit" {
  expect "{Problem.not_finite(0)}" == "the number at index 0 isn't finite"
  expect "{Problem.bad_octaves}" == "pink noise has from 1 to 40 octaves"
}
