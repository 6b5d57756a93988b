fn centered(recording: [F64]) -> Centered { Centered.of(recording) else panic("it varies") }

test "a small recording, worked by hand" {
  ramp = centered([1.0, 2.0, 3.0, 4.0])
  expect ramp.mean == 2.5 and ramp.deviation == (1.25).sqrt()
  expect ramp.correlations(3) == [1.0, 0.25, -0.3, -0.45]
}

test "a recording that doesn't vary has no correlations" {
  expect Centered.of(List.filled(each(0, 1, 3), 0.1)) is none
}

test "huge and tiny values have the same correlations" {
  unit = (1.0).ldexp(each(1021, -1070))
  ramp = centered([unit, 2.0 * unit, 3.0 * unit, 4.0 * unit])
  expect ramp.mean == 2.5 * unit and ramp.correlations(3) == [1.0, 0.25, -0.3, -0.45]
}

test "noise in the last bit of a large mean is still measured" {
  ramp = centered(List.filled_by(4, i => 1.0 + F64(i) * F64.epsilon()))
  expect ramp.correlations(3) == [1.0, 0.25, -0.3, -0.45]
}

test "a mean that dwarfs the noise is right to the last bit" {
  mean = each(0.1, 0.7, 21.3)
  recording = List.filled_by(3000, i => F64.from_bits(mean.bits() - 1 + u64(i % 3)))
  expect centered(recording).mean == mean
}
