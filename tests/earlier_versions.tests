// Values and saves that earlier versions gave, which every later one has to match to the last bit.
// The saves are in golden/. bench/value_speed.stet and bench/prediction_speed.stet also pin a few
// long seasons, which need an optimized build.

import crc
import noise { Shaper, Stream, autoregression, drift, fit, pink, white }
import random

// These draws don't come from `normal()`, whose last digits a later version of Stet may change.
fn values_of(parts: [noise.Part]) -> List<F64> {
  var shaper = Shaper(parts), generator = random.new(1)
  shaper.shape(List.filled_by(shaper.draws_needed(500), _ => generator.float() - 0.5))
}

fn checksum(values: [F64]) -> u32 {
  var written = List<u8>()
  for value in values { written.put_le64(value.bits()) }
  crc.crc32(0, written)
}

test "a seed still gives the values that it always has" {
  parts = [white(0.1), drift(0.01), pink(0.5), autoregression(0.2, [1.5, -0.7])]
  var stream = Stream(parts, seed: 7, mean: 20.0)
  expect stream.next(3) == [20.662100340652707, 19.795870129636853, 19.742094978463136]
}

test "parts and fits give the very values that they used to" {
  recording = values_of([white(0.3), drift(0.01), autoregression(0.7, [1.2, -0.9, 0.1])])
  expect checksum(recording) == 0x6831c013
  expect checksum(values_of([fit(recording).part])) == 0x20eef1c2
  expect checksum(values_of(List.filled_by(40, i => pink(0.5, i + 1)))) == 0x8244a596
}

test "drifts with no past give the very values that they used to" {
  drifts: List<List<F64>> = [[1.0], [2.0, -1.0], [0.0, 0.0, 0.0, 1.0], [0.999], [0.0], []]
  values = drifts.flat_map(coefficients => values_of([drift(0.3, coefficients)]))
  expect checksum(values) == 0x4ff94a5f
}

test "a fit with the default order and last lag reports the very numbers that it used to" {
  var shaper = Shaper([white(0.3), autoregression(0.7, [1.2, -0.9, 0.1])])
  var generator = random.new(1)
  recording = shaper.shape(List.filled_by(200_000, _ => generator.float() - 0.5))
  numbers = [2, 5, 300, recording.size].flat_map(count => {
    fitted = fit(recording[..count])
    report = fitted.correlations
    fitted.scores + fitted.coefficients + report.recorded + report.fitted + [report.rms_gap]
  })

  expect checksum(numbers) == 0x24465c04
}

// The package's first version wrote this, for white, drifting, pink and fitted parts.
const first_save: [u8] = embed "golden/first_version_stream.save"

test "a save from the first version still resumes, and is written the same way" {
  var stream = Stream.resume(first_save)
  expect stream.save() == first_save
  expect stream.next(3) == [19.91629364924243, 21.761909484985967, 22.568471682909614]
}

// A part of order 17 that was fitted by the Yule-Walker equations.
const yule_walker_save: [u8] = embed "golden/yule_walker_stream.save"

// A drift of [3.997, -5.991003, 3.991005999, -0.997002999] that was started settled.
const settled_walk_save: [u8] = embed "golden/settled_walk_stream.save"

fn expect_next_hundred(saved: [u8], last: F64, expected_checksum: u32) {
  var stream = Stream.resume(saved)
  values = stream.next(100)
  expect values[99] == last and checksum(values) == expected_checksum
}

test "a save goes on with its own filters, however they'd be built today" {
  expect_next_hundred(yule_walker_save, last: 1701.462372750471, expected_checksum: 0xc6f9c65c)
  expect_next_hundred(settled_walk_save, last: 644572868715.1918, expected_checksum: 0x119060cd)
}

// A new shaper of `autoregression(1.0, [1e-160] + List.filled(23, 1e-310))`, from a version that
// kept its negligible sines.
const negligible_save: [u8] = embed "golden/negligible_sines_shaper.save"

test "a save with negligible sines goes on with the very same values, from draws of any size" {
  var shaper = Shaper.resume(negligible_save), generator = random.new(1)
  expect shaper.save() == negligible_save

  lone_draw = List.filled(24, 0.0) + [1.0] + List.filled(30, 0.0)
  scattered =
    List.filled_by(2000, _ => (generator.float() - 0.5).ldexp(generator.below(2000) - 1080))
  values = shaper.shape(lone_draw + scattered)
  expect values[..3] == [1, 1e-160, 1.0000000001e-310] and checksum(values) == 0x330d888a
}
