// Values from before the package had sensor fits. The draws don't come from `normal()`, whose last
// digits may change.

import crc
import noise { Shaper, autoregression, drift, fit, pink, white }
import random

fn values_of(parts: [noise.Part]) -> List<F64> {
  var shaper = Shaper(parts), generator = random.new(1)
  shaper.shape(List.filled_by(shaper.draws_needed(500), _ => generator.float() - 0.5))
}

fn checksum(values: [F64]) -> u32 {
  var written = List<u8>()
  for value in values { written.put_le64(value.bits()) }
  crc.crc32(0, written)
}

test "parts and fits give the very values that they used to" {
  recording = values_of([white(0.3), drift(0.01), autoregression(0.7, [1.2, -0.9, 0.1])])
  expect checksum(recording) == 0x6831c013
  expect checksum(values_of([fit(recording).part])) == 0x20eef1c2
  expect checksum(values_of(List.filled_by(40, i => pink(0.5, i + 1)))) == 0x8244a596
}

// These are from before a drift could be given a past.
test "drifts with no past give the very values that they used to" {
  drifts: List<List<F64>> = [[1.0], [2.0, -1.0], [0.0, 0.0, 0.0, 1.0], [0.999], [0.0], []]
  values = drifts.flat_map(coefficients => values_of([drift(0.3, coefficients)]))
  expect checksum(values) == 0x4ff94a5f
}

// These are from before long lags were worked out all at once.
test "a fit with the default order and last lag reports the very numbers that it used to" {
  var shaper = Shaper([white(0.3), autoregression(0.7, [1.2, -0.9, 0.1])])
  var generator = random.new(1)
  recording = shaper.shape(List.filled_by(200_000, _ => generator.float() - 0.5))
  numbers = [2, 5, 300, recording.size].flat_map(count => {
    fitted = fit(recording[..count])
    report = fitted.correlations
    fitted.scores + fitted.coefficients + report.recorded + report.fitted + [report.rms_gap]
  })

  expect checksum(numbers) == 0x24465c04
}
