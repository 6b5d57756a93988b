// The Allan deviation, which says how much the mean of `span` values differs from that of the next.

part of noise

import ./statistics/scaled { Scaled }

// At each starting point, the mean of `span` values is subtracted from that of the next `span`.
// Returns the root of half the mean square of those differences. `span` can be from 1 to half the
// recording's size.
pub fn allan_deviation(recording: [F64], span: Int) -> F64 fails Problem {
  claim if succeeds { result.is_finite() }
  claim (succeeds or fails :overflow) == (are_finite(recording) and 2 <= 2 * span <= recording.size)

  check_finite(recording)
  if not (1 <= span <= recording.size / 2) { fail :bad_span }
  scaled = Scaled.of(recording)
  unless_overflowed(scaled.unscale(scaled.allan_deviation(span)))
}
