// The Allan deviation, which says how much the mean of `span` values differs from that of the next.

part of noise

import ./statistics/scaled { Scaled }

// At each starting point, the mean of `span` values is subtracted from that of the next `span`.
// Returns the root of half the mean square of those differences. `span` can be from 1 to half the
// recording's size.
pub fn allan_deviation(recording: [F64], span: Int) -> F64 fails Problem {
  claim if succeeds { result.is_finite() }
  claim (succeeds or fails :overflow) == (are_finite(recording) and 2 <= 2 * span <= recording.size)

  check_finite(recording)
  if not (1 <= span <= recording.size / 2) { fail :bad_span }
  scaled = Scaled.of(recording)
  unless_overflowed(scaled.unscale(scaled.allan_deviation(span)))
}

// Returns the root of the expected Allan variance of the parts' noise, at any span from 1 up. Each
// part has to be stable, or the plain random walk.
pub fn predicted_allan_deviation(parts: [Part], span: Int) -> F64 fails Problem {
  claim if succeeds { result.is_finite() }
  claim (succeeds or fails :overflow)
    == (not parts.is_empty() and span >= 1 and parts.all(part => part.is_predictable()))

  if parts.is_empty() { fail :no_parts }
  if span < 1 { fail :bad_span }
  if not parts.all(part => part.is_predictable()) { fail :unpredictable_drift }

  // The parts have their own draws, so their variances add up.
  var deviation = 0.0
  for part in parts {
    deviation = deviation.hypot(part.scale * part.unit_allan_variance(span).sqrt())
  }

  unless_overflowed(deviation)
}

fn Part.is_predictable(self) -> Bool {
  match @filter {
    :white | :pink(_) | :stable(_) => true
    :drifting(recurrence) => recurrence.is_plain_walk()
  }
}

// Returns the part's expected Allan variance if its scale were 1. For a stable part with a memory,
// prediction/methods.stet chooses how.
fn Part.unit_allan_variance(self, span: Int) -> F64 {
  require span >= 1, @is_predictable()

  match @filter {
    :white => 1.0 / F64(span)
    :pink(chain) => chain.allan_variance(span)
    :stable(lattice) => lattice.allan_variance(span)
    :drifting(_) => F64(span) / 3.0 + 1.0 / (6.0 * F64(span))
  }
}
