// A recording's mean, standard deviation and correlations.

import math
import ../numbers/magnitude { largest_magnitude }
import ../numbers/short_lags { last_short_lag }
import ../numbers/wide { Wide, zero }
import ./fourier

// `offsets` are the distances from the mean, in a unit of their own, and `energy` is the sum of
// their squares.
pub type Centered {
  pub readonly mean: F64,
  pub readonly deviation: F64,
  pub readonly offsets: List<F64>,
  energy: F64,
} where mean.is_finite() and deviation.is_finite()

// The values have to be finite. Returns none unless two of them differ.
pub fn Centered.of(recording: [F64]) -> Centered? {
  claim if result is some(centered) { centered.size() == recording.size }

  if recording.all(value => value == recording[0]) { return none }

  // Scaling by a power of two is exact, and keeps the squares from overflowing or vanishing.
  largest = largest_magnitude(recording)
  (_, exponent) = largest.frexp()
  var offsets = recording.map(value => value.ldexp(-exponent))

  // The second pass takes out the first one's rounding, which matters when the mean dwarfs the
  // noise.
  rough_mean = remove_mean(edit offsets)
  mean = rough_mean + remove_mean(edit offsets)
  energy = math.dot(offsets, offsets)

  // A deviation can't be above the largest value, but rounding could put it there, and overflow.
  deviation = min((energy / F64(offsets.size)).sqrt().ldexp(exponent), largest)
  Centered { mean: mean.ldexp(exponent), deviation, offsets, energy }
}

// Returns a Centered's `offsets` with 32 digits.
pub fn wide_offsets(recording: [F64]) -> List<Wide> {
  claim result.size == recording.size

  (_, exponent) = largest_magnitude(recording).frexp()
  var offsets = recording.map(value => Wide { high: value.ldexp(-exponent) })
  var sum = zero
  for offset in offsets { sum = sum.plus(offset) }
  mean = sum.over(Wide { high: F64(offsets.size) })
  for edit offset in offsets { offset = offset.minus(mean) }
  offsets
}

fn remove_mean(edit values: [F64]) -> F64 {
  mean = math.sum(values) / F64(values.size)
  for edit value in values { value -= mean }
  mean
}

pub fn Centered.size(self) -> Size { @offsets.size }

// Returns the correlations at lags 0 to `last_lag`, which has to be less than the recording's size.
//
// A long lag has fewer pairs, and isn't scaled up to make up for it. That's the usual definition,
// and it keeps the few pairs of a long lag from giving a correlation beyond 1 or -1.
pub fn Centered.correlations(self, last_lag: Size) -> List<F64> {
  require last_lag < @size()
  claim result.size == last_lag + 1

  if last_lag > last_short_lag { return fourier.correlations(@offsets, last_lag) }
  List.filled_by(
    last_lag + 1,
    lag => math.dot(@offsets[..@offsets.size - lag], @offsets[lag..]) / @energy,
  )
}
