// Turns independent random numbers into noise with a memory. Describe the noise as a list of parts,
// whose values are added up.

pub module

part parts, shaper, stream, chunking, counting, saving, scoring, fitting, allan, sensor

// Why a part, a stream or a call was refused.
pub type Problem =
  | bad_size
  | bad_octaves
  | unstable
  | no_parts
  | bad_mean
  | not_finite(Int)
  | overflow
  | bad_save
  | too_short
  | constant
  | too_many_draws
  | bad_span
  | unpredictable_drift
  | bad_past

Problem is Shown {
  fn text(self) -> Text {
    match self {
      :bad_size => "a part's size or shock has to be finite, and can't be negative"
      :bad_octaves => "pink noise has from 1 to {max_octaves} octaves"
      :unstable => "the coefficients would blow up, or never settle, and weren't declared as drift"
      :no_parts => "noise needs at least one part"
      :bad_mean => "the mean has to be finite"
      :not_finite(index) => "the number at index {index} isn't finite"
      :overflow => "the noise is too large for an F64"
      :bad_save => "the save is damaged, or is of something else"
      :too_short => "a recording needs at least 2 values, and more than `last_lag`, or for a sensor fit 32 times `first_span`"
      :constant =>
        "the recording never varies, so it has no correlations, or its Allan deviations are all 0"
      :too_many_draws => "that many values take more draws than an Int can count"
      :bad_span => "a span has to be at least 1, and at most half of a recording"
      :unpredictable_drift =>
        "no unstable drift but the plain random walk has a predicted Allan deviation"
      :bad_past => "a past needs a value for each coefficient, and can't keep a stable drift from starting settled"
    }
  }
}

fn check_finite(numbers: [F64]) fails Problem {
  if numbers.find_where(number => not number.is_finite()) is some(index) { fail :not_finite(index) }
}

fn unless_overflowed(answer: F64) -> F64 fails Problem {
  if not answer.is_finite() { fail :overflow }
  answer
}

spec fn are_finite(numbers: [F64]) -> Bool {
  every number in numbers { number.is_finite() }
}
