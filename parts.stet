// The kinds of noise that can be combined.

part of noise

// One ingredient of the noise. A stream runs its own copy, so a part can be used many times.
pub type Part { size: F64 }

// Noise with no memory, whose standard deviation is `size`.
pub fn white(size: F64) -> Part fails Problem {
  check_size(size)
  Part { size }
}

fn check_size(size: F64) fails Problem {
  if not size.is_finite() or size < 0.0 { fail :bad_size }
}

// Takes one random number, and returns the part's next value.
fn Part.feed(self, draw: F64) -> F64 { @size * draw }
