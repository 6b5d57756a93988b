// The building block of the stable filters.
//
// A rotation turns two independent numbers of variance 1 into two more. So in a filter that's made
// of rotations, the long-run state is just one fresh random number in each memory cell. And since a
// rotation adds no energy, rounding a filter's angles can't make it blow up.

import ../numbers/negligible { least_sine }
import ../numbers/wide { Wide, one }

pub data Rotation { sine: F64, cosine: F64 }

pub fn Rotation.apply(self, input: F64, memory: F64) -> (F64, F64) {
  (@cosine * input + @sine * memory, @cosine * memory - @sine * input)
}

fn Rotation.has_negligible_sine(self) -> Bool { @sine.abs() < least_sine and @sine != 0.0 }

pub fn Rotation.without_negligible_sine(self) -> Rotation {
  if @has_negligible_sine() { Rotation { ..self, sine: 0.0 } } else { self }
}

// While an input and a memory are within this factor of each other, a negligible sine's product
// with either is under 1e-50 of the other. Such a sine's cosine is 1, and an F64 has 16 digits, so
// that product is rounded away with a wide margin.
const largest_ratio = 1e100

// Returns just what `apply` does. A new lattice has no negligible sines, but an earlier version's
// save can, and it has to go on to the last bit. So it keeps them, and this leaves out their slow
// products only where they'd be rounded away.
pub fn Rotation.apply_for_earlier_saves(self, input: F64, memory: F64) -> (F64, F64) {
  if @has_negligible_sine()
      and input.abs() < largest_ratio * memory.abs()
      and memory.abs() < largest_ratio * input.abs() {
    return (@cosine * input, @cosine * memory)
  }

  @apply(input, memory)
}

// A Rotation with 32 digits.
pub type WideRotation { pub readonly sine: Wide, cosine: Wide }

// The squares of a rounded sine and cosine don't quite add up to 1. That's put right here, since it
// can be more than all that a smooth filter's value changes by in a step.
pub fn Rotation.widened(self) -> WideRotation {
  (sine, cosine) = (Wide { high: @sine }, Wide { high: @cosine })
  excess = sine.times(sine).plus(cosine.times(cosine)).minus(one)
  correction = one.minus(excess.times(Wide { high: 0.5 }))
  WideRotation { sine: sine.times(correction), cosine: cosine.times(correction) }
}

pub fn WideRotation.apply(self, input: Wide, memory: Wide) -> (Wide, Wide) {
  (@cosine.times(input).plus(@sine.times(memory)), @cosine.times(memory).minus(@sine.times(input)))
}
