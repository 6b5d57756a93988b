// When a number is too small to matter, and is taken as 0.
//
// That's done for speed. What keeps fading ends up among the subnormal numbers, under about 1e-308,
// which some processors multiply thirty times slower. There are three limits, because the more
// directly a number reaches the caller, the smaller it has to be before nobody can miss it.

import ./wide { Wide, zero }

// A term of a predicted Allan variance only goes into a sum, in a unit where the noise's variance
// is 1. This is far below the last of that sum's 32 digits.
const least_term = 1e-60

// A lattice's sine goes into every value, and after draws of 0 its product can be the whole value.
// This one is far inside what README.md allows a value to move by, which is 1e-100 of the largest
// draw. It's also near the root of 1e-308, so a product of two numbers above it isn't subnormal.
pub const least_sine = 1e-150

// A fitted correlation is handed out as it is, so it's kept until it's subnormal itself.
pub const least_correlation = F64.smallest_normal()

pub fn is_negligible(term: Wide) -> Bool { term.high.abs() < least_term }

pub fn zero_if_negligible(term: Wide) -> Wide {
  if is_negligible(term) { zero } else { term }
}
