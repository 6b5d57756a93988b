// The kinds of noise that can be combined.

part of noise

import ./filters/lattice { Lattice }
import ./filters/pink_chain { Octaves, PinkChain, max_octaves }
import ./filters/recurrence { Recurrence, weighted_sum }
import ./filters/stability

// One ingredient of the noise. A stream runs its own copy, so a part can be used many times.
pub type Part { scale: F64, filter: Filter }

type Filter = white | pink(PinkChain) | stable(Lattice) | drifting(Recurrence)

// Noise with no memory, whose standard deviation is `size`.
pub fn white(size: F64) -> Part fails Problem {
  check_size(size)
  Part { scale: size, filter: :white }
}

// Noise with the same power in each of `octaves` octaves, counted down from half the sample rate.
// An odd count is rounded up. Its spectrum levels off over the next five or so octaves down, and
// `size` is the standard deviation of all of it.
pub fn pink(size: F64, octaves: Int = 16) -> Part fails Problem {
  check_size(size)
  Part { scale: size, filter: :pink(PinkChain(Octaves.of(octaves) else fail :bad_octaves)) }
}

// The same noise as `pink`, sized by its floor, which is where its Allan deviation is flat.
pub fn pink_with_floor(floor: F64, octaves: Int = 16) -> Part fails Problem {
  // It has the refusals of `pink`, and otherwise only fails if its size is too large to hold.
  claim if pink(floor, octaves) fails problem { fails own and own == problem }
  claim if pink(floor, octaves) returns _ { succeeds or fails :overflow }

  check_size(floor)
  chain = PinkChain(Octaves.of(octaves) else fail :bad_octaves)
  Part { scale: unless_overflowed(floor / chain.floor()), filter: :pink(chain) }
}

// Each value is `coefficients[0]` times the last one, plus `coefficients[1]` times the one before,
// and so on, plus a fresh random number whose standard deviation is `shock`. It fails with
// :unstable if the values would have no long-run state.
pub fn autoregression(shock: F64, coefficients: [F64]) -> Part fails Problem {
  claim if succeeds {
    stability.rotations_if_stable(coefficients) is not none and result.filter is :stable(_)
  }

  claim (fails :unstable)
    == (is_size(shock)
      and are_finite(coefficients)
      and stability.rotations_if_stable(coefficients) is none)

  check_size(shock)
  check_finite(coefficients)
  rotations = stability.rotations_if_stable(coefficients) else fail :unstable
  stable_part(shock, Lattice(rotations))
}

// An autoregression that's allowed to wander off or blow up, and by default a random walk. With no
// `past`, it starts settled if its coefficients are stable, and otherwise from zeros.
//
// `past` holds the values that came before its first one, from oldest to latest. The last of them
// count, one for each coefficient. It fails with :bad_past if there are too few, or if they'd keep
// stable coefficients from starting settled.
pub fn drift(shock: F64, coefficients: [F64] = [1.0], past: [F64]? = none) -> Part fails Problem {
  // Declaring drift lifts that one refusal, and changes nothing else.
  claim if past is none and autoregression(shock, coefficients) returns part {
    succeeds and identical(result, part)
  }

  claim if past is none and autoregression(shock, coefficients) fails problem {
    succeeds == (problem is :unstable)
  }

  // A past has to be finite and long enough, and for an unstable drift that's all.
  claim if past is some(given) and is_size(shock) and are_finite(coefficients) {
    if not are_finite(given) {
      fails :not_finite(at) and 0 <= at < given.size and not given[at].is_finite()
    } else if given.size < coefficients.size {
      fails :bad_past
    } else {
      succeeds or (fails :bad_past and stability.rotations_if_stable(coefficients) is not none)
    }
  }

  // No past gives a stable part a warm-up: it has either no memory, or no shocks to build up.
  claim if past is not none
      and stability.rotations_if_stable(coefficients) is not none
      and succeeds {
    result.filter is :white
      and (shock == 0.0 or every coefficient in coefficients { coefficient == 0.0 })
  }

  if past is some(given) { return drift_from_past(shock, coefficients, given) }
  autoregression(shock, coefficients) catch :unstable {
    Part { scale: shock, filter: :drifting(Recurrence(coefficients)) }
  }
}

fn drift_from_past(shock: F64, coefficients: [F64], past: [F64]) -> Part fails Problem {
  check_size(shock)
  check_finite(coefficients)
  check_finite(past)
  if past.size < coefficients.size { fail :bad_past }

  if stability.rotations_if_stable(coefficients) is none {
    return Part { scale: shock, filter: :drifting(Recurrence.from_past(coefficients, past)) }
  }

  // A stable part has to start settled, and the few that still do are nothing but their shocks.
  if not starts_settled(shock, coefficients, past) { fail :bad_past }
  white(shock)
}

// From a fixed past, a stable drift is only settled if it has no memory, or is silent and at rest.
fn starts_settled(shock: F64, coefficients: [F64], past: [F64]) -> Bool {
  furthest = coefficients.find_last_where(coefficient => coefficient != 0.0) else return true
  shock == 0.0 and past.last_items(furthest + 1).all(value => value == 0.0)
}

fn stable_part(shock: F64, take lattice: Lattice) -> Part fails Problem {
  Part { scale: unless_overflowed(shock / lattice.shock()), filter: :stable(lattice) }
}

spec fn is_size(size: F64) -> Bool { size.is_finite() and size >= 0.0 }

fn check_size(size: F64) fails Problem {
  if not size.is_finite() or size < 0.0 { fail :bad_size }
}

// Returns how many more draws the part takes before the one that gives its first value.
fn Part.draws_to_settle(self) -> Size {
  match @filter {
    :white | :drifting(_) => 0
    :pink(chain) => chain.draws_to_settle()
    :stable(lattice) => lattice.draws_to_settle()
  }
}

// Takes one draw, and returns the part's next value, or none if the draw went to settle it.
fn Part.feed(edit self, draw: F64) -> F64? {
  claim (result is none) == ((old self).draws_to_settle() > 0)
  claim @draws_to_settle() == max((old self).draws_to_settle() - 1, 0)

  match edit @filter {
    :white => @scale * draw
    :pink(chain) => @scale * try chain.feed(draw)
    :stable(lattice) => @scale * try lattice.feed(draw)
    // This is scaled first, so that a drift's past only overflows when its values do.
    :drifting(recurrence) => recurrence.step(@scale * draw)
  }
}

// The very first draw gives the next step from the end of the past, on top of the mean. What's left
// is the same drift with that step added to its past, so this goes for every later value too.
pub proof fn a_drift_carries_on_from_its_past(
  shock: F64,
  coefficients: [F64],
  past: [F64],
  longer_past: [F64],
  mean: F64,
  draw: F64,
) {
  require stability.rotations_if_stable(coefficients) is none, past.size >= coefficients.size

  spec step =
    weighted_sum(shock * draw, coefficients, past.last_items(coefficients.size).reversed())
  claim if drift(shock, coefficients, past) returns part and Shaper([part], mean) returns shaper {
    (after, made) = shaper.fed(draw)
    (made is some(value) and identical(value, mean + (0.0 + step)))
      and (if identical(longer_past, past + [step]) and step.is_finite() {
        identical(after, Shaper([drift(shock, coefficients, longer_past)], mean))
      })
  }
}
