// Stable parts with the same count of coefficients make their values at about the same speed.

import noise { Shaper, autoregression }
import random
import ./stopwatch { check, seconds_for }

const old_save: [u8] = embed "../tests/golden/negligible_sines_shaper.save"

type Draws = normal | often_zero | from_rest

fn seconds_to_shape(start: Shaper, count: Size, kind: Draws) -> F64 {
  var generator = random.new(1)
  settling = start.draws_needed(1) - 1
  draws = List.filled_by(settling + count, i => match kind {
    :normal => generator.normal()
    :often_zero => F64(generator.below(3) - 1)
    :from_rest => if i < settling { 0.0 } else { generator.normal() }
  })

  seconds_for(() => {
    var shaper = copy start
    check(shaper.shape(draws).size == count, "each draw gives a value")
  })
}

fn shaper_of(coefficients: [F64]) -> Shaper { Shaper([autoregression(1.0, coefficients)]) }

// Compares it with a part whose coefficients are all of an ordinary size.
fn check_speed(name: Str, shaper: Shaper, kind: Draws) {
  order = shaper.draws_needed(1) - 1
  count = 5_000_000 / order
  usual = seconds_to_shape(shaper_of(List.filled(order, 0.5 / F64(order))), count, :normal)
  ratio = seconds_to_shape(shaper, count, kind) / usual
  Console.print("{name}, with {kind} draws, takes {ratio.to_fixed(2)} times the usual")
  check(0.4 < ratio < 2.5, "it takes about the usual time")
}

fn main() {
  var generator = random.new(1)
  for round in 0..24 {
    kind = Draws.all[round % 3]
    first = 1.9 * generator.float() - 0.95
    last = 1.9 * generator.float() - 0.95
    season = [first] + List.filled(5998, 0.0) + [last, -first * last]
    check_speed("a season of {first} and {last}", shaper_of(season), kind)

    size = (0.005).ldexp(-46 * round)
    check_speed("100 coefficients of {size}", shaper_of(List.filled(100, size)), kind)
  }

  check_speed("an earlier version's save", Shaper.resume(old_save), :normal)
}
