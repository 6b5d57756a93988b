// Stable parts with the same count of coefficients make their values at about the same speed.

import noise { Shaper, Stream, autoregression }
import random
import ./stopwatch { check, seconds_for }

const old_save: [u8] = embed "../tests/golden/negligible_sines_shaper.save"

type Draws = normal | often_zero | from_rest

fn seconds_to_shape(start: Shaper, count: Size, kind: Draws) -> F64 {
  var generator = random.new(1)
  settling = start.draws_needed(1) - 1
  draws = List.filled_by(settling + count, i => match kind {
    :normal => generator.normal()
    :often_zero => F64(generator.below(3) - 1)
    :from_rest => if i < settling { 0.0 } else { generator.normal() }
  })

  seconds_for(() => {
    var shaper = copy start
    check(shaper.shape(draws).size == count, "each draw gives a value")
  })
}

fn shaper_of(coefficients: [F64]) -> Shaper { Shaper([autoregression(1.0, coefficients)]) }

// Compares it with a part whose coefficients are all of an ordinary size.
fn check_speed(name: Str, shaper: Shaper, kind: Draws) {
  order = shaper.draws_needed(1) - 1
  count = 5_000_000 / order
  usual = seconds_to_shape(shaper_of(List.filled(order, 0.5 / F64(order))), count, :normal)
  ratio = seconds_to_shape(shaper, count, kind) / usual
  Console.print("{name}, with {kind} draws, takes {ratio.to_fixed(2)} times the usual")
  check(0.4 < ratio < 2.5, "it takes about the usual time")
}

fn check_drawn_parts() {
  var generator = random.new(1)
  for round in 0..24 {
    kind = Draws.all[round % 3]
    first = 1.9 * generator.float() - 0.95
    last = 1.9 * generator.float() - 0.95
    season = [first] + List.filled(5998, 0.0) + [last, -first * last]
    check_speed("a season of {first} and {last}", shaper_of(season), kind)

    size = (0.005).ldexp(-46 * round)
    check_speed("100 coefficients of {size}", shaper_of(List.filled(100, size)), kind)
  }
}

fn seconds_for_week(first: F64, last: F64, expected: (F64, F64)) -> F64 {
  week = autoregression(1.0, [first] + List.filled(10_078, 0.0) + [0.9, last])
  seconds_for(() => {
    var stream = Stream([week], seed: 1)
    values = stream.next(20_000)
    check((values[0], values[19_999]) == expected, "a seed gives the values that it used to")
  })
}

fn check_weeks() {
  six = seconds_for_week(0.6, -0.54, (0.6645294610503294, 0.4251947905093605))
  five = seconds_for_week(0.5, -0.45, (0.6040619959000242, 0.5288066859053185))
  Console.print("a week takes {six} s with 0.6, and {five} s with 0.5")
  check(max(six, five) <= 2.0 * min(six, five), "neither week takes twice as long as the other")
}

fn main() {
  check_drawn_parts()
  check_weeks()
  check_speed("an earlier version's save", Shaper.resume(old_save), :normal)
}
