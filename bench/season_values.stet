// A long season's values, whose speed only shows in a built program.

import noise { Stream, autoregression }
import ./stopwatch { check, seconds_for }

fn seconds_for_week(first: F64, last: F64, expected: (F64, F64)) -> F64 {
  week = autoregression(1.0, [first] + List.filled(10_078, 0.0) + [0.9, last])
  seconds_for(() => {
    var stream = Stream([week], seed: 1)
    values = stream.next(20_000)
    check((values[0], values[19_999]) == expected, "a seed gives the values that it used to")
  })
}

fn main() {
  six = seconds_for_week(0.6, -0.54, (0.6645294610503294, 0.4251947905093605))
  five = seconds_for_week(0.5, -0.45, (0.6040619959000242, 0.5288066859053185))
  Console.print("a week takes {six} s with 0.6, and {five} s with 0.5")
  check(max(six, five) <= 2.0 * min(six, five), "neither week takes twice as long as the other")
}
