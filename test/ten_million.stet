// Fits a sensor to ten million values, which is too many for a plain test.

import noise

fn main() -> u8 {
  parts = [noise.white(1.0), noise.pink_with_floor(0.1, 24), noise.drift(0.002)]
  var sensor = noise.Stream(parts, seed: 1)
  fitted = noise.fit_sensor(sensor.next(10_000_000))
  Console.print("white {fitted.white_size}, floor {fitted.pink_floor}, shock {fitted.walk_shock}")

  ratios = [fitted.white_size, fitted.pink_floor / 0.1, fitted.walk_shock / 0.002]
  if ratios.all(ratio => ratio.is_near(1.0, 0.02)) { 0 } else { 1 }
}
