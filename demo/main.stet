// Draws each kind of noise, then imitates a thermometer, and fits an autoregression to its
// readings.
import noise

const width = 72

fn plot(title: Str, values: [F64]) {
  low = values.min() else return
  high = values.max() else return
  bars = "▁▂▃▄▅▆▇█".char_list()
  var line = title.pad_end(9)
  for value in values {
    line.push_char(bars[(8.0 * (value - low) / (high - low)).to_int_clamped(0, 7)])
  }

  Console.print(line)
}

fn plot_part(title: Str, part: noise.Part) {
  var stream = noise.Stream([part], seed: 4)
  plot(title, stream.next(width))
}

fn main() {
  plot_part("white", noise.white(1.0))
  plot_part("pink", noise.pink(1.0))
  plot_part("drift", noise.drift(1.0))
  plot_part("ringing", noise.autoregression(1.0, [1.7, -0.95]))

  parts = [noise.white(0.02), noise.drift(0.0001), noise.autoregression(0.05, [1.6, -0.8])]
  var thermometer = noise.Stream(parts, seed: 7, mean: 21.0)
  var readings = thermometer.next(5000)

  // Another run of the program could carry on from these bytes.
  saved = thermometer.save()
  var resumed = noise.Stream.resume(saved)
  readings.append(resumed.next(5000))

  fitted = noise.fit(readings)
  var imitation = noise.Stream([fitted.part], seed: 8, mean: fitted.mean)
  Console.print("")
  plot("readings", readings[..width])
  plot("fitted", imitation.next(width))

  coefficients = fitted.coefficients.map(coefficient => coefficient.to_fixed(2)).join(", ")
  report = fitted.correlations
  Console.print("\nOrder {fitted.order()} fits best: {coefficients}")
  Console.print(
    "Up to lag {report.recorded.size - 1}, no correlation is off by more than {report.largest_gap.to_fixed(3)}."
  )
}
