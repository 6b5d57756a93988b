import math { pi }

data Complex { real: F64, imaginary: F64 }

fn Complex.times(self, other: Complex) -> Complex {
  Complex {
    real: @real * other.real - @imaginary * other.imaginary,
    imaginary: @real * other.imaginary + @imaginary * other.real,
  }
}

fn Complex.power(self) -> F64 { @real * @real + @imaginary * @imaginary }

fn Complex.over(self, other: Complex) -> Complex {
  @times(Complex { real: other.real / other.power(), imaginary: -other.imaginary / other.power() })
}

// What a steady wave of draws leaves in the memory, and gives as a value, when its draw is 1.
data Response { memory: List<Complex>, value: Complex }

// Works out the chain's response at a frequency in radians a value, since the lowest octaves are
// far too slow to measure by running it. tests/pink.tests measures the top ones.
fn response_at(chain: PinkChain, angle: F64) -> Response {
  one_minus_cosine = 2.0 * (angle / 2.0).sin().powi(2)
  var input = Complex { real: 1.0, imaginary: 0.0 }, total = Complex { real: 0.0, imaginary: 0.0 }
  var memory = List<Complex>()
  for stage in chain.stages {
    pole = stage.rotation.sine
    held = input.over(Complex {
      real: 1.0 - pole + pole * one_minus_cosine,
      imaginary: pole * angle.sin(),
    })

    memory.push(held.times(Complex { real: stage.rotation.cosine, imaginary: 0.0 }))
    total.real += stage.weight * stage.rotation.cosine * held.real
    total.imaginary += stage.weight * stage.rotation.cosine * held.imaginary
    input = held.times(Complex { real: 1.0 - pole - one_minus_cosine, imaginary: -angle.sin() })
  }

  Response { memory, value: total }
}

fn power_at(chain: PinkChain, angle: F64) -> F64 { response_at(chain, angle).value.power() }

test "the running chain has that response, in every octave" {
  octaves = each(1..=max_octaves)
  var chain = PinkChain(octaves)
  for octave in 0..=octaves {
    angle = pi * (-F64(octave)).exp2()
    response = response_at(chain, angle)
    chain.memory = response.memory.map(cell => cell.real)

    // One more draw of the wave should turn everything by its angle.
    turn = Complex { real: angle.cos(), imaginary: angle.sin() }
    expect_real_part(chain.step(turn.real), response.value.times(turn))
    for i, cell in response.memory { expect_real_part(chain.memory[i], cell.times(turn)) }
  }
}

fn expect_real_part(actual: F64, expected: Complex) {
  expect actual.is_near(expected.real, 1e-12 * expected.power().sqrt())
}

test "for every count of octaves, power times frequency is level to within 3%" {
  octaves = each(1..=max_octaves)
  chain = PinkChain(octaves)
  angles = List.filled_by(8 * octaves + 1, eighth => pi * (-F64(eighth) / 8.0).exp2())
  levels = angles.map(angle => angle * power_at(chain, angle))
  expect levels.all(level => levels.all(other => level <= 1.03 * other))
}

test "below its octaves, the spectrum levels off" {
  octaves = each(1..=max_octaves)
  chain = PinkChain(octaves)
  lowest = pi * (-F64(octaves)).exp2()
  expect (power_at(chain, 0.0) / power_at(chain, lowest / 128.0)).is_near(1.0, 0.01)
}

// Sums the spectrum through the response of a difference of means. Past that response's first 50
// ripples, their mean is used.
fn allan_variance_from_spectrum(chain: PinkChain, span: F64) -> F64 {
  fast = 100.0 * pi / span
  rippling = integral(1e-3 / span, fast, 3000, angle => {
    power_at(chain, angle) * (span * angle / 2.0).sin().powi(4) / (angle / 2.0).sin().powi(2)
  })

  rest =
    integral(fast, pi, 300, angle => power_at(chain, angle) * 0.375 / (angle / 2.0).sin().powi(2))
  2.0 * (rippling + rest) / (pi * span * span)
}

fn integral(low: F64, high: F64, steps: Size, height: fn(F64) -> F64) -> F64 {
  step = (high / low).ln() / F64(steps)
  angles = List.filled_by(steps, i => low * ((F64(i) + 0.5) * step).exp())
  angles.sum(angle => height(angle) * angle * step)
}

test "at spans that are too long to run, the Allan variance agrees with the spectrum" {
  chain = PinkChain(each(8, 24, 40))
  span = each(1000, 1_234_567, 987_654_321_987)
  expect (chain.allan_variance(span) / allan_variance_from_spectrum(chain, F64(span))).is_near(
    1.0,
    1e-4,
  )
}

test "the floor's square is twice each octave's power, to within 5%" {
  octaves = each(1..=max_octaves)
  chain = PinkChain(octaves)
  for octave in 0..octaves {
    top = pi * (-F64(octave)).exp2()
    power = integral(top / 2.0, top, 16, angle => power_at(chain, angle)) / pi
    expect (chain.floor().powi(2) / (2.0 * power)).is_near(1.0, 0.05)
  }
}
