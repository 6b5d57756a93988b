import math { pi }

data Complex { real: F64, imaginary: F64 }

fn Complex.times(self, other: Complex) -> Complex {
  Complex {
    real: @real * other.real - @imaginary * other.imaginary,
    imaginary: @real * other.imaginary + @imaginary * other.real,
  }
}

fn Complex.power(self) -> F64 { @real * @real + @imaginary * @imaginary }

fn Complex.over(self, other: Complex) -> Complex {
  @times(Complex { real: other.real / other.power(), imaginary: -other.imaginary / other.power() })
}

// Works out the chain's power at a frequency in radians a value, since the lowest octaves are far
// too slow to measure by running it. tests/pink.tests measures the top ones.
fn power_at(chain: PinkChain, angle: F64) -> F64 {
  one_minus_cosine = 2.0 * (angle / 2.0).sin().powi(2)
  var input = Complex { real: 1.0, imaginary: 0.0 }, total = Complex { real: 0.0, imaginary: 0.0 }
  for stage in chain.stages {
    pole = stage.rotation.sine
    held = input.over(Complex {
      real: 1.0 - pole + pole * one_minus_cosine,
      imaginary: pole * angle.sin(),
    })

    total.real += stage.weight * stage.rotation.cosine * held.real
    total.imaginary += stage.weight * stage.rotation.cosine * held.imaginary
    input = held.times(Complex { real: 1.0 - pole - one_minus_cosine, imaginary: -angle.sin() })
  }

  total.power()
}

test "for every count of octaves, power times frequency is level to within 3%" {
  octaves = each(1..=max_octaves)
  chain = PinkChain(octaves)
  angles = List.filled_by(8 * octaves + 1, eighth => pi * (-F64(eighth) / 8.0).exp2())
  levels = angles.map(angle => angle * power_at(chain, angle))
  expect levels.all(level => levels.all(other => level <= 1.03 * other))
}
