// Pink noise of variance 1, from one draw for each value.
//
// The filter has a pole every two octaves, with a zero halfway between each pair, so its power
// falls by 3 dB an octave on average. It's run as a chain of all-pass stages, each a rotation whose
// sine is one of the poles, and a value is a weighted sum of their memories.

import bytes { Bytes }
import math
import ./rotation { Rotation }
import ../numbers/wide { Wide, zero }
import ../prediction/methods { unfolded_variance }

// The slowest pole of 40 octaves is 5e-13 from 1, and an F64 can't place one much nearer
// accurately.
pub const max_octaves = 40

pub type Octaves = Int where 1 <= it <= max_octaves

// Sampling leaves the top two octaves too strong. This pair was found by a search to level them.
const top_pole = -0.546
const top_zero = -0.591

// The Allan deviation at span 1 is this many times the floor. It comes from the top octaves, so
// that's the same for any count of them.
const span_one_over_floor = 1.0895

data Stage { rotation: Rotation, weight: F64 }

pub type PinkChain { stages: List<Stage>, memory: List<F64> } where memory.size <= stages.size

pub PinkChain is Bytes

pub fn PinkChain.new(octaves: Octaves) -> PinkChain {
  var poles: List<F64> = [top_pole, root_with_corner(1.0)], zeros: List<F64> = [top_zero]

  // The poles go on past the lowest octave, which would otherwise sag.
  var corner = 1.0
  for _ in 0..=octaves.ceil_div(2) {
    zeros.push(root_with_corner(corner / 2.0))
    corner /= 4.0
    poles.push(root_with_corner(corner))
  }

  PinkChain { stages: stages_for(poles, zeros), memory: [] }
}

// Returns the pole or zero whose effect is 3 dB at the frequency where sin(pi * f) is `corner`.
fn root_with_corner(corner: F64) -> F64 {
  square_root = (1.0 + corner * corner).sqrt() - corner
  square_root * square_root
}

// The stages' responses are an orthonormal basis (Takenaka and Malmquist's). As in Newton's
// interpolation, a stage's weight comes from what's left of the filter's response at its own pole.
fn stages_for(poles: [F64], zeros: [F64]) -> List<Stage> {
  var left = poles.map(pole => polynomial(zeros, pole) / polynomial(poles, pole))
  var stages = List<Stage>()
  for i, pole in poles {
    rotation = Rotation { sine: pole, cosine: one_minus_product(pole, pole).sqrt() }
    weight = rotation.cosine * left[i]
    stages.push(Stage { rotation, weight })
    for j in i + 1..poles.size {
      left[j] =
        (left[j] * one_minus_product(pole, poles[j]) - weight * rotation.cosine) / (poles[j] - pole)
    }
  }

  deviation = math.sum_of(stages, stage => stage.weight * stage.weight).sqrt()
  for edit stage in stages { stage.weight /= deviation }
  stages
}

// Returns the product of 1 - root * delay, over all the roots.
fn polynomial(roots: [F64], delay: F64) -> F64 {
  var product = 1.0
  for root in roots { product *= one_minus_product(root, delay) }
  product
}

// This form keeps its digits when both are near 1.
fn one_minus_product(a: F64, b: F64) -> F64 { (1.0 - a) + a * (1.0 - b) }

// Returns the level at which the Allan deviation is flat.
pub fn PinkChain.floor(self) -> F64 { @allan_variance(1).sqrt() / span_one_over_floor }

pub fn PinkChain.allan_variance(self, span: Int) -> F64 {
  require span >= 1

  rotations = @stages.map(stage => stage.rotation.widened())
  unfolded_variance(@stages.map(stage => Wide { high: stage.weight }), span, (edit memory) => {
    var input = zero
    for i in 0..memory.size {
      (kept, passed_on) = rotations[i].apply(input, memory[i])
      memory[i] = kept
      input = passed_on
    }
  })
}

pub fn PinkChain.draws_to_settle(self) -> Size { @stages.size - @memory.size }

// The first draws fill the memory, which settles it. Each one after that gives a value.
pub fn PinkChain.feed(edit self, draw: F64) -> F64? {
  if @draws_to_settle() == 0 { return @step(draw) }
  @memory.push(draw)
  none
}

fn PinkChain.step(edit self, draw: F64) -> F64 {
  var value = 0.0, input = draw
  for i in 0..@memory.size {
    (kept, passed_on) = @stages[i].rotation.apply(input, @memory[i])
    @memory[i] = kept
    input = passed_on
    value += @stages[i].weight * kept
  }

  value
}
