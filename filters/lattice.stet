// A stable autoregression of variance 1, run as a normalized lattice (Gray and Markel, 1975). Up to
// rounding, it gives the same values as the usual weighted sum of earlier ones.

import bytes { Bytes }
import ./rotation { Rotation, WideRotation }
import ../numbers/negligible { least_correlation, zero_if_negligible }
import ../numbers/short_lags { last_short_lag }
import ../numbers/wide { Wide, zero }
import ../prediction/methods { lattice_variance }

// `memory[0]` is the latest value. Each later cell is the part of an earlier value that the values
// since then don't account for, scaled to a variance of 1.
pub type Lattice { rotations: List<Rotation>, memory: List<F64> }
  where memory.size <= rotations.size

pub Lattice is Bytes

pub fn Lattice.new(rotations: [Rotation]) -> Lattice {
  Lattice { rotations: rotations.map(rotation => rotation.without_negligible_sine()), memory: [] }
}

// Returns the standard deviation of the part of a value that earlier ones don't predict.
pub fn Lattice.shock(self) -> F64 {
  var shock = 1.0
  for rotation in @rotations { shock *= rotation.cosine }
  shock
}

// Returns the long-run correlations at lags 0 to `last_lag`. The latest value is independent of the
// other cells and of the draws to come, so they're what a lone 1 in its cell leads to.
pub fn Lattice.correlations(self, last_lag: Size) -> List<F64> {
  claim result.size == last_lag + 1

  memory = List.filled_by(@rotations.size, i => if i == 0 { 1.0 } else { 0.0 })
  var echo = Lattice { rotations: @rotations, memory }, correlations: List<F64> = [1.0]
  for lag in 1..=last_lag {
    correlations.push(echo.step(0.0))

    // An echo can stick among the subnormal numbers, and never reach 0. Looking for that takes a
    // pass over the memory, so it's done after the short lags, and as seldom from then on.
    if lag % last_short_lag == 0 and echo.memory.all(cell => cell.abs() < least_correlation) {
      break
    }
  }

  correlations.grow_to(last_lag + 1, 0.0)
  correlations
}

pub fn Lattice.allan_variance(self, span: Int) -> F64 {
  require span >= 1

  // With no memory, it's white noise.
  if @rotations.is_empty() { return 1.0 / F64(span) }

  rotations = @rotations.map(rotation => rotation.widened())
  sines = rotations.map(rotation => rotation.sine)
  lattice_variance(sines, span, (edit memory) => fade(rotations, edit memory))
}

// Takes a step with a draw of 0.
fn fade(rotations: [WideRotation], edit memory: [Wide]) {
  var value = zero
  for i in reverse 0..memory.size {
    (forward, backward) = rotations[i].apply(value, memory[i])
    if i + 1 < memory.size { memory[i + 1] = zero_if_negligible(backward) }
    value = forward
  }

  memory[0] = zero_if_negligible(value)
}

pub fn Lattice.draws_to_settle(self) -> Size { @rotations.size - @memory.size }

// The first draws fill the memory, which settles it. Each one after that gives a value.
pub fn Lattice.feed(edit self, draw: F64) -> F64? {
  if @draws_to_settle() == 0 { return @step(draw) }
  @memory.push(draw)
  none
}

fn Lattice.step(edit self, draw: F64) -> F64 {
  // The draw passes through every rotation, and what each one passes back goes in the next cell.
  // These rest on the shortcut for earlier saves, which is only tested to agree with `apply`.
  claim identical(result, (old self).forward_from(0, draw))
  claim @memory.size == old @memory.size
  claim if not @memory.is_empty() { identical(@memory[0], result) }
  claim every i in 1..@memory.size { identical(@memory[i], (old self).backward_from(i - 1, draw)) }

  var value = draw
  for i in reverse 0..@memory.size {
    (forward, backward) = @rotations[i].apply_for_earlier_saves(value, @memory[i])
    if i + 1 < @memory.size { @memory[i + 1] = backward }
    value = forward
  }

  if not @memory.is_empty() { @memory[0] = value }
  value
}

spec fn Lattice.forward_from(self, stage: Int, draw: F64) -> F64 {
  decreases @memory.size - stage

  if not (0 <= stage < @memory.size) { return draw }
  @rotations[stage].apply_for_earlier_saves(@forward_from(stage + 1, draw), @memory[stage]).0
}

spec fn Lattice.backward_from(self, stage: Int, draw: F64) -> F64 {
  require 0 <= stage < @memory.size

  @rotations[stage].apply_for_earlier_saves(@forward_from(stage + 1, draw), @memory[stage]).1
}
