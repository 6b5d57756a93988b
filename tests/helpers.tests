import noise { Part, white }
import random

// A few of each kind of part, for generated tests to mix.
pub type Kind = white | silent

pub type Kinds = List<Kind> where 1 <= it.size <= 5

pub fn parts_of(kinds: [Kind]) -> List<Part> {
  kinds.map(kind => match kind {
    :white => white(0.3)
    :silent => white(0.0)
  })
}

pub fn normal_draws(count: Size, seed: Int) -> List<F64> {
  var generator = random.new(seed)
  List.filled_by(count, _ => generator.normal())
}

// Unlike ==, a comparison of these tells 0.0 from -0.0.
pub fn bits(values: [F64]) -> List<u64> { values.map(value => value.bits()) }
