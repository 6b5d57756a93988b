// The building block of the stable filters.
//
// A rotation turns two independent numbers of variance 1 into two more. So in a filter that's made
// of rotations, the long-run state is just one fresh random number in each memory cell. And since a
// rotation adds no energy, rounding a filter's angles can't make it blow up.

pub data Rotation { sine: F64, cosine: F64 }

pub fn Rotation.apply(self, input: F64, memory: F64) -> (F64, F64) {
  (@cosine * input + @sine * memory, @cosine * memory - @sine * input)
}
