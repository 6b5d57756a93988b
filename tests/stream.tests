import noise { Shaper, Stream, white }
import ./helpers { Kinds, bits, normal_draws, parts_of, record }

test "a stream is a shaper that's given the seed's normal numbers" (kinds: Kinds, seed: Int) {
  var stream = Stream(parts_of(kinds), seed, mean: 3.0), shaper = Shaper(parts_of(kinds), mean: 3.0)
  expect bits(stream.next(50)) == bits(shaper.shape(normal_draws(shaper.draws_needed(50), seed)))
}

fn white_bits(seed: i128) -> List<u64> { bits(record([white(1.0)], seed, 100)) }

test "only a seed's low 64 bits count, and all of those do" {
  expect white_bits(seed: 5) == white_bits(seed: (1 << 64) + 5)
  expect white_bits(seed: -1) == white_bits(seed: (1 << 64) - 1)
  expect white_bits(seed: 5) != white_bits(seed: (1 << 32) + 5)
}

test "a stream's chunks make no difference" (kinds: Kinds, seed: Int, counts: List<u8>) {
  var whole = Stream(parts_of(kinds), seed), chunked = copy whole, values = List<F64>()
  for count in counts {
    chunk = chunked.next(count)
    expect chunk.size == count
    values.append(chunk)
  }

  expect bits(values) == bits(whole.next(values.size))
}

test "a shaper's chunks make no difference" (kinds: Kinds, seed: Int, sizes: List<u8>) {
  draws = normal_draws(sizes.sum(size => Int(size)), seed)
  var whole = Shaper(parts_of(kinds)), chunked = copy whole, values = List<F64>(), at = 0
  for size in sizes {
    values.append(chunked.shape(draws[at..at + size]))
    at += size
  }

  expect bits(values) == bits(whole.shape(draws))
}

test "a stream that overflows stays where it was" {
  var stream = Stream([white(1e308)], seed: 1), untouched = copy stream
  expect stream.next(1000) fails :overflow
  expect stream.next(1) == untouched.next(1)
}
