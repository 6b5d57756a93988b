import noise { Shaper, autoregression, white }
import ./helpers { Kind, Kinds, normal_draws, parts_of }

test "a value is the mean, plus one draw for each part" {
  var shaper = Shaper([white(2.0), white(10.0)], mean: 100.0)
  expect shaper.shape([1.0, -1.0, 0.5, 2.0]) == [92.0, 121.0]
}

test "a mix is the sum of its parts, each run alone on its own draws" (kinds: Kinds, seed: Int) {
  parts = parts_of(kinds) + parts_of(Kind.all)
  var mix = Shaper(parts, mean: 3.0), alone = parts.map(part => Shaper([part])), used = 0
  draws = normal_draws(mix.draws_needed(30), seed)
  for value in mix.shape(draws) {
    var total = 0.0
    for edit shaper in alone {
      needed = shaper.draws_needed(1)
      total += shaper.shape(draws[used..used + needed])[0]
      used += needed
    }

    expect value == 3.0 + total
  }

  expect used == draws.size
}

test "a chunk may end in the middle of a value" {
  var shaper = Shaper([white(1.0), white(10.0), white(100.0)])
  expect shaper.draws_needed(2) == 6
  expect shaper.shape([1.0, 2.0]).is_empty()
  expect shaper.draws_needed(0) == 0 and shaper.draws_needed(2) == 4
  expect shaper.shape([3.0, 4.0]) == [321.0]
}

test "from any point, the last draw that's needed completes the last value" (
  kinds: Kinds,
  used: u8,
  earlier: u8,
) {
  var shaper = Shaper(parts_of(kinds))
  _ = shaper.shape(normal_draws(used, seed: 1))
  needed = shaper.draws_needed(Int(earlier) + 1)
  expect shaper.shape(normal_draws(needed - 1, seed: 2)).size == earlier
  expect shaper.shape([0.5]).size == 1
}

test "a count of draws that's too large for an Int is refused" {
  expect Shaper(List.filled(200, white(1.0))).draws_needed(1 << 56) fails :too_many_draws

  // These take 2^63 draws, and one more to settle.
  var shaper = Shaper(List.filled(127, white(1.0)) + [autoregression(1.0, [0.5])])
  for _ in 0..2 {
    expect shaper.draws_needed(1 << 56) fails :too_many_draws
    _ = shaper.shape([0.0])
  }

  expect shaper.draws_needed(1 << 56) == Int.max_value()
}

test "a size has to be finite, and can't be negative" {
  expect white(each(-1.0, F64.nan(), F64.infinity())) fails :bad_size
  expect white(0.0) succeeds
}

test "a shaper needs a part and a finite mean" {
  expect Shaper([]) fails :no_parts
  expect Shaper([white(1.0)], mean: each(F64.nan(), F64.infinity())) fails :bad_mean
}

test "a chunk that's refused changes nothing" {
  var shaper = Shaper([white(1.0), white(10.0)])
  expect shaper.shape([1.0]).is_empty()
  expect shaper.shape([5.0, 5.0, F64.nan()]) fails :not_finite(2)
  expect shaper.shape([5.0, 5.0, 1e308]) fails :overflow
  expect shaper.shape([2.0]) == [21.0]
}

test "a value that overflows is reported by the chunk that completes it" {
  var shaper = Shaper([white(1e308), white(1.0)])
  expect shaper.shape([5.0]).is_empty()
  expect shaper.shape([0.0]) fails :overflow

  var resumed = Shaper.resume(shaper.save())
  expect resumed.shape([0.0]) fails :overflow
}
