import noise { Part, Shaper, Stream, drift, predicted_allan_deviation, white }
import ./factors { seasonal }
import ./helpers { Kinds, Order, adding_up_to, bits, is_within, normal_draws, parts_of }

fn shaped(part: Part, draws: [F64]) -> List<F64> {
  var shaper = Shaper([part])
  expect shaper.draws_needed(draws.size) == draws.size
  shaper.shape(draws)
}

test "a walk carries on from the last value of its past, which takes no draws" {
  draws = [1.0, -0.5, 0.25]
  expect shaped(drift(2.0, past: [100.0]), draws) == [102.0, 101.0, 101.5]
  expect shaped(drift(2.0, past: [7.0, 50.0, 100.0]), draws) == [102.0, 101.0, 101.5]
}

test "a trend takes its slope from its past" (seed: Int) {
  var creep = Stream([drift(0.0, [2.0, -1.0], past: [10.0, 10.5])], seed)
  expect creep.next(4) == [11.0, 11.5, 12.0, 12.5]

  trend = drift(1.0, [2.0, -1.0], past: [10.0, 10.5])
  expect shaped(trend, [1.0, 0.0, -2.0, 0.0]) == [12.0, 13.5, 13.0, 12.5]
}

test "README's trend carries on from its prices" {
  prices = [9.1, 9.4, 10.0, 10.5]
  var future = Stream([drift(0.01, [2.0, -1.0], past: prices)], seed: 7)
  for t, value in future.next(3) { expect value.is_near([11.0, 11.5, 12.0][t], 0.1) }
}

test "a season takes its shape from its past" {
  season = drift(0.5, [0.0, 0.0, 0.0, 1.0], past: [9.0, 1.0, 2.0, 3.0, 4.0])
  expect shaped(season, [2.0, 0.0, 0.0, -2.0, 2.0, 0.0]) == [2.0, 2.0, 3.0, 3.0, 3.0, 2.0]
}

test "a drift of any length follows its formula from the first value" (
  order: Order,
  extra: u8,
  seed: Int,
) {
  coefficients = adding_up_to(1.01, order, seed)
  past = normal_draws(order + extra, seed: 1)
  draws = normal_draws(3 * order, seed)
  series = past + shaped(drift(0.5, coefficients, past), draws)
  for t in past.size..past.size + draws.size {
    var expected = 0.5 * draws[t - past.size]
    for lag in 1..=order { expected += coefficients[lag - 1] * series[t - lag] }
    expect series[t].is_near(expected, 1e-12)
  }
}

test "a drift carries on from another's values just as that one does, to the last bit" (seed: Int) {
  draws = normal_draws(100, seed)
  whole = shaped(drift(0.1, [1.5, -0.5]), draws)
  rest = shaped(drift(0.1, [1.5, -0.5], past: whole[..60]), draws[60..])
  expect bits(rest) == bits(whole[60..])
}

test "the mean and the other parts are added on top, with or without saving" {
  var whole = Shaper([white(1.0), drift(2.0, past: [100.0])], mean: 10.0), resumed = copy whole
  draws = [0.5, 1.0, -1.0, 1.0]
  expect whole.shape(draws) == [112.5, 113.0]

  var values = List<F64>()
  for draw in draws {
    resumed = Shaper.resume(resumed.save())
    values.append(resumed.shape([draw]))
  }

  expect values == [112.5, 113.0]
}

test "each use of a part starts from its own copy of the past" {
  walk = drift(1.0, past: [100.0])
  var twice = Shaper([walk, walk])
  expect twice.shape([1.0, 10.0, 2.0, 20.0]) == [211.0, 233.0]
  expect shaped(walk, [1.0]) == [101.0]
}

test "a stream can be saved while it still leans on its past" (kinds: Kinds, seed: Int) {
  daily = drift(0.1, seasonal(24, 1.0), past: normal_draws(100, seed: 1))
  var whole = Stream(parts_of(kinds) + [daily], seed), resumed = copy whole
  for value in whole.next(30) {
    resumed = Stream.resume(resumed.save())
    expect bits(resumed.next(1)) == [value.bits()]
  }
}

test "a past with too few values is refused, even an empty one" {
  expect drift(1.0, [2.0, -1.0], past: [5.0]) fails :bad_past
  expect drift(1.0, [2.0, -1.0], past: []) fails :bad_past
  expect drift(1.0, past: []) fails :bad_past
}

test "a past has to be finite throughout, even if it couldn't be used anyway" {
  expect drift(1.0, past: [1.0, F64.nan()]) fails :not_finite(1)
  expect drift(1.0, past: [F64.infinity(), 1.0]) fails :not_finite(0)
  expect drift(1.0, [2.0, -1.0], past: [F64.nan()]) fails :not_finite(0)
  expect drift(1.0, [0.5], past: [1.0, -F64.infinity()]) fails :not_finite(1)
}

test "the shock and the coefficients are checked before the past" {
  expect drift(-1.0, past: [F64.nan()]) fails :bad_size
  expect drift(1.0, [1.0, F64.nan()], past: [F64.nan()]) fails :not_finite(1)
}

test "a past that would keep a stable drift from starting settled is refused" {
  expect drift(each(0.0, 0.1, 1e308), [0.999], past: [100.0]) fails :bad_past
  expect drift(1.0, [0.999], past: [0.0]) fails :bad_past
  expect drift(0.0, [0.0, 0.5, 0.0], past: [0.0, 7.0, 0.0]) fails :bad_past
}

test "a drift with no memory is settled whatever its past, so it can have one" {
  order = each(0, 1, 3)
  part = drift(2.0, List.filled(order, 0.0), past: List.filled(order + each(0, 1), 100.0))
  expect shaped(part, [1.0, -0.5, 0.25]) == [2.0, -1.0, 0.5]
  expect predicted_allan_deviation([part], 4) == 1.0
  expect drift(2.0, [0.0], past: []) fails :bad_past
}

test "so can a silent stable drift that's already at rest" {
  part = drift(0.0, [0.0, 0.5, 0.0], past: [7.0, 0.0, 0.0])
  expect shaped(part, [1.0, -0.5, 0.25]) == [0.0, 0.0, 0.0]
  expect predicted_allan_deviation([part], 4) == 0.0
}

test "a past changes neither a walk's predicted Allan deviation, nor which drifts have one" {
  (span, variance) = each((1, 4.5), (2, 6.75), (3, 9.5))
  predicted = predicted_allan_deviation([drift(3.0, past: [100.0])], span)
  expect is_within(1e-15, predicted.powi(2), variance)
  expect predicted == predicted_allan_deviation([drift(3.0)], span)

  other = drift(3.0, each([2.0, -1.0], [1.0, 0.0]), past: [10.0, 10.5])
  expect predicted_allan_deviation([other], span) fails :unpredictable_drift
}

test "an overflow leaves the past as it was" {
  var stream = Stream([drift(0.0, [2.0], past: [4e307])], seed: 1)
  expect stream.next(3) fails :overflow
  expect stream.next(2) == [8e307, 1.6e308]
}

test "a step overflows if one of its terms does" {
  var stream = Stream([drift(0.0, [2.0, -1.0], past: [1e308, 1e308])], seed: 1)
  expect stream.next(1) fails :overflow
}
