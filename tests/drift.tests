import noise { Shaper, Stream, autoregression, drift }
import ./factors { seasonal }
import ./helpers { Order, adding_up_to, bits, normal_draws }

test "by default, drift is a random walk from the mean" {
  var shaper = Shaper([drift(0.5)], mean: 10.0)
  expect shaper.shape([1.0, 2.0, -4.0]) == [10.5, 11.5, 9.5]
}

test "drift takes the coefficients that an autoregression refuses" {
  expect autoregression(1.0, [2.0, 0.0, 1.0]) fails :unstable
  var shaper = Shaper([drift(1.0, [2.0, 0.0, 1.0])])
  expect shaper.shape([1.0, 0.0, 0.0, 0.0, 100.0]) == [1.0, 2.0, 4.0, 9.0, 120.0]
}

test "a drift of any length follows its formula, from a past of zeros" (order: Order, seed: Int) {
  coefficients = adding_up_to(1.01, order, seed)
  draws = normal_draws(3 * order, seed)
  var shaper = Shaper([drift(0.5, coefficients)])
  values = shaper.shape(draws)
  expect values.size == draws.size
  for t, draw in draws {
    var expected = 0.5 * draw
    for lag in 1..=min(order, t) { expected += coefficients[lag - 1] * values[t - lag] }
    expect values[t].is_near(expected, 1e-12)
  }
}

test "a daily drift in hourly data echoes a shock at the same hour each day" {
  var shaper = Shaper([drift(1.0, seasonal(24, 1.5))])
  quiet = List.filled(23, 0.0)
  expect shaper.shape([1.0] + List.filled(48, 0.0)) == [1.0] + quiet + [1.5] + quiet + [2.25]
}

test "a drift with stable coefficients starts settled" (seed: Int) {
  var declared = Stream([drift(0.1, [0.999])], seed)
  var plain = Stream([autoregression(0.1, [0.999])], seed)
  expect bits(declared.next(20)) == bits(plain.next(20))
}

test "drift still needs a good shock and finite coefficients" {
  expect drift(-1.0) fails :bad_size
  expect drift(1.0, [F64.infinity()]) fails :not_finite(0)
}

test "a drift that blows up fails at the same value, whatever the chunks" {
  var one_by_one = Stream([drift(1.0, [2.0])], seed: 5), whole = copy one_by_one
  var values = List<F64>()
  for _ in 0..2000 {
    values.append(one_by_one.next(1) catch :overflow { break })
  }

  expect 1000 < values.size < 1100
  expect whole.next(values.size + 1) fails :overflow
  expect bits(whole.next(values.size)) == bits(values)
}

test "a drift with no shock stays at 0, whatever its coefficients" {
  var stream = Stream([drift(0.0, [2.0])], seed: 5)
  expect stream.next(2000).all(value => value == 0.0)
}
