import math
import noise { Shaper, Stream, autoregression, white }
import ./factors { seasonal }
import ./helpers { Order, adding_up_to, draw_weights, normal_draws }

// Their magnitudes add up to less than 1, so they're stable.
type Hundredths = Int where -16 <= it <= 16
type Small = List<Hundredths> where it.size <= 6

fn coefficients_of(small: Small) -> List<F64> { small.map(hundredths => F64(hundredths) / 100.0) }

// The definition: takes away what each value inherits, from the first that has a full past.
fn shocks_in(values: [F64], coefficients: [F64]) -> List<F64> {
  var shocks = List<F64>()
  for t in coefficients.size..values.size {
    var shock = values[t]
    for i, coefficient in coefficients { shock -= coefficient * values[t - 1 - i] }
    shocks.push(shock)
  }

  shocks
}

fn expect_definition(coefficients: [F64], seed: Int) {
  var shaper = Shaper([autoregression(0.5, coefficients)])
  draws = normal_draws(shaper.draws_needed(coefficients.size + 100), seed)
  shocks = shocks_in(shaper.shape(draws), coefficients)
  expect shocks.size == 100
  for i, draw in draws.last_items(shocks.size) { expect shocks[i].is_near(0.5 * draw, 1e-10) }
}

fn expect_settled(coefficients: [F64]) {
  weights = draw_weights([autoregression(0.5, coefficients), white(0.1)], coefficients.size + 20)
  variance = math.dot(weights[0], weights[0])
  for lag in 0..coefficients.size + 10 {
    at_start = math.dot(weights[0], weights[lag])
    for t in 1..10 {
      expect math.dot(weights[t], weights[t + lag]).is_near(at_start, 1e-12 * variance)
    }
  }
}

const lively: List<List<F64>> = [[0.9999], [-0.99], [1.8, -0.9], [2.94, -2.8812, 0.941192]]

test "each value leans on the earlier ones" (small: Small, seed: Int) {
  expect_definition(coefficients_of(small), seed)
}

test "the first values have the same covariances as later ones" (small: Small) {
  expect_settled(coefficients_of(small))
}

test "both hold near the edge of stability" {
  coefficients = lively[each(0..4)]
  expect_definition(coefficients, 1)
  expect_settled(coefficients)
}

test "a long autoregression follows its formula" (order: Order, seed: Int) {
  expect_definition(adding_up_to(0.99, order, seed), seed)
}

test "a long autoregression starts settled" {
  expect_settled(adding_up_to(0.99, each(25, 56, 80), seed: 1))
}

test "a long season has its textbook covariances from the first value" {
  period = each(24, 168)
  expect_definition(seasonal(period, 0.8), 1)

  // The variance is 0.6² / (1 - 0.8²), which is 1.
  weights = draw_weights([autoregression(0.6, seasonal(period, 0.8))], 2 * period + 1)
  for t in 0..=period {
    expect math.dot(weights[t], weights[t]).is_near(1.0, 1e-12)
    expect math.dot(weights[t], weights[t + 1]).is_near(0.0, 1e-12)
    expect math.dot(weights[t], weights[t + period]).is_near(0.8, 1e-12)
  }
}

test "just inside the edge, the first value's variance keeps its digits" {
  coefficient = each(0.999999998, -0.999999998)
  first = draw_weights([autoregression(1.0, [coefficient])], 1)[0]
  expect (math.dot(first, first) * (1.0 - coefficient) * (1.0 + coefficient)).is_near(1.0, 1e-12)
}

test "over many seeds, the first value has the textbook variance" {
  part = autoregression(1.0, [0.98])
  var total = 0.0
  for seed in 0..4000 {
    var stream = Stream([part], seed)
    total += stream.next(1)[0].powi(2)
  }

  expect (total / 4000.0 * (1.0 - 0.98 * 0.98)).is_near(1.0, 0.07)
}

test "the values are in proportion to the shock, from 0 to the huge" {
  shock = each(0.0, 1e-300, 1e300)
  coefficients = lively[each(0..4)]
  var unit = Stream([autoregression(1.0, coefficients)], seed: 1)
  var scaled = Stream([autoregression(shock, coefficients)], seed: 1)
  for value in unit.next(20) {
    expect scaled.next(1)[0].is_near(shock * value, shock * 1e-9)
  }
}

test "bad coefficients and shocks are refused" {
  expect autoregression(1.0, [1.0]) fails :unstable
  expect autoregression(0.0, [0.6, 0.6]) fails :unstable
  expect autoregression(1.0, [0.5, F64.nan()]) fails :not_finite(1)
  expect autoregression(-1.0, [0.5]) fails :bad_size
  expect autoregression(1e308, [0.99]) fails :overflow
}

type Halvings = Int where 0 <= it <= 1074

test "however faint a coefficient is, it's followed to within 1e-100 of the largest draw" (
  halvings: Halvings,
  draw_halvings: Halvings,
) {
  // A lone draw's echo is all that there is in the values after it, so nothing hides it.
  coefficient = (0.5).ldexp(-halvings)
  draw = (1e150).ldexp(-draw_halvings)
  var shaper = Shaper([autoregression(1.0, [0.0, coefficient])])
  values = shaper.shape([0.0, 0.0, draw, 0.0, 0.0])
  echo = coefficient * draw
  expect values[2].is_near(echo, 1e-15 * echo + 1e-100 * draw)
}
