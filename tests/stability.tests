import noise { Shaper, autoregression, drift }
import ./factors { seasonal }
import ./helpers { Order, adding_up_to }

fn expect_only_as_drift(coefficients: [F64]) {
  expect autoregression(1.0, coefficients) fails :unstable
  expect drift(1.0, coefficients) succeeds
}

test "a season that doesn't fade is refused, however long it is" {
  period = each(1, 2, 7, 12, 13, 24, 56, 168, 365)
  sign = each(1.0, -1.0)
  expect autoregression(1.0, seasonal(period, sign * 0.99)) succeeds
  expect_only_as_drift(seasonal(period, sign))
  expect_only_as_drift(seasonal(period, sign * 1.1))
}

test "positive coefficients are refused just when they add up to 1 or more" (
  order: Order,
  seed: Int,
) {
  expect autoregression(1.0, adding_up_to(0.9999, order, seed)) succeeds
  for sum in [1.0, 1.0001, 1.5, 20.0] { expect_only_as_drift(adding_up_to(sum, order, seed)) }
}

test "the edge is one part in a billion" {
  expect autoregression(1.0, [each(0.999999998, 0.999999998999999)]) succeeds
  expect_only_as_drift([each(0.999999999, 0.9999999991)])
}

type Disturbance = steady | alternating | ringing | beside_a_quick_one | seasonal

// Returns coefficients under which a disturbance fades by this share at each step.
fn fading_by(decay: F64, disturbance: Disturbance) -> List<F64> {
  radius = 1.0 - decay
  match disturbance {
    :steady => [radius]
    :alternating => [-radius]
    :ringing => [1.2 * radius, -radius * radius]
    :beside_a_quick_one => [radius + 0.9, -0.9 * radius]
    :seasonal => seasonal(168, radius.powi(168))
  }
}

test "the edge is in the same place for every kind of disturbance" {
  disturbance = each(Disturbance.all)
  expect autoregression(1.0, fading_by(1.0001e-9, disturbance)) succeeds
  expect_only_as_drift(fading_by(0.9999e-9, disturbance))
}

const smoothed_walk = [3.997, -5.991003, 3.991005999, -0.997002999]

test "a smoothed random walk is refused" {
  expect_only_as_drift(smoothed_walk)
  expect_only_as_drift([6.4, -17.55, 26.73, -24.4215, 13.38444, -4.074381, 0.531441])
}

test "as a drift, a smoothed random walk starts from zeros" {
  var shaper = Shaper([drift(1.0, smoothed_walk)])
  expect shaper.draws_needed(3) == 3
  values = shaper.shape([1.0, 0.0, 0.0])
  for t, expected in [1.0, 3.997, 9.985006] { expect values[t].is_near(expected, 1e-12) }
}

const near_walks: List<List<F64>> = [[0.999999], [3.996, -5.988006, 3.988011996, -0.996005996001]]

test "coefficients that add up to a little under 1 start settled, even as a drift" {
  coefficients = near_walks[each(0..2)]
  expect autoregression(1.0, coefficients) succeeds
  expect Shaper([drift(1.0, coefficients)]).draws_needed(1) == coefficients.size + 1
}

// How many thousandths of its last value a smoothing forgets at each step.
type Smoothing = Int where 1 <= it <= 1999
type Smoothings = List<Smoothing> where it.size <= 10

// Works out a smoothed random walk's coefficients in exact decimals, which add up to 1, and reads
// them as if they'd been typed.
fn written_walk(smoothings: [Smoothing]) -> List<F64> {
  var polynomial: List<i128> = [1, -1]
  for forgotten in smoothings {
    var product = polynomial.map(term => 1000 * term) + [0]
    for i, term in polynomial { product[i + 1] -= (1000 - forgotten) * term }
    polynomial = product
  }

  polynomial[1..].map(
    term => "{-term}e-{3 * smoothings.size}".to_float() else panic("it's a number")
  )
}

test "coefficients that add up to 1 as they're written are refused" (smoothings: Smoothings) {
  expect_only_as_drift(written_walk(smoothings))
}
