import noise { autoregression, drift }
import ./helpers { Order, adding_up_to, seasonal }

fn expect_only_as_drift(coefficients: [F64]) {
  expect autoregression(1.0, coefficients) fails :unstable
  expect drift(1.0, coefficients) succeeds
}

test "a season that doesn't fade is refused, however long it is" {
  period = each(1, 2, 7, 12, 13, 24, 56, 168, 365)
  sign = each(1.0, -1.0)
  expect autoregression(1.0, seasonal(period, sign * 0.99)) succeeds
  expect_only_as_drift(seasonal(period, sign))
  expect_only_as_drift(seasonal(period, sign * 1.1))
}

test "positive coefficients are refused just when they add up to 1 or more" (
  order: Order,
  seed: Int,
) {
  expect autoregression(1.0, adding_up_to(0.9999, order, seed)) succeeds
  for sum in [1.0, 1.0001, 1.5, 20.0] { expect_only_as_drift(adding_up_to(sum, order, seed)) }
}

test "the edge is one part in a billion" {
  expect autoregression(1.0, [each(0.999999998, 0.999999998999999)]) succeeds
  expect_only_as_drift([each(0.999999999, 0.9999999991)])
}

type Disturbance = steady | alternating | ringing | beside_a_quick_one | seasonal

// Returns coefficients under which a disturbance fades by this share at each step.
fn fading_by(decay: F64, disturbance: Disturbance) -> List<F64> {
  radius = 1.0 - decay
  match disturbance {
    :steady => [radius]
    :alternating => [-radius]
    :ringing => [1.2 * radius, -radius * radius]
    :beside_a_quick_one => [radius + 0.9, -0.9 * radius]
    :seasonal => seasonal(168, radius.powi(168))
  }
}

test "the edge is in the same place for every kind of disturbance" {
  disturbance = each(Disturbance.all)
  expect autoregression(1.0, fading_by(1.0001e-9, disturbance)) succeeds
  expect_only_as_drift(fading_by(0.9999e-9, disturbance))
}
