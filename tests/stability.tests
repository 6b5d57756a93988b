import noise { autoregression, drift }
import ./helpers { Order, adding_up_to, seasonal }

fn expect_only_as_drift(coefficients: [F64]) {
  expect autoregression(1.0, coefficients) fails :unstable
  expect drift(1.0, coefficients) succeeds
}

test "a season that doesn't fade is refused, however long it is" {
  period = each(1, 2, 7, 12, 13, 24, 56, 168, 365)
  sign = each(1.0, -1.0)
  expect autoregression(1.0, seasonal(period, sign * 0.99)) succeeds
  expect_only_as_drift(seasonal(period, sign))
  expect_only_as_drift(seasonal(period, sign * 1.1))
}

test "positive coefficients are refused just when they add up to 1 or more" (
  order: Order,
  seed: Int,
) {
  expect autoregression(1.0, adding_up_to(0.9999, order, seed)) succeeds
  for sum in [1.0, 1.0001, 1.5, 20.0] { expect_only_as_drift(adding_up_to(sum, order, seed)) }
}
