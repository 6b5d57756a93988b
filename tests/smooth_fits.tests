// In a smooth recording, the earlier values explain nearly all of each one. So its fit depends on
// digits that are easily rounded away.

import math { tau }
import noise { fit }

// The expected numbers here were worked out with 200 digits.
test "a clean, slow tone has order 2" {
  fitted = fit(List.filled_by(100_000, i => (tau * F64(i) / 100_000.0).sin()))
  expect fitted.order() == 2
  expect fitted.shock.is_near(2.810e-7, 1e-10)
}

test "a smooth movement there and back has order 6" {
  times = List.filled_by(1001, i => F64(i) / 500.0 - 1.0)
  fitted = fit(times.map(t => t * (1.0 - t * t).powi(3)))
  expect fitted.order() == 6 and fitted.scores.size == 31
  expect fitted.shock.is_near(1.059e-8, 1e-11)
}
