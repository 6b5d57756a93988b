import ../tests/factors { combined, seasonal }

fn is_stable(coefficients: [F64]) -> Bool { rotations_if_stable(coefficients) is not none }

test is_stable {
  []                   => true
  [0.0, 0.0]           => true
  [0.99999999]         => true
  [1.8, -0.9]          => true
  [0.9999999999]       => false
  [1.0]                => false
  [-1.0]               => false
  [1.01]               => false
  [0.6, 0.6]           => false
  [2.0, -1.0]          => false
  [1.2, -1.0]          => false
  [1e308, -1e308, 0.5] => false
}

test "a random walk isn't let in by the rounding of its coefficients" {
  expect not is_stable([0.7, 0.3])
  expect not is_stable([1.9, -0.9])
  expect not is_stable([2.98, -2.9601, 0.9801])
}

test "the sines are the partial correlations" {
  rotations = rotations_if_stable([0.5, 0.25]) else panic("it's stable")
  expect rotations.map(rotation => rotation.sine) == [2.0 / 3.0, 0.25]
}

// These are in eighths, so that the coefficients are exact. A pair is real ± imaginary * i.
type Eighths = Int where -9 <= it <= 9
type Roots = single(Eighths) | pair(Eighths, Eighths)
type FewRoots = List<Roots> where it.size <= 6

test "it's stable just when all of its roots are inside the unit circle" (all_roots: FewRoots) {
  var coefficients = List<F64>(), are_inside = true
  for roots in all_roots {
    (factor, radius_squared) = match roots {
      :single(root) => (copy [F64(root) / 8.0][..], root * root)
      :pair(real, imaginary) => {
        square = real * real + imaginary * imaginary
        (copy [F64(real) / 4.0, -F64(square) / 64.0][..], square)
      }
    }

    coefficients = combined(coefficients, factor)
    are_inside = are_inside and radius_squared < 64
    expect is_stable(coefficients) == are_inside
  }

  // These add 60 more roots, which are all inside or all outside.
  expect is_stable(combined(coefficients, seasonal(60, 0.5))) == are_inside
  expect not is_stable(combined(coefficients, seasonal(60, 1.125)))
}

// Returns the coefficients that have one root six times, and another once. Both are in 128ths, so
// that the coefficients are exact.
fn crowded(root: F64, beside: F64) -> List<F64> {
  var coefficients: List<F64> = [beside / 128.0]
  for _ in 0..6 { coefficients = combined(coefficients, [root / 128.0]) }
  coefficients
}

test "roots that crowd near the edge are judged rightly" {
  expect is_stable(crowded(-127.0, beside: -127.0))
  sign = each(1.0, -1.0)
  expect not is_stable(crowded(sign * 127.0, beside: sign * each(128.0, 129.0)))
}

// The first two miss 1 by 1.005e-15 and 0.982e-15 times the sum of their absolute values.
test "a sum within 1e-15 of 1, for the coefficients' size, is unstable wherever the roots are" {
  expect is_stable(crowded(127.0, beside: 73.0))
  expect not is_stable(crowded(127.0, beside: 74.0))
  expect not is_stable(crowded(127.0, beside: 127.0))
}
