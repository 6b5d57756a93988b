import random

// A sensor fit's weights halve from each point to the next, down to 4.
fn points_for(recorded: [F64]) -> List<Point> {
  List.filled_by(recorded.size, at => Point {
    weight: F64(2 << (recorded.size - at)),
    recorded: recorded[at],
  })
}

// A curve that's multiplied by 2^slope from each point to the next, for each slope.
fn sloping(slopes: [F64], count: Size) -> List<List<F64>> {
  slopes.map(slope => List.filled_by(count, at => (slope * F64(at)).exp2()))
}

fn fitted_at(at: Int, curves: [List<F64>], amounts: [F64]) -> F64 {
  var fitted = 0.0
  for i, curve in curves { fitted += amounts[i] * curve[at] }
  fitted
}

fn plain_misfit(points: [Point], curves: [List<F64>], amounts: [F64]) -> F64 {
  var misfit = 0.0
  for at, point in points {
    fitted = fitted_at(at, curves, amounts)
    misfit += point.weight * (point.recorded / fitted + fitted.ln())
  }

  misfit
}

// Nudges one amount at a time by ever smaller factors, and returns the misfit that it ends at.
fn downhill_from(start: [F64], points: [Point], curves: [List<F64>]) -> F64 {
  var amounts = copy start, least = plain_misfit(points, curves, amounts), factor = 4.0
  for _ in 0..100 {
    before = least
    for nudge in 0..2 * amounts.size {
      var nudged = copy amounts
      nudged[nudge / 2] *= if nudge % 2 == 0 { factor } else { 1.0 / factor }
      misfit = plain_misfit(points, curves, nudged)
      if misfit < least {
        amounts = nudged
        least = misfit
      }
    }

    if least > before - 1e-5 { factor = factor.sqrt() }
  }

  least
}

test "a curve that's an exact blend gives back its amounts" {
  curves = sloping([-1.0, 0.0, 1.0], 21)
  amounts = [1.0, 0.01, 1e-6]
  points = points_for(List.filled_by(21, at => fitted_at(at, curves, amounts)))
  blend = best_blend(points, curves)
  expect blend.misfit.is_near(plain_misfit(points, curves, amounts), 1e-6)
  for i, amount in amounts { expect (blend.amounts[i] / amount).is_near(1.0, 1e-4) }
}

test "it finds the deepest of several valleys" {
  (recorded, in_the_other, deeper, shallower) = each(
    ([1.0, 1.0, 0.0, 1.0, 0.0, 0.0], [1.5, 1e-7], 194.20, 200.11),
    ([1.0, 100.0, 0.0, 10.0, 10.0, 0.0], [59.0, 0.08], 1062.26, 1131.91),
  )

  (points, curves) = (points_for(recorded), sloping([-1.0, 1.0], 6))
  expect downhill_from(in_the_other, points, curves).is_near(shallower, 0.01)
  expect best_blend(points, curves).misfit.is_near(deeper, 0.01)
}

type PointCount = Int where 3 <= it <= 21

test "however jagged the recorded curve, going downhill finds nothing better" (
  count: PointCount,
  seed: Int,
) {
  var generator = random.new(seed), slopes: List<F64> = [-1.0, 0.0, 1.0]
  generator.shuffle(edit slopes)
  curves = sloping(slopes[..1 + generator.below(3)], count)
  roughness = 6.0 * generator.float()
  points = points_for(List.filled_by(count, _ => (roughness * generator.normal()).exp()))

  blend = best_blend(points, curves)
  expect blend.amounts.all(amount => amount >= 0.0)
  expect blend.misfit.is_near(plain_misfit(points, curves, blend.amounts), 1e-6)
  expect downhill_from(blend.amounts, points, curves) > blend.misfit - 1e-6
  for _ in 0..4 {
    start = curves.map(curve => {
      at = generator.below(count)
      points[at].recorded / curve[at]
    })

    expect downhill_from(start, points, curves) > blend.misfit - 1e-6
  }
}
