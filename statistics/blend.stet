// Finds how much of each of a few curves to add up, so that their sum is closest to a recorded one.
// The misfit is the sum, over the points, of `weight * (recorded / fitted + ln(fitted))`.
//
// That can have several valleys, so going downhill isn't enough. This is a branch and bound: it
// keeps halving the regions of proportions that might still hold a better blend, until none does.

// How far above the least misfit a result can be.
const tolerance = 1e-7

pub data Point { weight: F64, recorded: F64 }

// There's an amount for each curve, and none is negative.
pub data Blend { amounts: List<F64>, misfit: F64 }

// A blend's proportions, and their curve. It's scaled so that its weighted geometric mean is 1.
// Then it fits best when it's multiplied by `level`, and the lower that is, the lower its misfit.
type Corner { amounts: List<F64>, curve: List<F64>, level: F64 }

// The proportions that lie between some corners. None of them has a level below `least_level`.
type Region { corners: List<Corner>, least_level: F64 }

// The weights and the curves have to be positive at every point, and some recorded value too.
pub fn best_blend(points: [Point], curves: [List<F64>]) -> Blend {
  require not curves.is_empty()

  total_weight = points.sum(point => point.weight)
  shares = points.map(point => Point { ..point, weight: point.weight / total_weight })
  best = lowest_corner(shares, curves, margin: tolerance / total_weight)
  Blend {
    amounts: best.amounts.map(amount => amount * best.level),
    misfit: total_weight * (1.0 + best.level.ln()),
  }
}

// From here on, the points' weights add up to 1.
fn lowest_corner(points: [Point], curves: [List<F64>], margin: F64) -> Corner {
  pure_curves = List.filled_by(curves.size, i => {
    Corner(points, List.filled_by(curves.size, j => if j == i { 1.0 } else { 0.0 }), curves[i])
  })

  var best = copy (pure_curves.min_by(corner => corner.level) else panic("there's a curve"))
  var regions = Heap.of([Region(points, pure_curves)], is_more_promising)
  while regions.pop(is_more_promising) is some(region)
      and region.least_level * (1.0 + margin) < best.level {
    (first, second) = region.longest_side(points)
    middle = halfway(points, region.corners[first], region.corners[second])
    if middle.level < best.level { best = middle }
    for replaced in [first, second] {
      var corners = copy region.corners
      corners[replaced] = middle
      regions.push(Region(points, corners), is_more_promising)
    }
  }

  best
}

fn is_more_promising(a: Region, b: Region) -> Bool { a.least_level < b.least_level }

fn Corner.new(points: [Point], amounts: [F64], curve: [F64]) -> Corner {
  geometric_mean = mean_over(points, at => curve[at].ln()).exp()
  scaled = curve.map(value => value / geometric_mean)
  level = mean_over(points, at => points[at].recorded / scaled[at])
  Corner { amounts: amounts.map(amount => amount / geometric_mean), curve: scaled, level }
}

fn halfway(points: [Point], a: Corner, b: Corner) -> Corner {
  Corner(points, added(a.amounts, b.amounts), added(a.curve, b.curve))
}

// Any mean of the corners' curves has a geometric mean of at least 1. And at each point, its
// reciprocal is at least the mean of theirs, divided by `slack` (Kantorovich's inequality). As a
// region shrinks, that rounds to 1 and the bound becomes a corner's own level, so the search ends.
fn Region.new(points: [Point], take corners: List<Corner>) -> Region {
  reduced = List.filled_by(points.size, at => {
    var low = F64.infinity(), high = 0.0
    for corner in corners {
      low = min(low, corner.curve[at])
      high = max(high, corner.curve[at])
    }

    slack = 1.0 + squared_distance(low, high) / 4.0
    points[at].recorded / slack
  })

  var least_level = F64.infinity()
  for corner in corners {
    least_level = min(least_level, mean_over(points, at => reduced[at] / corner.curve[at]))
  }

  Region { corners, least_level }
}

// Returns the positions of the two corners whose curves are furthest apart.
fn Region.longest_side(self, points: [Point]) -> (Size, Size) {
  var side: (Size, Size) = (0, 0), longest = 0.0
  for i, a in @corners {
    for j, b in @corners[..i] {
      length = mean_over(points, at => squared_distance(a.curve[at], b.curve[at]))
      if length > longest {
        side = (i, j)
        longest = length
      }
    }
  }

  side
}

// For two numbers that are close, this is the square of their relative difference.
fn squared_distance(a: F64, b: F64) -> F64 { (a - b) * (a - b) / (a * b) }

fn mean_over(points: [Point], term: fn(Size) -> F64) -> F64 {
  var mean = 0.0
  for at, point in points { mean += point.weight * term(at) }
  mean
}

fn added(a: [F64], b: [F64]) -> List<F64> { List.filled_by(a.size, i => a[i] + b[i]) }
