// A slow fit with 32 digits, since the textbook formula for a shock loses too many of an F64's. It
// shares no code with the package's fit.

import ../numbers/wide { Wide }

// Returns the shock of each order from 0 up, by Burg's method.
pub fn precise_shocks(values: [F64], max_order: Size) -> List<F64> {
  count = Wide { high: F64(values.size) }
  mean = sum_of(values.size, t => Wide { high: values[t] }).over(count)
  var forward = values.map(high => Wide { high }.minus(mean)), backward = copy forward
  var variance = sum_of(values.size, t => forward[t].times(forward[t])).over(count)
  var shocks: List<F64> = [variance.high.sqrt()]
  for order in 1..=max_order {
    edit later = forward[order..]
    edit earlier = backward[..values.size - order]
    products = sum_of(later.size, t => later[t].times(earlier[t]))
    squares = squares_of(later, earlier)
    partial = products.plus(products).over(squares)
    for t in 0..later.size {
      (a, b) = (later[t], earlier[t])
      later[t] = a.minus(partial.times(b))
      earlier[t] = b.minus(partial.times(a))
    }

    // The squares shrink by 1 - partial², which loses its digits near 0 if it's written that way.
    variance = variance.times(squares_of(later, earlier).over(squares))
    shocks.push(variance.high.sqrt())
  }

  shocks
}

fn squares_of(later: [Wide], earlier: [Wide]) -> Wide {
  sum_of(later.size, t => later[t].times(later[t]).plus(earlier[t].times(earlier[t])))
}

fn sum_of(count: Size, term: fn(Int) -> Wide) -> Wide {
  var sum = Wide { high: 0.0 }
  for t in 0..count { sum = sum.plus(term(t)) }
  sum
}
