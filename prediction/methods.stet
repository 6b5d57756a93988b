// Chooses how a settled filter's expected Allan variance is worked out.
//
// There are three methods, which give the same answer up to rounding. For a filter with p cells of
// memory, they're tried in this order:
//
// 1. Folding (folding.stet) runs for a lattice, if the span is over p / 2. It takes about p² for
//    each binary digit of the span, and is what keeps a long season quick. But it needs an
//    autoregression's formula, which a pink chain doesn't have, and it gives up on a very smooth
//    signal, whose digits it would lose.
// 2. Doubling (doubling.stet) keeps its digits for any filter, at any span. But it takes up to p³
//    for each digit, so it gives up as soon as steps would be quicker.
// 3. Steps (steps.stet) always finish, and take about p for each value in the span. So they're the
//    quickest for a short span, and far too slow for the longest.
//
// The methods round differently, so a change to this choice can change an answer's last bits.
//
// They share these terms. A filter's cells are independent, and a value is a weighted sum of them.
// So if those `weights` are put in its memory and left to fade, the values that follow, its echo,
// are its covariances. `fade` moves a memory on by one step with a draw of 0. Each method finds the
// "half square", which is half the expected square of the difference between two neighboring sums
// of `span` values. It all has 32 digits, since for a smooth or ringing filter, that's a tiny
// difference between its covariances.

import ../numbers/wide { Wide, one, zero }
import ./doubling { by_doubling }
import ./folding { by_folding }
import ./steps { by_steps }

// `sines` are the lattice's, and its value is its first cell.
pub fn lattice_variance(sines: [Wide], span: Int, fade: fn(edit [Wide])) -> F64 {
  require span >= 1, not sines.is_empty()

  // Folding starts with a step for each cell, which is all that a shorter span needs.
  weights = List.filled_by(sines.size, i => if i == 0 { one } else { zero })
  if span > sines.size / 2 and by_folding(sines, weights, span, fade) is some(half_square) {
    return variance_from(half_square, span)
  }

  unfolded_variance(weights, span, fade)
}

// This is for any filter that's made of rotations.
pub fn unfolded_variance(weights: [Wide], span: Int, fade: fn(edit [Wide])) -> F64 {
  require span >= 1

  doubled = by_doubling(weights, span, fade, gives_up: (digits_left, spread) => {
    steps_are_quicker(span, digits_left, weights.size, spread)
  })

  variance_from(doubled else by_steps(weights, span, fade), span)
}

// A span takes two steps for each value. A digit of doubling takes about as long as a step for each
// cell, and another for every ten numbers that its echoes have spread to.
fn steps_are_quicker(span: Int, digits_left: Int, cells: Size, spread: Int) -> Bool {
  span <= digits_left * (cells + spread / 10) / 2
}

fn variance_from(half_square: Wide, span: Int) -> F64 {
  // A variance that's 0 to 32 digits could be rounded to either side of it.
  max(half_square.high, 0.0) / F64(span).powi(2)
}
