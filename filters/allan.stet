// The expected Allan variance of a settled filter that's made of rotations.
//
// Such a filter's cells are independent, and a value is a weighted sum of them. So if the weights
// are put in its memory and left to fade, the values that follow, its echo, are its covariances.
//
// Throughout, `fade` moves a memory on by one step with a draw of 0. It all has 32 digits, since a
// smooth or ringing filter's Allan variance is a tiny difference between its covariances.

import ../numbers/negligible { is_negligible }
import ../numbers/wide { Wide, add_multiple, dot, one, two, zero }

pub fn expected_variance(weights: [Wide], span: Int, fade: fn(edit [Wide])) -> F64 {
  require span >= 1

  half_square = by_doubling(weights, span, fade) else by_steps(weights, span, fade)

  // A variance that's 0 to 32 digits could be rounded to either side of it.
  max(half_square.high, 0.0) / F64(span).powi(2)
}

// Returns half the expected square of the difference between two neighboring sums of `span` values.
fn by_steps(weights: [Wide], span: Int, fade: fn(edit [Wide])) -> Wide {
  var memory = copy weights, total = dot(weights, weights).times(Wide { high: F64(span) })
  for lag in 1..2 * span {
    fade(edit memory)
    if memory.all(is_negligible) { break }

    pairs_within_sums = 2 * max(span - lag, 0)
    pairs_across_sums = min(lag, 2 * span - lag)
    times_counted = Wide { high: F64(pairs_within_sums - pairs_across_sums) }
    total = total.plus(dot(weights, memory).times(times_counted))
  }

  total
}

// Returns the same, by building the span up from its binary digits. It returns none as soon as the
// echoes have spread so far that `by_steps` would be quicker.
fn by_doubling(weights: [Wide], span: Int, fade: fn(edit [Wide])) -> Wide? {
  cells = weights.size
  if steps_are_quicker(span, span.bit_width(), cells, unfaded: cells) { return none }

  var sum = Sum.empty(cells)
  for digit in reverse 0..span.bit_width() {
    unfaded = sum.echoes.sum(echo => echo.count(cell => not is_negligible(cell)))
    if steps_are_quicker(span, digit + 1, cells, unfaded) { return none }

    sum.double()
    if ((span >> digit) & 1) == 1 { sum.add_a_value(weights, fade) }
  }

  sum.variance.minus(sum.covariance_with_next())
}

// A span takes two steps for each value. Each digit takes about as long as a step for each cell,
// and another for every ten numbers in the echoes that haven't faded.
fn steps_are_quicker(span: Int, digits_left: Int, cells: Size, unfaded: Int) -> Bool {
  span <= digits_left * (cells + unfaded / 10) / 2
}

// What's known about the sum of a run of values.
type Sum {
  variance: Wide,
  // Its covariance with each cell of the memory, just before the run and just after it.
  before: List<Wide>,
  after: List<Wide>,
  // For each cell, the memory that a lone 1 there fades to during the run.
  echoes: List<List<Wide>>,
}

fn Sum.empty(cells: Size) -> Sum {
  zeros = List.filled(cells, zero)
  var echoes = List.filled(cells, zeros)
  for cell in 0..cells { echoes[cell][cell] = one }
  Sum { variance: zero, before: zeros, after: zeros, echoes }
}

fn Sum.covariance_with_next(self) -> Wide { dot(@after, @before) }

fn Sum.double(edit self) {
  @variance = @variance.plus(@covariance_with_next()).times(two)
  add_multiple(edit @before, one, @echoes.map(echo => dot(echo, @before)))
  add_multiple(edit @after, one, @echo_of(@after))
  @echoes = @echoes.map(echo => @echo_of(echo))
}

fn Sum.add_a_value(edit self, weights: [Wide], fade: fn(edit [Wide])) {
  @variance = @variance.plus(dot(weights, weights)).plus(dot(weights, @before).times(two))
  add_multiple(edit @after, one, @echo_of(weights))
  for edit echo in @echoes { fade(edit echo) }
  add_multiple(edit @before, one, @echoes.map(echo => dot(echo, weights)))
}

// Returns what a memory fades to during the run. A long season's echoes are nearly all zeros, so
// skipping those saves most of the work.
fn Sum.echo_of(self, memory: [Wide]) -> List<Wide> {
  var echo = List.filled(memory.size, zero)
  for i, cell in memory {
    if not is_negligible(cell) { add_multiple(edit echo, cell, @echoes[i]) }
  }

  echo
}
