// The method of a prediction that builds the span up from its binary digits, by keeping track of
// what every cell fades to. methods.stet explains the terms, and says when this runs.

import ../numbers/negligible { is_negligible }
import ../numbers/wide { Wide, add_multiple, dot, one, two, zero }

// Returns the half square, or none as soon as `gives_up` says so. That's given the count of digits
// that are left, and of the numbers in the echoes that aren't negligible.
pub fn by_doubling(
  weights: [Wide],
  span: Int,
  fade: fn(edit [Wide]),
  gives_up: fn(Int, Int) -> Bool,
) -> Wide? {
  // The echoes start as a lone 1 for each cell. They take a lot of memory, so this asks first.
  if gives_up(span.bit_width(), weights.size) { return none }

  var sum = Sum.empty(weights.size)
  for digit in reverse 0..span.bit_width() {
    spread = sum.echoes.sum(echo => echo.count(cell => not is_negligible(cell)))
    if gives_up(digit + 1, spread) { return none }

    sum.double()
    if ((span >> digit) & 1) == 1 { sum.add_a_value(weights, fade) }
  }

  sum.variance.minus(sum.covariance_with_next())
}

// What's known about the sum of a run of values.
type Sum {
  variance: Wide,
  // Its covariance with each cell of the memory, just before the run and just after it.
  before: List<Wide>,
  after: List<Wide>,
  // For each cell, the memory that a lone 1 there fades to during the run.
  echoes: List<List<Wide>>,
}

fn Sum.empty(cells: Size) -> Sum {
  zeros = List.filled(cells, zero)
  var echoes = List.filled(cells, zeros)
  for cell in 0..cells { echoes[cell][cell] = one }
  Sum { variance: zero, before: zeros, after: zeros, echoes }
}

fn Sum.covariance_with_next(self) -> Wide { dot(@after, @before) }

fn Sum.double(edit self) {
  @variance = @variance.plus(@covariance_with_next()).times(two)
  add_multiple(edit @before, one, @echoes.map(echo => dot(echo, @before)))
  add_multiple(edit @after, one, @echo_of(@after))
  @echoes = @echoes.map(echo => @echo_of(echo))
}

fn Sum.add_a_value(edit self, weights: [Wide], fade: fn(edit [Wide])) {
  @variance = @variance.plus(dot(weights, weights)).plus(dot(weights, @before).times(two))
  add_multiple(edit @after, one, @echo_of(weights))
  for edit echo in @echoes { fade(edit echo) }
  add_multiple(edit @before, one, @echoes.map(echo => dot(echo, weights)))
}

// Returns what a memory fades to during the run. A long season's echoes are nearly all zeros, so
// skipping those saves most of the work.
fn Sum.echo_of(self, memory: [Wide]) -> List<Wide> {
  var echo = List.filled(memory.size, zero)
  for i, cell in memory {
    if not is_negligible(cell) { add_multiple(edit echo, cell, @echoes[i]) }
  }

  echo
}
