// Why chunks make no difference. `Shaper.shape` and `Stream.next` claim to match the definitions
// here, which take one step at a time, and the lemmas show that those can be split anywhere.

part of noise

fn Shaper.fed(self, draw: F64) -> (Shaper, F64?) {
  var next = copy self
  value = next.feed(draw)
  (next, value)
}

spec fn shaper_after(start: Shaper, draws: [F64]) -> Shaper {
  last = draws.last() else return start
  shaper_after(start, draws[..draws.size - 1]).fed(last).0
}

spec fn values_from(start: Shaper, draws: [F64]) -> [F64] {
  last = draws.last() else return []
  earlier = draws[..draws.size - 1]
  value = shaper_after(start, earlier).fed(last).1 else return values_from(start, earlier)
  values_from(start, earlier) + [value]
}

pub proof fn draws_can_be_split(start: Shaper, first: [F64], second: [F64]) {
  claim identical(
    shaper_after(start, first + second),
    shaper_after(shaper_after(start, first), second),
  )
  claim identical(
    values_from(start, first + second),
    values_from(start, first) + values_from(shaper_after(start, first), second),
  )
}

fn Stream.stepped(self) -> (Stream, F64) {
  var next = copy self
  value = next.step()
  (next, value)
}

spec fn stream_after(start: Stream, count: Int) -> Stream {
  if count <= 0 { return start }
  stream_after(start, count - 1).stepped().0
}

spec fn first_values(start: Stream, count: Int) -> [F64] {
  if count <= 0 { return [] }
  first_values(start, count - 1) + [stream_after(start, count - 1).stepped().1]
}

pub proof fn counts_can_be_split(start: Stream, first: Size, second: Size) {
  spec middle = stream_after(start, first)
  claim identical(stream_after(start, first + second), stream_after(middle, second))
  claim identical(
    first_values(start, first + second),
    first_values(start, first) + first_values(middle, second),
  )
}
