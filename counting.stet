// How many draws some values take. Each draw either settles a part or passes the turn on, so it
// brings the next value one draw nearer.

part of noise

spec fn Shaper.draws_for(self, count: Int) -> Int {
  @parts.sum(part => part.draws_to_settle()) + count * @parts.size - @turn
}

// The draws that `draws_needed` asks for give just that many values, and any fewer give fewer.
pub proof fn needed_draws_give_the_count(shaper: Shaper, count: Size, draws: [F64]) {
  spec made = values_from(shaper, draws).size
  claim if shaper.draws_needed(count) returns needed {
    (if draws.size == needed { made == count }) and (made < count) == (draws.size < needed)
  }

  every_draw_counts(shaper, draws)
}

proof fn every_draw_counts(start: Shaper, draws: [F64]) {
  spec made = values_from(start, draws).size
  spec end = shaper_after(start, draws)
  claim end.parts.size == start.parts.size
  claim draws.size + end.draws_for(1) == start.draws_for(made + 1)
  claim made == 0 or start.draws_for(made) <= draws.size

  if not draws.is_empty() { every_draw_counts(start, draws[..draws.size - 1]) }
}
