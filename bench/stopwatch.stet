// Times work for the scripts in test/. They run side by side, so this counts the processor's time,
// and not the clock's.

import unix

// Returns the seconds that the quickest of three runs took.
pub fn seconds_for<E>(work: fn() fails E) -> F64 fails E {
  var least = F64.infinity()
  for _ in 0..3 {
    start = unix.Process.read_clock(:thread)
    work()
    least = min(least, F64(unix.Process.read_clock(:thread) - start) / 1e9)
  }

  least
}

pub fn check(holds: Bool, rule: Str) {
  if holds { return }
  Log.line("this doesn't hold: {rule}")
  panic("a check failed")
}
