// Times work, and fails if it's too slow.

pub data TooSlow { what: Text, took: Duration, allowed: Duration }

pub fn timed<E>(work: fn() fails E) -> Duration fails E {
  start = Clock.monotonic()
  work()
  Clock.monotonic() - start
}

pub fn check(what: Str, took: Duration, allowed: Duration) {
  if took > allowed { fail TooSlow { what, took, allowed } }
}

// Short runs are easily disturbed, so this goes by the best of three.
pub fn check_alike<E>(what: Str, time_of: fn(Bool) -> Duration fails E) fails E | TooSlow {
  var plain = Duration.from_seconds(3600), hard = plain
  for _ in 0..3 {
    plain = min(plain, time_of(false))
    hard = min(hard, time_of(true))
  }

  check(what, hard, plain * 4 + 100ms)
}
