pub fn time(work: fn()) -> Duration {
  start = Clock.monotonic()
  work()
  Clock.monotonic() - start
}

// Returns the nanoseconds that each call took, for work that makes so many.
pub fn time_each(calls: Int, work: fn()) -> F64 { time(work).float_seconds() * 1e9 / F64(calls) }
