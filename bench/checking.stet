// The checks that the benchmarks share.

pub data CheckFailed { what: Text }

CheckFailed is Shown {
  fn text(self) -> Text { "expected {@what}" }
}

pub fn check(holds: Bool, what: Str) {
  if not holds { fail CheckFailed { what } }
}

pub fn time_of<E>(work: fn() fails E) -> Duration fails E {
  start = Clock.monotonic()
  work()
  Clock.monotonic() - start
}

// Checks that a job takes at most `factor` times as long as another. `race` does both, and returns
// their times. A busy machine can hold either one up, so it gets three tries.
pub fn check_pace<E>(label: Str, factor: Int, race: fn() -> (Duration, Duration) fails E) {
  for _ in 0..3 {
    (job, other) = race()
    Console.print("{label}: {job.ms()} ms and {other.ms()} ms")
    if job <= other * factor { return }
  }

  fail CheckFailed { what: "at most {factor} times as long" }
}
