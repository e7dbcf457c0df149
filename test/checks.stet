// The checks that the full-size scripts share. This folder is for programs that need a million
// rows, a real clock or several processes, which `stet test --scripts` runs. Other tests go in
// tests/, or beside the module that they test.

// The aim is "about a second".
const time_limit = 2s

pub fn ensure(holds: Bool, rule: Str) {
  if not holds { panic("expected that {rule}") }
}

// Does the work, logs how long it took, and panics if that was over the limit.
pub fn timed<T, E>(job: Literal, work: fn() -> T fails E) -> T fails E {
  start = Clock.monotonic()
  outcome = work()
  elapsed = Clock.monotonic() - start
  Log.line("{job} took {elapsed}")
  ensure(elapsed <= time_limit, "it takes about a second at most")
  outcome
}
