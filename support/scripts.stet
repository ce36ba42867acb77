// How the scripts in test/ check, time and report their work.

pub fn check(holds: Bool, problem: Str) {
  if not holds { panic("{problem}") }
}

pub fn time_of<E>(work: fn() fails E) -> Duration fails E {
  start = Clock.monotonic()
  work()
  Clock.monotonic() - start
}

pub fn report(title: Str, outcome: Str) { Console.print("{title.pad_end(56)}{outcome}") }

// Reports how long the work took. A limit should leave room for a machine that's busy.
pub fn check_time<E>(title: Str, limit: Duration, work: fn() fails E) fails E {
  taken = time_of(work)
  report(title, "{taken}")
  check(taken < limit, "that's too slow")
}
