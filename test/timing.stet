// What the time_ scripts share. Each times a call on an input of a million items.

const time_limit = 5s

// Does the job and prints how long it took. It panics if that was more than a few seconds.
pub fn timed<T: Owned, E>(name: Str, job: fn() -> T fails E) -> T fails E {
  began = Clock.monotonic()
  outcome = job()
  took = Clock.monotonic() - began

  Console.print("{name} took {took}.")
  if took > time_limit { panic("that's over {time_limit}") }
  outcome
}
