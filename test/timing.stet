// Times one call for the scripts in this folder. It has no `main`, so it isn't a script itself.
//
// The scripts are optimized programs, which run the largest inputs against a real clock. The tests
// in tests/ aren't optimized and their clock is simulated, so they check answers on small inputs.

// Prints how long the work took and returns its result, or panics if it reached the limit.
pub fn timed<T: Owned, E>(name: Str, limit: Duration, work: fn() -> T fails E) -> T fails E {
  began = Clock.monotonic()
  result = work()
  time = Clock.monotonic() - began
  Console.print("{name}: {time}")
  if time >= limit { panic("that took too long") }
  result
}
