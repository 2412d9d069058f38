// What the benchmarks share.

pub data WrongAnswer {}

pub fn check(is_right: Bool) fails WrongAnswer {
  if not is_right { fail WrongAnswer {} }
}

// Times a job, which returns how many of the `units` it dealt with.
pub fn measure<E>(name: Str, units: Str, job: fn() -> Int fails E) fails E {
  start = Clock.monotonic()
  count = job() catch failure {
    Console.print("{name}: failed")
    fail failure
  }

  time = Clock.monotonic() - start
  Console.print("{name}: {count.with_commas()} {units} in {time.ms()} ms")
}
