// The two ways in which a script judges speed: against the clock, and against smaller graphs.

const small_node_count = 250
const batch_size = 128

// Linear time gives a ratio of 1, or a few times that once the large graph outgrows a cache.
// Quadratic time gives `batch_size`.
const max_ratio = 24

// Other work on the machine can spoil a timing, but it won't make quadratic time look linear.
const max_attempts = 3

// Does some work, prints how long it took and returns its result. Panics if it took over
// `max_time`, which is none in a script that only reports its times.
pub fn timed<T, E>(name: Str, max_time: Duration?, work: fn() -> T fails E) -> T fails E {
  began = Clock.monotonic()
  answer = work()
  time = Clock.monotonic() - began
  Console.print("{name}: {time}")
  if max_time is some(allowed) and time > allowed { panic("{name} is too slow") }
  answer
}

// Panics unless `run` takes about linear time in the number of nodes that `prepare` is given.
// Preparing isn't timed.
//
// It times one large graph against a batch of small ones that have as many nodes in all, so the
// machine's speed cancels out.
pub fn check_about_linear<T, E>(name: Str, prepare: fn(Size) -> T fails E, run: fn(T) fails E)
    fails E {
  (small, large) = (prepare(small_node_count), prepare(small_node_count * batch_size))
  for _ in 0..max_attempts {
    began = Clock.monotonic()
    for _ in 0..batch_size { run(small) }
    batch_ended = Clock.monotonic()
    run(large)
    (batch_time, large_time) = (batch_ended - began, Clock.monotonic() - batch_ended)
    Console.print("{name}: small graphs {batch_time}, large graph {large_time}")
    if large_time <= batch_time * max_ratio { return }
  }

  panic("{name} isn't about linear")
}
