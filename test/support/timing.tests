import sim
import tasks

// Time is simulated here, so a sleep stands for work that takes just that long.
fn work_for(time: Duration) { _ = tasks.sleep(time) }

test "work that keeps to its time, or is given none, returns its result" {
  expect timed("work", each(2s, none), () => {
    work_for(1s)
    7
  }) == 7
}

test "work that goes over its time stops the script" {
  sim.allow_panics(1)
  expect tasks.isolated(() => timed("work", 1s, () => work_for(2s))) fails tasks.StopReport { .. }
}

test "linear time passes, and quadratic time stops the script" {
  check_about_linear("linear", count => count, count => work_for(1ms * count))

  sim.allow_panics(1)
  expect tasks.isolated(() => {
    check_about_linear("quadratic", count => count, count => work_for(1us * count * count))
  }) fails tasks.StopReport { .. }
}
