import clock { Timer }
import sim
import unix { FakeProcess }

with Process = FakeProcess {}

// Stops every task for a while, soon after a wait of four seconds has begun. Returns the wait's
// result, and how long it took.
fn hold_up(time: Duration) -> (Bool, Duration) {
  sim.set_max_delay(0ms)
  started = Clock.monotonic()
  (was_paused, _) = tasks.all(
    () => comes_within(4s),
    () => {
      _ = tasks.sleep(50ms)
      Timer.block_core(time)
    },
  )

  (was_paused, Clock.monotonic() - started)
}

test "a pause ends the wait as soon as it's over, and a short hold-up doesn't lengthen it" {
  time = each(1s, 1m)
  expect hold_up(time) == (true, time + 50ms)
  expect hold_up(900ms) == (false, 4s)
}

test "time that the program spends working isn't a pause" {
  for seconds in [0, 2] { Process.read_clock.answer_next(seconds * 1_000_000_000) }
  expect hold_up(2s) == (false, 4s)
}
