// Notices when the whole program has stood still, as it does after Ctrl-Z, or after Ctrl-S once it
// has a line to log.
import tasks
import unix { Process }

// A busy machine can hold the program up too, and that mustn't pass for a pause.
const shortest_pause = 1s

const tick = 100ms

// Waits for this long and returns false, unless there's a pause, in which case it returns true as
// soon as that's over. It also returns false if the task is canceled.
pub fn comes_within(time: Duration) -> Bool {
  end = Clock.monotonic() + time
  loop {
    (began, worked) = (Clock.monotonic(), time_worked())
    if began >= end or tasks.sleep(min(tick, end - began)) is not :woke { return false }

    // This task also wakes late when the others have a lot to do.
    if Clock.monotonic() - began - (time_worked() - worked) > shortest_pause { return true }
  }
}

// All the tasks share one thread.
fn time_worked() -> Duration { Duration.from_ms(Process.read_clock(:thread) / 1_000_000) }
