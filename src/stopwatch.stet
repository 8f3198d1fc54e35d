// Measures how long the command has been at work, for the limits after which it gives up on the
// gateway. Time for which it was frozen mustn't count, since it wasn't asking then.
import clock

// A turn takes about 6 seconds if its calls time out, so a longer gap is the command's own delay.
const longest_gap = 10s

pub type Stopwatch { last_read: MonotonicTime }

pub fn Stopwatch.start() -> Stopwatch { Stopwatch { last_read: Clock.monotonic() } }

// Returns the time at work since the last lap. It has to be called in every turn.
pub fn Stopwatch.lap(edit self) -> Duration {
  now = Clock.monotonic()
  min(now - replace(edit @last_read, now), longest_gap)
}
