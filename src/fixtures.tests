// Plain values for the tests that don't run the server.
import ./sweep { Step, Sweep }
import ./tuning { Depth }

// The moment this long after a test's own start of time.
pub fn at(time: Duration) -> MonotonicTime { MonotonicTime.distant_past() + time }

pub const target_us = 2000

// A step of 2 s that reached its depth, and had only reads, none of which failed.
pub fn step(depth: Depth, per_second: Size, p99_us: Int? = 500) -> Step {
  Step {
    depth,
    most_in_flight: depth,
    completed: 2 * per_second,
    failed: 0,
    elapsed_us: 2_000_000,
    per_second,
    p99_us,
    read_p99_us: p99_us,
    write_p99_us: none,
  }
}

// A sweep that has finished these steps, and has no others.
pub fn done_sweep(steps: [Step]) -> Sweep {
  Sweep {
    label: "fw 2.1",
    started_at: Moment.epoch(),
    target_us,
    depths: steps.map(finished => finished.depth),
    step_ms: 2000,
    state: :done,
    steps: copy steps,
  }
}
