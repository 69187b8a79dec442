// What the commands of a sweep's step have done so far.

import ./percentile
import ./sweep { Step, StepMillis }
import ./tuning { Depth }

pub type Op = read | write

pub type Tally {
  pub readonly depth: Depth,
  pub readonly step_ms: StepMillis,
  pub readonly started: MonotonicTime,
  // When the number in flight last fell. Once it's 0, that's when the last command ended.
  pub readonly last_ended: MonotonicTime,
  pub readonly in_flight: Size = 0,
  pub readonly most_in_flight: Size = 0,
  // The commands' total time in flight within `step_ms`, if those in flight now stay to its end.
  pub readonly in_flight_us: Int = 0,
  pub readonly sent: Size = 0,
  pub readonly completed: Size = 0,
  pub readonly read_samples: List<Int> = [],
  pub readonly write_samples: List<Int> = [],
}

pub fn Tally.new(depth: Depth, step_ms: StepMillis, now: MonotonicTime) -> Tally {
  Tally { depth, step_ms, started: now, last_ended: now }
}

// Returns how long the step goes on sending commands, or none once its time is up.
pub fn Tally.time_left(self, now: MonotonicTime) -> Duration? {
  left = Duration.from_ms(@step_ms) - (now - @started)
  if left > 0s { left } else { none }
}

pub fn Tally.note_in_flight(edit self, commands: Size, now: MonotonicTime) {
  if @time_left(now) is some(left) { @in_flight_us += (commands - @in_flight) * left.micros() }
  if commands < @in_flight { @last_ended = now }
  @in_flight = commands
  @most_in_flight = max(@most_in_flight, commands)
}

// The command counts as failed unless it's completed, so one whose request is stopped isn't missed.
pub fn Tally.count_sent(edit self) { @sent += 1 }

pub fn Tally.count_completed(edit self) { @completed += 1 }

pub fn Tally.add_sample(edit self, op: Op, latency_us: Int) {
  match op {
    :read => @read_samples.push(latency_us)
    :write => @write_samples.push(latency_us)
  }
}

pub fn Tally.to_step(self) -> Step {
  claim result.depth == @depth and result.most_in_flight == @most_in_flight
  claim result.in_flight_us == @in_flight_us
  claim result.completed == @completed and result.completed + result.failed == @sent
  claim result.elapsed_us == max((@last_ended - @started).micros(), @step_ms * 1000)
  claim result.per_second == result.completed * 1_000_000 / result.elapsed_us
  claim percentile.is_p99(result.p99_us, @read_samples + @write_samples)
  claim percentile.is_p99(result.read_p99_us, @read_samples)
  claim percentile.is_p99(result.write_p99_us, @write_samples)

  elapsed_us = max((@last_ended - @started).micros(), @step_ms * 1000)
  Step {
    depth: @depth,
    most_in_flight: @most_in_flight,
    completed: @completed,
    failed: Size.of(@sent - @completed) else panic("only a command that was sent can complete"),
    elapsed_us,
    per_second: @completed * 1_000_000 / elapsed_us,
    p99_us: percentile.p99(@read_samples + @write_samples),
    read_p99_us: percentile.p99(@read_samples),
    write_p99_us: percentile.p99(@write_samples),
    in_flight_us: @in_flight_us,
  }
}
