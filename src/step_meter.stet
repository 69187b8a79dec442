// Measures a sweep's steps. It knows which commands are a sweep's, and keeps the running step's
// tally level with the gate.
must only panic explicitly

import ./gate { Gate, Ticket }
import ./latencies { Sample }
import ./sweep { StepMillis }
import ./tally { Op, Tally }
import ./tuning { Depth }

pub type StepMeter {
  pub readonly tally: Tally? = none,  // It's set from the start of a step to its finish.
  // The commands of a step that were in flight when it was dropped.
  pub readonly stragglers: Set<Ticket> = Set(),
  uncollected: List<Sample> = [],  // They're for the sliding p99.
}

pub fn StepMeter.new() -> StepMeter { StepMeter {} }

// Starts a step, and returns the commands that then go.
pub fn StepMeter.start(
  edit self,
  edit gate: Gate,
  depth: Depth,
  step_ms: StepMillis,
) -> List<Ticket> {
  var tally = Tally(depth, step_ms, Clock.monotonic())
  admitted = gate.start_step(depth)
  tally.note_in_flight(gate.in_flight.size, tally.started)
  @tally = tally
  admitted
}

// Makes a change by which a command comes or goes, so that any running step sees it.
pub fn StepMeter.watch<T>(edit self, edit gate: Gate, change: fn(edit Gate) -> T) -> T {
  edit tally = @tally else return change(edit gate)
  now = Clock.monotonic()

  // The step's time is checked here, so that no command goes late because a timer was.
  if tally.time_left(now) is none { gate.hold() }
  changed = change(edit gate)
  tally.note_in_flight(gate.in_flight.size, now)
  changed
}

pub fn StepMeter.count_sent(edit self) {
  if edit @tally is some(tally) { tally.count_sent() }
}

// Whether a step sent this command, which is in flight.
pub fn StepMeter.is_swept(self, ticket: Ticket) -> Bool {
  @tally is not none or @stragglers.has(ticket)
}

// Counts the end of a call that a step made. A straggler's is in no tally.
pub fn StepMeter.count_ended(edit self, op: Op, succeeded: Bool, sample: Sample?) {
  if edit @tally is some(tally) {
    if succeeded { tally.count_completed() }
    if sample is some(taken) { tally.add_sample(op, taken.latency_us) }
  }

  if sample is some(taken) { @uncollected.push(taken) }
}

// Hands over the samples that came since the last call.
pub fn StepMeter.collect(edit self) -> List<Sample> { replace(edit @uncollected, []) }

// Returns none unless a step is sending commands.
pub fn StepMeter.time_left(self) -> Duration? { @tally?.time_left(Clock.monotonic()) }

pub fn StepMeter.finish(edit self) -> Tally? { @tally.take() }

// Drops any unfinished step. Its commands that are still in flight remain the sweep's.
pub fn StepMeter.abandon(edit self, in_flight: Set<Ticket>) {
  if @tally.take() is not none { @stragglers = in_flight }
}
