// What the sweeper needs to pause tuning and to run steps.
part of traffic

// Returns false for a sweep that began before the server or its task was restarted.
fn LiveTraffic.begin_sweep(edit self, id: Int) -> Bool {
  if @has_begun(id) { return false }
  @last_sweep = id
  @gate.hold()
  work_added.wake_all()
  true
}

// A step waits for the saved settings, which may have been waiting when its sweep began.
fn LiveTraffic.can_start_step(self, depth: Depth, saved: Settings) -> Bool {
  @meter.tally is none and @gate.can_start_step(depth) and @gate.settings == saved
}

// Returns the depth that it moved from, or none if the step can't start.
fn LiveTraffic.start_step(edit self, depth: Depth, step_ms: StepMillis, saved: Settings) -> Depth? {
  claim if result is none {
    identical(self, old self)
  } else {
    old @meter.tally is none
      and old @gate.in_flight.size == 0
      and @meter.tally is some(tally)
      and tally.depth == depth
      and tally.sent == 0
      and tally.completed == 0
  }

  if not @can_start_step(depth, saved) { return none }
  depth_before = @gate.depth
  wake(@meter.start(edit @gate, depth, step_ms))
  depth_before
}

// Returns none unless a step is sending commands.
fn LiveTraffic.step_left(self) -> Duration? { @meter.time_left() }

fn LiveTraffic.can_finish_step(self) -> Bool {
  @meter.tally is not none and @step_left() is none and @gate.in_flight.is_empty()
}

// Returns none unless the step's time is up, and its commands have all ended.
fn LiveTraffic.finish_step(edit self) -> Tally? {
  claim if result is none {
    identical(self, old self)
  } else {
    identical(result, old @meter.tally) and @meter.tally is none and @gate.in_flight.size == 0
  }

  if not @can_finish_step() { return none }
  @gate.hold()
  @meter.finish()
}

// Drops any unfinished step. If new settings ended the sweep, no command goes under the old ones.
fn LiveTraffic.end_sweep(edit self, saved: Settings) {
  claim @meter.tally is none and @gate.mode == :tuning and @gate.plan is not none

  // With the claim on `record`, no window counts a command that a step sent.
  claim if old @meter.tally is not none {
    @meter.stragglers == old @gate.in_flight
  } else {
    @meter.stragglers == old @meter.stragglers
  }

  @meter.abandon(@gate.in_flight)
  @gate.hold()
  wake(@gate.configure(saved))
  wake(@gate.resume())
  work_added.wake_all()
  settled.wake_all()
}
