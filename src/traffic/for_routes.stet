// What an engineer's routes read. None of it changes anything.
part of traffic

pub data Status {
  depth: Depth,
  next_depth: Depth?,  // It's set while a lower depth waits for commands to finish.
  in_flight: Size,
  waiting: Size,
  received: Int,       // How many commands have come since the server started.
  busy_answers: Int,   // How many of them the device has answered with 429.
  recent: Summary,     // The sliding window.
  settings: Settings,  // Those in force.
  sweep: Int?,         // The id of the one that's running.
}

pub Status is Json {
  writes_null = true
  busy_answers as "busy"
}

fn LiveTraffic.status(self, sweep: Int?) -> Status {
  claim result.busy_answers == @busy_answers

  Status {
    depth: @gate.depth,
    next_depth: if @gate.plan is some(plan) and plan.depth < @gate.depth {
      plan.depth
    } else {
      none
    },
    in_flight: @gate.in_flight.size,
    waiting: @gate.waiting.size,
    received: @last_ticket,
    busy_answers: @busy_answers,
    recent: @recent,
    settings: @gate.settings,
    sweep,
  }
}

fn LiveTraffic.has_settled_on(self, saved: Settings) -> Bool {
  @gate.settings == saved and @gate.planned_settings() == saved
}

fn LiveTraffic.has_begun(self, id: Int) -> Bool { id <= @last_sweep }

fn LiveTraffic.is_paused_for(self, id: Int) -> Bool { @gate.mode != :tuning and @last_sweep == id }
