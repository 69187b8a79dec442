// The gate as every task shares it. A panic in one of these methods would end the process, so they
// do little more than call the gate and wake the tasks that it affects.
must only panic explicitly

import json { Json }
import tasks
import ./gate { Gate, Plan, Ticket }
import ./latencies { Sample, Summary }
import ./step_meter { StepMeter }
import ./sweep { StepMillis }
import ./tally { Op, Tally }
import ./tuning { Depth, Settings }

pub shared port Traffic = LiveTraffic {
  arrive,
  is_in_flight,
  close_line,
  is_closed,
  is_idle,
  count_sent,
  record,
  leave,
  collect,
  end_window,
  configure,
  settle,
  window_left,
  has_work,
  has_settled_on,
  status,
  show_recent,
  has_begun,
  begin_sweep,
  can_start_step,
  start_step,
  step_left,
  can_finish_step,
  finish_step,
  end_sweep,
  is_paused_for,
}

pub type LiveTraffic {
  gate: Gate,
  last_ticket: Ticket = 0,
  busy_answers: Int = 0,
  uncollected: List<Sample> = [],
  recent: Summary = Summary {},
  last_sweep: Int,  // The id of the newest one that has begun.
  meter: StepMeter = StepMeter(),
}
  // With the claim on `arrive`, no two commands share a ticket.
  claim every method except [arrive] { @last_ticket == old @last_ticket }
  claim every method except [leave] {
    every ticket in old @gate.in_flight { @gate.in_flight.has(ticket) }
  }
  // No method can get around the gate's own claims by replacing it.
  claim every method except [settle] {
    @gate.tuned_depth == old @gate.tuned_depth
      and @gate.settings == old @gate.settings
      and @gate.window_start == old @gate.window_start
      and @gate.last_cut == old @gate.last_cut
  }
  claim every method except [settle, start_step] { @gate.depth == old @gate.depth }
  claim every method except [close_line] { @gate.is_closed == old @gate.is_closed }
  claim every method except [record, end_window, configure, settle, end_sweep] {
    @gate.plan == old @gate.plan
  }
  claim every method except [record, settle, end_sweep] { @gate.busy_spell == old @gate.busy_spell }
  claim every method except [record] { @busy_answers == old @busy_answers }
  // Each command that's let in from the line is passed to `wake`.
  claim every method except [arrive] {
    every ticket in @gate.in_flight {
      (old @gate.in_flight).has(ticket) or any wake(tickets) returned _ { tickets.has(ticket) }
    }
  }
  claim every method except [record, collect] { @uncollected == old @uncollected }
  // A sweep sends only during a step, at that step's depth.
  claim if @gate.mode == :stepping { @meter.tally is some(tally) and tally.depth == @gate.depth }
  claim if @meter.tally is some(tally) {
    @gate.mode != :tuning and @gate.in_flight.size <= tally.most_in_flight <= tally.depth
  }
  // A step hears of every change in the number in flight.
  claim if @meter.tally is some(tally) { tally.in_flight == @gate.in_flight.size }
  // With the claims on `start_step` and `finish_step`, a command's whole flight is inside one step
  // or outside them all, unless its step is dropped.
  claim every method except [start_step, finish_step, end_sweep] {
    (@meter.tally is none) == (old @meter.tally is none)
  }
  // Nothing else adds to a step's counts, or takes from them.
  claim every method except [start_step, finish_step, end_sweep, count_sent] {
    @meter.tally?.sent == (old @meter.tally)?.sent
  }
  claim every method except [start_step, finish_step, end_sweep, record] {
    @meter.tally?.completed == (old @meter.tally)?.completed
  }
  claim every method except [end_sweep] { @meter.stragglers == old @meter.stragglers }

// How a command's call to the device ended. A busy answer is a failure too.
pub type Outcome = success | busy | other_failure

// The samples that came since the last batch. Any later sample finishes at `now` or after it.
pub data Batch {
  samples: List<Sample>,
  swept: List<Sample>,  // A sweep's samples, which no window may count.
  now: MonotonicTime,
  window_start: MonotonicTime,
  window: Duration,
}

// A plan that has been carried out. The two depths differ only if a sweep had moved the first.
pub data Move { depth_before: Depth, tuned_before: Depth, plan: Plan }

pub data Status {
  depth: Depth,
  next_depth: Depth?,  // It's set while a lower depth waits for commands to finish.
  in_flight: Size,
  waiting: Size,
  received: Int,       // How many commands have come since the server started.
  busy_answers: Int,   // How many of them the device has answered with 429.
  recent: Summary,     // The sliding window.
  settings: Settings,  // Those in force.
  sweep: Int?,         // The id of the one that's running.
}

pub Status is Json {
  writes_null = true
  busy_answers as "busy"
}

// A command's place, in line or in flight. It's given up however its request ends.
pub unique type Place { pub readonly ticket: Ticket } cleanup Traffic.leave(ticket)

const admitted = tasks.Notify.new()

// It's woken each time that a plan is carried out, or a sweep ends.
pub const settled = tasks.Notify.new()

// Wake this when `has_work` may have become true, a window has been shortened, or a sweep has
// begun, ended or can go on.
pub const work_added = tasks.Notify.new()

pub fn LiveTraffic.new(take gate: Gate, last_sweep: Int) -> LiveTraffic {
  require gate.mode == :tuning
  claim result.busy_answers == 0

  LiveTraffic { gate, last_sweep }
}

fn LiveTraffic.arrive(edit self) -> Place {
  claim result.ticket == @last_ticket and @last_ticket > old @last_ticket

  @last_ticket += 1
  @meter.watch(edit @gate, gate => gate.arrive(@last_ticket))
  Place { ticket: @last_ticket }
}

fn LiveTraffic.is_in_flight(self, ticket: Ticket) -> Bool {
  claim result == @gate.in_flight.has(ticket)

  @gate.in_flight.has(ticket)
}

// Wakes the commands in line, so that they can tell their clients.
fn LiveTraffic.close_line(edit self) {
  claim @gate.is_closed

  @gate.close()
  for ticket in @gate.waiting { wake([ticket]) }
}

fn LiveTraffic.is_closed(self) -> Bool { @gate.is_closed }

fn LiveTraffic.is_idle(self) -> Bool { @gate.in_flight.is_empty() }

fn LiveTraffic.count_sent(edit self) {
  claim if old @meter.tally is some(before) {
    @meter.tally is some(tally) and tally.sent == before.sent + 1
  }

  @meter.count_sent()
}

// The clock is read here, so the samples are in order.
fn LiveTraffic.record(edit self, ticket: Ticket, op: Op, latency_us: Int, outcome: Outcome) {
  claim if (outcome == :success or latency_us > @gate.settings.target_us)
      and @meter.tally is none
      and not @meter.stragglers.has(ticket) {
    any Clock.monotonic() returned finished {
      @uncollected == old @uncollected + [Sample { finished, latency_us }]
    }
  } else {
    @uncollected == old @uncollected
  }

  claim if old @meter.tally is some(before) {
    @meter.tally is some(tally)
      and tally.completed == before.completed + if outcome == :success { 1 } else { 0 }
  }

  claim @busy_answers == old @busy_answers + if outcome == :busy { 1 } else { 0 }

  // Tuning hears of each busy answer, unless it's a sweep's, or the depth is waiting to move for
  // settings or after a sweep. No other answer touches the gate.
  claim if outcome == :busy
      and @meter.tally is none
      and not @meter.stragglers.has(ticket)
      and not (old @gate).is_dropping_window() {
    any Clock.monotonic() returned finished {
      @gate.busy_spell is some(spell)
        and spell.first <= finished <= spell.last
        and if old @gate.plan is none and @gate.mode == :tuning and @gate.can_cut_at(finished) {
          @gate.plan?.reason == :unjudged_cut
        } else {
          @gate.plan == old @gate.plan
        }
    }
  } else {
    identical(@gate, old @gate)
  }

  finished = Clock.monotonic()
  succeeded = outcome == :success
  sample: Sample? = if @gate.settings.is_sample(latency_us, succeeded) {
    Sample { finished, latency_us }
  } else {
    none
  }

  if outcome == :busy { @busy_answers += 1 }

  // Tuning never hears of a sweep's commands.
  if @meter.is_swept(ticket) { return @meter.count_ended(op, succeeded, sample) }
  if outcome == :busy { note_busy(edit @gate, finished) }
  if sample is some(taken) { @uncollected.push(taken) }
}

fn LiveTraffic.leave(edit self, ticket: Ticket) {
  claim every other in old @gate.in_flight { other == ticket or @gate.in_flight.has(other) }

  wake(@meter.watch(edit @gate, gate => gate.leave(ticket)))
  if @gate.is_drained() or (@gate.plan is not none and @gate.can_settle(Clock.monotonic())) {
    work_added.wake_all()
  }
}

fn LiveTraffic.collect(edit self) -> Batch {
  // Each sample is handed over once.
  claim result.samples == old @uncollected and @uncollected.is_empty()
  claim result.window_start == @gate.window_start and result.window == @gate.settings.window()

  Batch {
    samples: replace(edit @uncollected, []),
    swept: @meter.collect(),
    now: Clock.monotonic(),
    window_start: @gate.window_start,
    window: @gate.settings.window(),
  }
}

fn LiveTraffic.end_window(edit self, now: MonotonicTime, window: Summary) {
  claim if @gate.plan != old @gate.plan {
    @gate.plan is some(plan)
      and (plan.reason == :p99(window) or plan.reason == :busy_answer(window))
      and plan.due == now
  }

  @gate.end_window(now, window)
}

fn LiveTraffic.configure(edit self, settings: Settings) { wake(@gate.configure(settings)) }

fn LiveTraffic.settle(edit self) -> Move? {
  // Each change is reported as it happened, for the log and the history.
  claim if result is some(move) {
    move.plan == old @gate.plan
      and move.depth_before == old @gate.depth
      and move.tuned_before == old @gate.tuned_depth
      and move.plan.depth == @gate.depth
      and move.plan.settings == @gate.settings
      and @gate.window_start >= old @gate.window_start
  } else {
    identical(@gate, old @gate)
  }

  // By the real clock, a cut comes a whole window after the last, and starts a new one. It takes a
  // whole window too, unless there was a busy answer.
  claim if @gate.tuned_depth < old @gate.tuned_depth and @gate.settings == old @gate.settings {
    last Clock.monotonic returned now
      and (if old @gate.last_cut is some(cut) { now - cut >= @gate.settings.window() })
      and (now - old @gate.window_start >= @gate.settings.window()
        or old @gate.busy_spell is not none)
      and @gate.window_start == now
      and @gate.last_cut == now
  } else {
    @gate.last_cut == old @gate.last_cut
  }

  now = Clock.monotonic()
  if not @gate.can_settle(now) { return none }
  move = Move { depth_before: @gate.depth, tuned_before: @gate.tuned_depth, plan: try @gate.plan }
  wake(@gate.settle(now))
  settled.wake_all()
  if @gate.is_drained() { work_added.wake_all() }
  move
}

fn LiveTraffic.window_left(self, now: MonotonicTime) -> Duration? { @gate.window_left(now) }

// Whether `settle` would do something, or `configure` would with these settings.
fn LiveTraffic.has_work(self, saved: Settings) -> Bool {
  @gate.can_settle(Clock.monotonic()) or @gate.would_adopt(saved)
}

fn LiveTraffic.has_settled_on(self, saved: Settings) -> Bool {
  @gate.settings == saved and @gate.planned_settings() == saved
}

fn LiveTraffic.status(self, sweep: Int?) -> Status {
  claim result.busy_answers == @busy_answers

  Status {
    depth: @gate.depth,
    next_depth: if @gate.plan is some(plan) and plan.depth < @gate.depth {
      plan.depth
    } else {
      none
    },
    in_flight: @gate.in_flight.size,
    waiting: @gate.waiting.size,
    received: @last_ticket,
    busy_answers: @busy_answers,
    recent: @recent,
    settings: @gate.settings,
    sweep,
  }
}

fn LiveTraffic.show_recent(edit self, recent: Summary) { @recent = recent }

fn LiveTraffic.has_begun(self, id: Int) -> Bool { id <= @last_sweep }

// Returns false for a sweep that began before the server or its task was restarted.
fn LiveTraffic.begin_sweep(edit self, id: Int) -> Bool {
  if @has_begun(id) { return false }
  @last_sweep = id
  @gate.hold()
  work_added.wake_all()
  true
}

// A step waits for the saved settings, which may have been waiting when its sweep began.
fn LiveTraffic.can_start_step(self, depth: Depth, saved: Settings) -> Bool {
  @meter.tally is none and @gate.can_start_step(depth) and @gate.settings == saved
}

// Returns the depth that it moved from, or none if the step can't start.
fn LiveTraffic.start_step(edit self, depth: Depth, step_ms: StepMillis, saved: Settings) -> Depth? {
  claim if result is none {
    identical(self, old self)
  } else {
    old @meter.tally is none
      and old @gate.in_flight.size == 0
      and @meter.tally is some(tally)
      and tally.depth == depth
      and tally.sent == 0
      and tally.completed == 0
  }

  if not @can_start_step(depth, saved) { return none }
  depth_before = @gate.depth
  wake(@meter.start(edit @gate, depth, step_ms))
  depth_before
}

// Returns none unless a step is sending commands.
fn LiveTraffic.step_left(self) -> Duration? { @meter.time_left() }

fn LiveTraffic.can_finish_step(self) -> Bool {
  @meter.tally is not none and @step_left() is none and @gate.in_flight.is_empty()
}

// Returns none unless the step's time is up, and its commands have all ended.
fn LiveTraffic.finish_step(edit self) -> Tally? {
  claim if result is none {
    identical(self, old self)
  } else {
    identical(result, old @meter.tally) and @meter.tally is none and @gate.in_flight.size == 0
  }

  if not @can_finish_step() { return none }
  @gate.hold()
  @meter.finish()
}

// Drops any unfinished step. If new settings ended the sweep, no command goes under the old ones.
fn LiveTraffic.end_sweep(edit self, saved: Settings) {
  claim @meter.tally is none and @gate.mode == :tuning and @gate.plan is not none

  // With the claim on `record`, no window counts a command that a step sent.
  claim if old @meter.tally is not none {
    @meter.stragglers == old @gate.in_flight
  } else {
    @meter.stragglers == old @meter.stragglers
  }

  @meter.abandon(@gate.in_flight)
  @gate.hold()
  wake(@gate.configure(saved))
  wake(@gate.resume())
  work_added.wake_all()
  settled.wake_all()
}

fn LiveTraffic.is_paused_for(self, id: Int) -> Bool { @gate.mode != :tuning and @last_sweep == id }

// The tuner is woken only by a busy answer that moves the window's end, however many others come.
fn note_busy(edit gate: Gate, now: MonotonicTime) {
  left = gate.window_left(now)
  gate.note_busy(now)
  if gate.window_left(now) != left { work_added.wake_all() }
}

fn wake(tickets: [Ticket]) {
  for ticket in tickets { admitted.derive(ticket).wake_all() }
}

// How a command's wait in line ended. It may go to the device only after `go`.
pub type Turn = go | timed_out | closed | canceled

pub fn Place.wait_for_turn(self, timeout: Duration) -> Turn {
  claim if result == :go { Traffic.is_in_flight(@ticket) returned true }

  _ = admitted.derive(@ticket)
    .wait_until(timeout, () => Traffic.is_in_flight(@ticket) or Traffic.is_closed())

  // A command whose client has left isn't sent, even if its turn came at the same moment.
  if tasks.is_canceled() { return :canceled }
  if Traffic.is_in_flight(@ticket) { return :go }
  if Traffic.is_closed() { :closed } else { :timed_out }
}
