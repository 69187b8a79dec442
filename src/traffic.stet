// The state that every task shares: the gate, which decides when commands go, the meter for a
// sweep's steps, and the samples that wait for the tuner. They're one value so that an operation
// changes them together, and wakes the tasks that it affects. A panic in one would end the process.
//
// This file has the state and its rules. The operations are in the parts, by who calls them.
must only panic explicitly

part traffic/for_commands, traffic/for_tuner, traffic/for_sweeper, traffic/for_routes

import json { Json }
import tasks
import ./gate { Gate, Plan, Ticket }
import ./latencies { Sample, Summary }
import ./step_meter { StepMeter }
import ./sweep { StepMillis }
import ./tally { Op, Tally }
import ./tuning { Depth, Settings }

pub shared port Traffic = LiveTraffic {
  // For a command, and for a shutdown.
  arrive,
  is_in_flight,
  is_closed,
  count_sent,
  record,
  leave,
  close_line,
  is_idle,
  // For the tuner.
  configure,
  collect,
  window_left,
  end_window,
  settle,
  has_work,
  show_recent,
  // For the sweeper.
  begin_sweep,
  can_start_step,
  start_step,
  step_left,
  can_finish_step,
  finish_step,
  end_sweep,
  // For the routes.
  status,
  has_settled_on,
  has_begun,
  is_paused_for,
}

pub type LiveTraffic {
  gate: Gate,
  last_ticket: Ticket = 0,
  busy_answers: Int = 0,
  uncollected: List<Sample> = [],
  recent: Summary = Summary {},
  last_sweep: Int,  // The id of the newest one that has begun.
  meter: StepMeter = StepMeter(),
}
  // With the claim on `arrive`, no two commands share a ticket.
  claim every method except [arrive] { @last_ticket == old @last_ticket }
  claim every method except [leave] {
    every ticket in old @gate.in_flight { @gate.in_flight.has(ticket) }
  }
  // No method can get around the gate's own claims by replacing it.
  claim every method except [settle] {
    @gate.tuned_depth == old @gate.tuned_depth
      and @gate.settings == old @gate.settings
      and @gate.window_start == old @gate.window_start
      and @gate.last_cut == old @gate.last_cut
  }
  claim every method except [settle, start_step] { @gate.depth == old @gate.depth }
  claim every method except [close_line] { @gate.is_closed == old @gate.is_closed }
  claim every method {
    if @gate.is_closed {
      every ticket in @gate.in_flight { (old @gate.in_flight).has(ticket) }
    }
  }
  claim every method except [record, end_window, configure, settle, end_sweep] {
    @gate.plan == old @gate.plan
  }
  claim every method except [record, settle, end_sweep] { @gate.busy_spell == old @gate.busy_spell }
  claim every method except [record] { @busy_answers == old @busy_answers }
  // Each command that's let in from the line is passed to `wake`.
  claim every method except [arrive] {
    every ticket in @gate.in_flight {
      (old @gate.in_flight).has(ticket) or any wake(tickets) returned _ { tickets.has(ticket) }
    }
  }
  claim every method except [record, collect] { @uncollected == old @uncollected }
  // A sweep sends only during a step, at that step's depth.
  claim if @gate.mode == :stepping { @meter.tally is some(tally) and tally.depth == @gate.depth }
  claim if @meter.tally is some(tally) {
    @gate.mode != :tuning and @gate.in_flight.size <= tally.most_in_flight <= tally.depth
  }
  // A step hears of every change in the number in flight.
  claim if @meter.tally is some(tally) { tally.in_flight == @gate.in_flight.size }
  // With the claims on `start_step` and `finish_step`, a command's whole flight is inside one step
  // or outside them all, unless its step is dropped.
  claim every method except [start_step, finish_step, end_sweep] {
    (@meter.tally is none) == (old @meter.tally is none)
  }
  // Nothing else adds to a step's counts, or takes from them.
  claim every method except [start_step, finish_step, end_sweep, count_sent] {
    @meter.tally?.sent == (old @meter.tally)?.sent
  }
  claim every method except [start_step, finish_step, end_sweep, record] {
    @meter.tally?.completed == (old @meter.tally)?.completed
  }
  claim every method except [end_sweep] { @meter.stragglers == old @meter.stragglers }

const admitted = tasks.Notify.new()

// It's woken each time that a plan is carried out, or a sweep ends.
pub const settled = tasks.Notify.new()

// Wake this when `has_work` may have become true, a window has been shortened, or a sweep has
// begun, ended or can go on.
pub const work_added = tasks.Notify.new()

pub fn LiveTraffic.new(take gate: Gate, last_sweep: Int) -> LiveTraffic {
  require gate.mode == :tuning
  claim result.busy_answers == 0

  LiveTraffic { gate, last_sweep }
}

fn wake(tickets: [Ticket]) {
  for ticket in tickets { admitted.derive(ticket).wake_all() }
}
