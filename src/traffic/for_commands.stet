// A command's way through the line, and the closing of the line at a shutdown.
part of traffic

// A command's place, in line or in flight. It's given up however its request ends.
pub unique type Place { pub readonly ticket: Ticket } cleanup Traffic.leave(ticket)

// How a command's wait in line ended. It may go to the device only after `go`.
pub type Turn = go | timed_out | closed | canceled

// How a command's call to the device ended. A busy answer is a failure too.
pub type Outcome = success | busy | other_failure

fn LiveTraffic.arrive(edit self) -> Place {
  claim result.ticket == @last_ticket and @last_ticket > old @last_ticket

  @last_ticket += 1
  @meter.watch(edit @gate, gate => gate.arrive(@last_ticket))
  Place { ticket: @last_ticket }
}

pub fn Place.wait_for_turn(self, timeout: Duration) -> Turn {
  claim if result == :go { Traffic.is_in_flight(@ticket) returned true }

  _ = admitted.derive(@ticket)
    .wait_until(timeout, () => Traffic.is_in_flight(@ticket) or Traffic.is_closed())

  // A command whose client has left isn't sent, even if its turn came at the same moment.
  if tasks.is_canceled() { return :canceled }
  if Traffic.is_in_flight(@ticket) { return :go }
  if Traffic.is_closed() { :closed } else { :timed_out }
}

fn LiveTraffic.is_in_flight(self, ticket: Ticket) -> Bool {
  claim result == @gate.in_flight.has(ticket)

  @gate.in_flight.has(ticket)
}

fn LiveTraffic.is_closed(self) -> Bool { @gate.is_closed }

fn LiveTraffic.count_sent(edit self) {
  claim if old @meter.tally is some(before) {
    @meter.tally is some(tally) and tally.sent == before.sent + 1
  }

  @meter.count_sent()
}

// The clock is read here, so the samples are in order.
fn LiveTraffic.record(edit self, ticket: Ticket, op: Op, latency_us: Int, outcome: Outcome) {
  claim if (outcome == :success or latency_us > @gate.settings.target_us)
      and @meter.tally is none
      and not @meter.stragglers.has(ticket) {
    any Clock.monotonic() returned finished {
      @uncollected == old @uncollected + [Sample { finished, latency_us }]
    }
  } else {
    @uncollected == old @uncollected
  }

  claim if old @meter.tally is some(before) {
    @meter.tally is some(tally)
      and tally.completed == before.completed + if outcome == :success { 1 } else { 0 }
  }

  claim @busy_answers == old @busy_answers + if outcome == :busy { 1 } else { 0 }

  // Tuning hears of each busy answer, unless it's a sweep's, or the depth is waiting to move for
  // settings or after a sweep. No other answer touches the gate.
  claim if outcome == :busy
      and @meter.tally is none
      and not @meter.stragglers.has(ticket)
      and not (old @gate).is_dropping_window() {
    any Clock.monotonic() returned finished {
      @gate.busy_spell is some(spell)
        and spell.first <= finished <= spell.last
        and if old @gate.plan is none and @gate.mode == :tuning and @gate.can_cut_at(finished) {
          @gate.plan?.reason == :unjudged_cut
        } else {
          @gate.plan == old @gate.plan
        }
    }
  } else {
    identical(@gate, old @gate)
  }

  finished = Clock.monotonic()
  succeeded = outcome == :success
  sample: Sample? = if @gate.settings.is_sample(latency_us, succeeded) {
    Sample { finished, latency_us }
  } else {
    none
  }

  if outcome == :busy { @busy_answers += 1 }

  // Tuning never hears of a sweep's commands.
  if @meter.is_swept(ticket) { return @meter.count_ended(op, succeeded, sample) }
  if outcome == :busy { note_busy(edit @gate, finished) }
  if sample is some(taken) { @uncollected.push(taken) }
}

// The tuner is woken only by a busy answer that moves the window's end, however many others come.
fn note_busy(edit gate: Gate, now: MonotonicTime) {
  left = gate.window_left(now)
  gate.note_busy(now)
  if gate.window_left(now) != left { work_added.wake_all() }
}

fn LiveTraffic.leave(edit self, ticket: Ticket) {
  claim every other in old @gate.in_flight { other == ticket or @gate.in_flight.has(other) }

  wake(@meter.watch(edit @gate, gate => gate.leave(ticket)))
  if @gate.is_drained() or (@gate.plan is not none and @gate.can_settle(Clock.monotonic())) {
    work_added.wake_all()
  }
}

// Wakes the commands in line, so that they can tell their clients.
fn LiveTraffic.close_line(edit self) {
  claim @gate.is_closed

  @gate.close()
  for ticket in @gate.waiting { wake([ticket]) }
}

fn LiveTraffic.is_idle(self) -> Bool { @gate.in_flight.is_empty() }
