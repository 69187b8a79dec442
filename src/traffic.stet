// The gate as every core shares it. A panic in one of these methods would end the process, so they
// do little more than call the gate and wake the tasks that it affects.
must only panic explicitly

import tasks
import ./gate { Gate, Ticket }

pub locked port Traffic = LiveTraffic { arrive, is_in_flight, leave }

pub type LiveTraffic { gate: Gate, last_ticket: Ticket = 0 }

// A command's place, in line or in flight. It's given up however its request ends.
pub unique type Place { ticket: Ticket } cleanup Traffic.leave(ticket)

const admitted = tasks.Notify.new()

pub fn LiveTraffic.new(take gate: Gate) -> LiveTraffic { LiveTraffic { gate } }

fn LiveTraffic.arrive(edit self) -> Place {
  @last_ticket += 1
  @gate.arrive(@last_ticket)
  Place { ticket: @last_ticket }
}

fn LiveTraffic.is_in_flight(self, ticket: Ticket) -> Bool { @gate.in_flight.has(ticket) }

fn LiveTraffic.leave(edit self, ticket: Ticket) { wake(@gate.leave(ticket)) }

fn wake(tickets: [Ticket]) {
  for ticket in tickets { admitted.derive(ticket).wake_all() }
}

// Returns true once the command may go to the device, or false if it has to give up.
pub fn Place.wait_for_turn(self, timeout: Duration) -> Bool {
  admitted.derive(@ticket).wait_until(timeout, () => Traffic.is_in_flight(@ticket))
    and not tasks.is_canceled()
}
