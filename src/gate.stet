// Decides when each command may go to the device. It never waits, and is told the time.
must only panic explicitly

import ./tuning { Depth, Settings }

// Stands for one command, from when it arrives until it has been answered or given up.
pub type Ticket = Int

pub type Gate {
  pub readonly settings: Settings,
  pub readonly depth: Depth,
  pub readonly in_flight: Set<Ticket> = Set(),
  pub readonly waiting: Deque<Ticket> = Deque(),
}
  claim @in_flight.size <= @depth
  claim @settings.floor <= @depth <= @settings.ceiling
  // No command waits while there's room for it.
  claim @waiting.is_empty() or @in_flight.size >= @depth

// Starts as near to `depth` as the settings allow.
pub fn Gate.new(settings: Settings, depth: Depth) -> Gate {
  Gate { settings, depth: depth.clamp(settings.floor, settings.ceiling) }
}

// Puts a command in flight if there's room, and otherwise at the back of the line.
pub fn Gate.arrive(edit self, ticket: Ticket) {
  claim every other in old @in_flight { @in_flight.has(other) }

  if @in_flight.size < @depth { @in_flight.add(ticket) } else { @waiting.push_back(ticket) }
}

// Forgets a command, whether it's in flight or waiting. Returns those that go in its place.
pub fn Gate.leave(edit self, ticket: Ticket) -> List<Ticket> {
  claim every other in old @in_flight { other == ticket or @in_flight.has(other) }

  if not @in_flight.swap_remove(ticket) { @waiting.retain(other => other != ticket) }
  admit(edit @in_flight, edit @waiting, @depth)
}

// Moves commands from the front of the line until `limit` are in flight, and returns them.
fn admit(edit in_flight: Set<Ticket>, edit waiting: Deque<Ticket>, limit: Depth) -> List<Ticket> {
  claim in_flight.size <= max(old in_flight.size, limit)
  claim waiting.is_empty() or in_flight.size >= limit
  claim every ticket in old in_flight { in_flight.has(ticket) }

  var admitted = List<Ticket>()
  while in_flight.size < limit {
    ticket = waiting.pop_front() else break
    in_flight.add(ticket)
    admitted.push(ticket)
  }

  admitted
}
