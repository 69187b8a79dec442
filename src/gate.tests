// A gate that commands 1 to `commands` have arrived at.
fn busy_gate(depth: Depth, commands: Int) -> Gate {
  var gate = Gate(Settings { target_us: 1000 }, depth)
  for ticket in 1..=commands { gate.arrive(ticket) }
  gate
}

test "commands beyond the depth wait, and go in the order that they came" {
  var gate = busy_gate(depth: 2, commands: 4)
  expect gate.in_flight == Set.of([1, 2])
  expect gate.leave(2) == [3]
  expect gate.leave(1) == [4]
  expect gate.leave(3) == []
}

test "a command that gives up waiting is never admitted" {
  var gate = busy_gate(depth: 1, commands: 3)
  expect gate.leave(2) == []
  expect gate.leave(1) == [3]
}

test "leaving twice frees one place" {
  var gate = busy_gate(depth: 1, commands: 3)
  expect gate.leave(1) == [2]
  expect gate.leave(1) == []
  expect gate.in_flight == Set.of([2])
}

expect Gate(Settings { floor: 4, ceiling: 8 }, 1).depth == 4
expect Gate(Settings { floor: 4, ceiling: 8 }, 20).depth == 8
