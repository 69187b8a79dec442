import ./fixtures { at }

const usual = Settings { target_us: 1000, window_ms: 1000 }
const fast = Summary { samples: 1, p99_us: 999 }
const slow = Summary { samples: 1, p99_us: 1001 }

// A gate that commands 1 to `commands` have arrived at.
fn gate_with(depth: Depth, commands: Int) -> Gate {
  var gate = Gate(usual, depth, at(0s))
  for ticket in 1..=commands { gate.arrive(ticket) }
  gate
}

test "commands beyond the depth wait, and go in the order that they came" {
  var gate = gate_with(depth: 2, commands: 4)
  expect gate.in_flight == Set.of([1, 2])
  expect gate.leave(2) == [3]
  expect gate.leave(1) == [4]
  expect gate.leave(3) == []
}

test "a command that gives up waiting is never admitted" {
  var gate = gate_with(depth: 1, commands: 3)
  expect gate.leave(2) == []
  expect gate.leave(1) == [3]
}

test "leaving twice frees one place" {
  var gate = gate_with(depth: 1, commands: 3)
  expect gate.leave(1) == [2]
  expect gate.leave(1) == []
  expect gate.in_flight == Set.of([2])
}

test "a closed gate lets no command go, however much room is made" {
  var gate = gate_with(depth: 1, commands: 2)
  gate.close()
  expect gate.in_flight == Set.of([1]) and gate.leave(1) == []
  gate.arrive(3)
  gate.end_window(at(1s), fast)
  expect gate.settle(at(1s)) == []
  gate.hold()
  expect gate.start_step(4) == [] and gate.resume() == []
  expect gate.in_flight.is_empty() and gate.waiting.size == 2
}

expect Gate(Settings { floor: 4, ceiling: 8 }, 1, at(0s)).depth == 4
expect Gate(Settings { floor: 4, ceiling: 8 }, 20, at(0s)).depth == 8

test "a raise lets one more command go, and the next window meets the last" {
  var gate = gate_with(depth: 2, commands: 4)
  gate.end_window(at(1s), fast)
  expect gate.settle(at(1.1s)) == [3]
  expect gate.depth == 3 and gate.window_start == at(1s)
}

test "a cut holds commands back at once, and lands in one step when the rest fit" {
  var gate = gate_with(depth: 4, commands: 6)
  gate.end_window(at(1s), slow)
  expect gate.leave(1) == [] and gate.settle(at(2s)) == [] and gate.depth == 4

  gate.end_window(at(3s), slow)  // No window runs while a cut waits.
  expect gate.leave(2) == [] and gate.settle(at(3s)) == [] and gate.depth == 2
  expect gate.leave(3) == [5]
}

test "a second cut waits for a whole window after the first has landed" {
  var gate = gate_with(depth: 16, commands: 0)
  gate.end_window(at(1s), slow)
  _ = gate.settle(at(1.5s))

  gate.end_window(at(2.499s), slow)
  _ = gate.settle(at(2.499s))
  expect gate.depth == 8

  gate.end_window(at(2.5s), slow)
  _ = gate.settle(at(2.5s))
  expect gate.depth == 4
}

test "a lower ceiling comes into force with its depth, once the commands in flight fit" {
  var gate = gate_with(depth: 3, commands: 4)
  expect gate.configure(Settings { ..usual, ceiling: 2 }) == []
  expect gate.settle(at(1ms)) == [] and gate.depth == 3 and gate.settings == usual
  expect gate.leave(1) == [] and gate.settle(at(2ms)) == []
  expect gate.depth == 2 and gate.settings.ceiling == 2 and gate.window_start == at(2ms)
}

test "new settings leave a depth that's within their bounds alone" {
  var gate = gate_with(depth: 8, commands: 0)
  changed = each(
    Settings { ..usual, cut_factor: 0.25 },
    Settings { ..usual, target_us: 1 },
    Settings { ..usual, window_ms: 10 },
    Settings { ..usual, floor: 2, ceiling: 9 },
  )

  _ = gate.configure(changed)
  _ = gate.settle(at(1ms))
  expect gate.depth == 8 and gate.settings == changed
}

test "a higher floor lets commands go" {
  var gate = gate_with(depth: 1, commands: 4)
  expect gate.configure(Settings { ..usual, floor: 3 }) == []
  expect gate.settle(at(1ms)) == [2, 3]
}

test "newer settings replace those that are waiting, but not a cut" {
  var gate = gate_with(depth: 3, commands: 4)
  _ = gate.configure(Settings { ..usual, ceiling: 1 })
  expect gate.leave(1) == []
  expect gate.configure(usual) == [4]
  expect gate.settle(at(0s)) == [] and gate.depth == 3 and gate.plan is none

  gate.end_window(at(1s), slow)
  expect gate.configure(Settings { ..usual, ceiling: 9 }) == [] and gate.plan?.depth == 1
}

test "a window with a busy answer ends in a cut, whatever its p99" {
  var gate = gate_with(depth: 7, commands: 0)
  gate.note_busy(at(500ms))
  window = each(fast, slow, Summary { samples: 1, p99_us: 1000 }, Summary {})
  gate.end_window(at(1s), window)
  expect gate.plan?.depth == 3 and gate.plan?.reason == :busy_answer(window)
}

test "at the floor, a busy answer is only blamed for a rise that it prevented" {
  (window, ceiling, is_blamed) =
    each((fast, 2, true), (fast, 1, false), (slow, 2, false), (Summary {}, 2, false))
  var gate = Gate(Settings { ..usual, ceiling }, 1, at(0s))
  gate.note_busy(at(500ms))
  expect gate.window_left(at(500ms)) == 500ms
  gate.end_window(at(1s), window)
  reason: Reason = if is_blamed { :busy_answer(window) } else { :p99(window) }
  expect gate.plan?.depth == 1 and gate.plan?.reason == reason
}

test "a busy answer that comes while a window is being judged belongs to the next" {
  was_busy_before = each(false, true)
  is_planned_first = each(false, true)
  var gate = gate_with(depth: 1, commands: 0)
  if was_busy_before { gate.note_busy(at(500ms)) }
  if is_planned_first { gate.end_window(at(1s), fast) }
  gate.note_busy(at(1.1s))
  gate.end_window(at(1s), fast)
  _ = gate.settle(at(1.2s))
  expect gate.depth == if was_busy_before { 1 } else { 2 }

  gate.end_window(at(2s), fast)
  expect gate.plan?.depth == 1 and gate.plan?.reason == :busy_answer(fast)
}

test "a busy answer that comes while a cut waits doesn't call for another" {
  var gate = gate_with(depth: 4, commands: 3)
  gate.end_window(at(1s), slow)
  gate.note_busy(at(1.5s))
  _ = gate.leave(1)
  _ = gate.settle(at(1.5s))
  gate.end_window(at(2.5s), fast)
  expect gate.depth == 2 and gate.plan?.depth == 3
}

test "a busy answer holds commands back at once, and its cut lands once its window is judged" {
  var gate = gate_with(depth: 4, commands: 6)
  gate.note_busy(at(1ms))
  expect gate.leave(1) == [] and gate.leave(2) == [] and gate.leave(3) == [5]
  expect gate.settle(at(2ms)) == [] and gate.depth == 4

  gate.end_window(at(1ms), fast)  // That summary is too early to have all of the window's samples.
  expect gate.plan?.reason == :unjudged_cut
  gate.end_window(at(2ms), fast)
  expect gate.plan?.window() == fast and gate.plan?.reason == :busy_answer(fast)
  _ = gate.settle(at(3ms))
  expect gate.depth == 2 and gate.window_start == at(3ms) and gate.busy_spell is none
}

test "neither new settings nor a sweep displace a busy answer's cut" {
  var gate = gate_with(depth: 8, commands: 0)
  gate.note_busy(at(1ms))
  if each(false, true) { gate.hold() }
  _ = gate.configure(Settings { ..usual, ceiling: 9 })
  expect not gate.can_start_step(1)
  gate.end_window(at(2ms), fast)
  _ = gate.settle(at(2ms))
  expect gate.depth == 4 and gate.settings == usual
}

test "a busy answer waits until the last cut is a window old, whatever comes between" {
  var gate = gate_with(depth: 16, commands: 0)
  if each(false, true) { gate.note_busy(at(900ms)) }
  gate.end_window(at(1s), slow)
  _ = gate.settle(at(1.5s))

  if each(false, true) { _ = gate.configure(Settings { ..usual, ceiling: 63 }) }
  if each(false, true) { gate.hold() }
  _ = gate.resume()
  _ = gate.settle(at(1.7s))

  gate.note_busy(at(2s))
  gate.end_window(at(2.499s), fast)
  expect gate.plan is none and gate.window_left(at(2s)) == 500ms
  gate.end_window(at(2.5s), fast)
  _ = gate.settle(at(2.5s))
  expect gate.depth == 4
}

// A gate that tuning left at a depth of 3, in a step that commands 1 to 9 have arrived at.
fn stepping_gate(depth: Depth) -> Gate {
  var gate = gate_with(depth: 3, commands: 0)
  gate.hold()
  for ticket in 1..=9 { gate.arrive(ticket) }
  expect gate.start_step(depth).size == depth
  gate
}

test "a step begins with nothing in flight, and the line keeps its order" {
  var gate = gate_with(depth: 1, commands: 4)
  gate.hold()
  expect gate.start_step(2) == [] and gate.leave(1) == []
  expect gate.start_step(65) == [] and gate.start_step(2) == [2, 3]
  expect gate.leave(3) == [4] and gate.depth == 2 and gate.tuned_depth == 1
}

test "no window ends during a sweep, and a new one begins after it" {
  var gate = stepping_gate(depth: 1)
  gate.end_window(at(5s), slow)
  expect gate.plan is none and gate.resume() == []
  expect gate.settle(at(6s)) == [2, 3] and gate.depth == 3 and gate.window_start == at(6s)
}

test "a cut that's waiting lands before a sweep's first step, and the sweep returns to it" {
  var gate = gate_with(depth: 4, commands: 0)
  gate.end_window(at(1s), slow)
  gate.hold()
  gate.arrive(1)
  expect gate.start_step(8) == [] and gate.settle(at(1s)) == [] and gate.start_step(8) == [1]
  _ = gate.resume()
  _ = gate.settle(at(2s))
  expect gate.depth == 2
}

test "the depth returns from a deeper step once the commands in flight fit" {
  var gate = stepping_gate(depth: 4)
  expect gate.resume() == [] and gate.settle(at(1s)) == [] and gate.depth == 4
  expect gate.leave(1) == [] and gate.settle(at(1s)) == [] and gate.depth == 3
  expect gate.leave(2) == [5]
}

test "settings that come as a sweep ends start from the tuned depth, and not the step's" {
  (settings, expected) = each((Settings { ceiling: 2 }, 2), (Settings { ceiling: 9 }, 3))
  var gate = stepping_gate(depth: each(1, 8))
  _ = gate.resume()
  _ = gate.configure(settings)
  expect gate.plan?.depth == expected
}

// A gate that was cut to a depth of 8 at 1 s, and has 8 commands in flight.
fn just_cut_gate() -> Gate {
  var gate = gate_with(depth: 16, commands: 8)
  gate.end_window(at(1s), slow)
  _ = gate.settle(at(1s))
  gate
}

test "a busy answer outlasts any number of changes, and its cut keeps to the newest window" {
  (window_ms, due) = each((10, 1.3s), (1000, 2s), (5000, 6s))
  var gate = just_cut_gate()
  gate.note_busy(at(1.1s))
  _ = gate.configure(Settings { ..usual, target_us: 2000 })
  _ = gate.settle(at(1.2s))
  _ = gate.configure(Settings { ..usual, ceiling: 2 })  // It has to wait, and is replaced.
  _ = gate.configure(Settings { ..usual, window_ms })
  _ = gate.settle(at(1.3s))
  expect gate.window_left(at(1.3s)) == due - 1.3s
  gate.end_window(at(due), fast)
  expect gate.plan?.depth == 4 and gate.plan?.reason == :busy_answer(fast)
}

test "a busy answer that comes while settings wait is in no window" {
  var gate = just_cut_gate()
  _ = gate.configure(Settings { ..usual, ceiling: 7 })
  gate.note_busy(at(1.1s))
  _ = gate.leave(1)
  _ = gate.settle(at(1.2s))
  gate.end_window(at(2.2s), fast)
  expect gate.depth == 7 and gate.plan?.depth == 7
}

test "a sweep drops a busy answer, even if new settings come before it, end it or follow it" {
  changed = Settings { ..usual, ceiling: 63 }
  moment = each(0..4)
  var gate = just_cut_gate()
  gate.note_busy(at(1.1s))
  if moment == 0 { _ = gate.configure(changed) }
  gate.hold()
  if moment == 1 { _ = gate.configure(changed) }
  if each(false, true) { _ = gate.settle(at(1.2s)) }
  _ = gate.resume()
  if each(false, true) { gate.note_busy(at(1.3s)) }
  if moment == 2 { _ = gate.configure(changed) }
  _ = gate.settle(at(1.4s))
  gate.end_window(at(2.4s), fast)
  expect gate.plan?.depth == 9
}
