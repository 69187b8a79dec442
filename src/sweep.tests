import ./fixtures { done_sweep, step, target_us }

fn close_race() -> Sweep { done_sweep([step(2, 949), step(4, 950), step(8, 1000)]) }

test "95 percent of the best throughput is enough, and less isn't" {
  expect close_race().recommended() == 4 and not close_race().needs_more_load()
}

test "a p99 on the target qualifies, and one that's over it doesn't" {
  var sweep = close_race()
  sweep.steps[1].p99_us = target_us
  expect sweep.recommended() == 4
  sweep.steps[1].p99_us = target_us + 1
  expect sweep.recommended() == 8
}

test "a step with a failure doesn't set the throughput to match" {
  var sweep = close_race()
  sweep.steps[2].failed = 1
  expect sweep.recommended() == 2
}

test "a depth that wasn't reached isn't recommended, and calls for more load" {
  var sweep = close_race()
  sweep.steps[1].most_in_flight = 3
  expect sweep.recommended() == 8 and sweep.needs_more_load()
}

test "averaging under half of a depth calls for more load, and the step still qualifies" {
  var sweep = close_race()
  sweep.steps[1].in_flight_us = 4_000_000
  expect not sweep.needs_more_load()
  sweep.steps[1].in_flight_us = 3_999_999
  expect sweep.needs_more_load() and sweep.recommended() == 4
}

test "only a sweep that's done has a recommendation" {
  state = each(Progress.running, :canceled, :interrupted)
  expect Sweep { ..close_race(), state }.recommended() is none
}

expect done_sweep([step(1, 0)]).recommended() is none
expect done_sweep([step(1, 7), step(2, 7), step(4, 3)]).recommended() == 1

// A device that takes over a second for each command still qualifies.
expect done_sweep([Step { ..step(1, 0), completed: 1 }]).recommended() == 1

expect default_depths(Settings {}) == [1, 2, 4, 8, 16, 32, 64]
expect default_depths(Settings { floor: 3, ceiling: 20 }) == [3, 6, 12, 20]
expect default_depths(Settings { floor: 8, ceiling: 8 }) == [8]
expect default_depths(Settings { ceiling: 65_536 }).size == 17

test "the default depths run from the floor to the ceiling" (settings: Settings) {
  depths = default_depths(settings)
  expect depths.first() == settings.floor and depths.last() == settings.ceiling
}
