import ./fixtures { at }

fn Tally.complete(edit self, op: Op, latency_us: Int, ended: Duration) {
  @note_in_flight(1, @last_ended)
  @count_sent()
  @count_completed()
  @add_sample(op, latency_us)
  @note_in_flight(0, at(ended))
}

test "a step sends until its time is up" {
  tally = Tally(4, 200, at(1s))
  expect tally.time_left(at(1199ms)) == 1ms and tally.time_left(at(1200ms)) is none
}

test "a step with no commands lasts its whole time, and has no p99" {
  step = Tally(4, 200, at(1s)).to_step()
  expect step.elapsed_us == 200_000 and step.per_second == 0 and step.p99_us is none
}

test "a step lasts until its last command ends, if that's later, and its rate is rounded down" {
  var tally = Tally(1, 200, at(1s))
  tally.complete(:read, 5000, ended: 1100ms)
  expect tally.to_step().elapsed_us == 200_000 and tally.to_step().per_second == 5
  tally.complete(:read, 5000, ended: 1700ms)
  expect tally.to_step().elapsed_us == 700_000 and tally.to_step().per_second == 2
}

test "a step lasts until the last of several commands ends, even one that took another's place" {
  var tally = Tally(2, 200, at(1s))
  for (commands, time) in [(2, 1s), (2, 1100ms), (1, 1300ms), (0, 1400ms), (0, 2s)] {
    tally.note_in_flight(commands, at(time))
  }

  expect tally.to_step().elapsed_us == 400_000
}

test "a command that never reports back has failed" {
  var tally = Tally(2, 200, at(0s))
  tally.count_sent()
  tally.complete(:read, 5000, ended: 5ms)
  expect tally.to_step().completed == 1 and tally.to_step().failed == 1
}

test "reads and writes each have a p99, and share another" {
  var tally = Tally(1, 200, at(0s))
  for latency_us in 1..=199 { tally.complete(:read, latency_us, ended: 1ms) }
  tally.complete(:write, 9000, ended: 10ms)
  tally.complete(:write, 1, ended: 10ms)
  tally.complete(:write, 500, ended: 10ms)
  step = tally.to_step()
  expect step.read_p99_us == 198 and step.write_p99_us == 9000 and step.p99_us == 199
}

test "time in flight is added up until the step's time is up" {
  var tally = Tally(4, 200, at(1s))
  for (commands, time) in [(1, 1s), (4, 1050ms), (0, 1060ms), (2, 1190ms), (1, 1300ms), (0, 9s)] {
    tally.note_in_flight(commands, at(time))
  }

  expect tally.to_step().in_flight_us == 50_000 + 4 * 10_000 + 2 * 10_000
}
