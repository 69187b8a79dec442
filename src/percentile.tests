fn one_to(n: Size) -> List<Int> { List.filled_by(n, i => n - i) }

expect p99([]) is none
expect p99([7]) == 7
expect p99(one_to(99)) == 99
expect p99(one_to(100)) == 99
expect p99(one_to(101)) == 100
expect p99(one_to(200)) == 198

test "one slow command in a hundred is ignored, and two aren't" {
  expect p99([900] + List.filled(99, 5)) == 5
  expect p99([900, 900] + List.filled(98, 5)) == 900
}

// Generated lists are short, so each value is repeated to reach the hundreds, with many ties.
test "it agrees with the definition" (runs: List<(u8, u8)>) {
  samples = runs.flat_map(((value, times)) => List.filled(Int(times), Int(value)))
  candidates = runs.map(((value, _)) => Int(value)).filter(value => {
    samples.has(value) and 100 * samples.count(sample => sample <= value) >= 99 * samples.size
  })

  expect p99(samples) == candidates.min()
}
