import ./fixtures { at }

fn three_samples() -> Latencies {
  var latencies = Latencies()
  latencies.add([
    Sample { finished: at(1s), latency_us: 900 },
    Sample { finished: at(2s), latency_us: 20 },
    Sample { finished: at(3s), latency_us: 30 },
  ])

  latencies
}

test "a sample on the line between two windows is in the later one" {
  expect three_samples().summary(at(1s), at(2s)) == Summary { samples: 1, p99_us: 900 }
  expect three_samples().summary(at(2s), at(4s)) == Summary { samples: 2, p99_us: 30 }
  expect three_samples().summary(at(4s), at(5s)) == Summary { samples: 0, p99_us: none }
}

test "only older samples are forgotten" {
  var latencies = three_samples()
  latencies.forget_before(at(2s))
  expect latencies.summary(at(0s), at(4s)) == Summary { samples: 2, p99_us: 30 }
}
