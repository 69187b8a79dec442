// The 99th percentile of some latencies.

// Whether at least 99 percent of the samples don't exceed `bound`.
pub spec fn covers(samples: [Int], bound: Int) -> Bool {
  100 * samples.count(sample => sample <= bound) >= 99 * samples.size
}

// Returns the smallest sample that at least 99 percent of the samples don't exceed.
pub fn p99(samples: [Int]) -> Int? {
  claim (result is none) == samples.is_empty()
  claim if result is some(found) { samples.has(found) and covers(samples, found) }
  claim if result is some(found) {
    every sample in samples {
      if covers(samples, sample) { found <= sample }
    }
  }

  if samples.is_empty() { return none }
  sorted = samples.sorted()
  sorted[sorted.size - sorted.size / 100 - 1]
}
