// The 99th percentile of some latencies.

// Whether at least 99 percent of the samples don't exceed `bound`.
pub spec fn covers(samples: [Int], bound: Int) -> Bool {
  100 * samples.count(sample => sample <= bound) >= 99 * samples.size
}

// Whether `answer` is the smallest sample that at least 99 percent of the samples don't exceed, or
// is none because there are no samples.
pub spec fn is_p99(answer: Int?, samples: [Int]) -> Bool {
  found = answer else return samples.is_empty()
  samples.has(found) and covers(samples, found) and every sample in samples {
    if covers(samples, sample) { found <= sample }
  }
}

pub fn p99(samples: [Int]) -> Int? {
  claim is_p99(result, samples)

  // It's over a target exactly when more than one sample in a hundred is.
  claim every target: Int {
    (result is some(found) and found > target) == not covers(samples, target)
  }

  if samples.is_empty() { return none }
  sorted = samples.sorted()
  at = sorted.size - sorted.size / 100 - 1

  // Only the samples before `at` can be under the answer.
  prove every target: Int {
    if target < sorted[at] { sorted.count(sample => sample <= target) <= at }
  } by {
    count_join(sorted[..at], sorted[at..], sample => sample <= target)
  }

  sorted[at]
}
