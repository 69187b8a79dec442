// The sliding window of recent latencies.
import json { Json }
import ./percentile

pub data Sample { finished: MonotonicTime, latency_us: Int }

// The p99 is none if there were no samples.
pub data Summary { samples: Size = 0, p99_us: Int? = none }
pub Summary is Json { writes_null = true }

// The latencies of the samples that finished in a window. It leaves out `end` itself, so that no
// sample is in two windows that meet.
pub spec fn in_window(samples: [Sample], start: MonotonicTime, end: MonotonicTime) -> [Int] {
  samples.filter_map(sample => if start <= sample.finished < end {
    sample.latency_us
  } else {
    none
  })
}

pub spec fn Summary.describes(self, latencies: [Int]) -> Bool {
  @samples == latencies.size and percentile.is_p99(@p99_us, latencies)
}

pub type Latencies { pub readonly samples: Deque<Sample> = Deque() }

pub fn Latencies.new() -> Latencies { Latencies {} }

// Samples have to be added in the order that they finished.
pub fn Latencies.add(edit self, samples: [Sample]) {
  claim @samples.items() == old @samples.items() + samples

  for sample in samples { @samples.push_back(sample) }
}

pub spec fn Latencies.starts_from(self, time: MonotonicTime) -> Bool {
  if @samples.first() is some(oldest) { oldest.finished >= time } else { true }
}

pub fn Latencies.forget_before(edit self, time: MonotonicTime) {
  claim @starts_from(time)

  // No window that starts at `time` or later loses a sample.
  claim every start: MonotonicTime {
    every end: MonotonicTime {
      if start >= time {
        in_window(@samples.items(), start, end) == in_window(old @samples.items(), start, end)
      }
    }
  }

  while @samples.first() is some(oldest) and oldest.finished < time { @samples.pop_front() }
}

pub fn Latencies.summary(self, start: MonotonicTime, end: MonotonicTime) -> Summary {
  spec window = in_window(@samples.items(), start, end)
  claim result.describes(window)

  // A window looks slow exactly when over one command in a hundred was, whatever the target is.
  claim every target: Int {
    (result.p99_us is some(p99) and p99 > target) == not percentile.covers(window, target)
  }

  summary_of(@between(start, end))
}

// The same, with another's samples counted too.
pub fn Latencies.summary_with(
  self,
  other: Latencies,
  start: MonotonicTime,
  end: MonotonicTime,
) -> Summary {
  var inside = @between(start, end)
  inside.append(other.between(start, end))
  summary_of(inside)
}

fn Latencies.between(self, start: MonotonicTime, end: MonotonicTime) -> List<Int> {
  @samples.filter_map(sample => {
    if start <= sample.finished < end { sample.latency_us } else { none }
  })
}

fn summary_of(latencies: [Int]) -> Summary {
  Summary { samples: latencies.size, p99_us: percentile.p99(latencies) }
}
