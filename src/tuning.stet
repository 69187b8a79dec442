// What an engineer can set, and the rule that moves the depth.
must only panic explicitly

import json { Json }

// No NVMe queue is deeper than this.
pub const max_depth = 65_536

pub type Depth = Int where 1 <= it <= max_depth

pub type Thousandths = Decimal(3)
pub type CutFactor = Thousandths where 0 < it < 1
pub type TargetMicros = Int where 1 <= it <= 10_000_000
pub type WindowMillis = Int where 10 <= it <= 60_000

pub data Settings {
  target_us: TargetMicros = 10_000,
  floor: Depth = 1,
  ceiling: Depth = 64,
  cut_factor: CutFactor = 0.5,  // A cut multiplies the depth by this.
  window_ms: WindowMillis = 1000,
} where floor <= ceiling, "the floor can't be above the ceiling"

pub Settings is Json

pub fn Settings.allows(self, depth: Int) -> Bool { @floor <= depth <= @ceiling }

pub fn Settings.nearest_depth(self, depth: Depth) -> Depth { depth.clamp(@floor, @ceiling) }

pub fn Settings.window(self) -> Duration {
  claim result.micros() == @window_ms * 1000

  Duration.from_ms(@window_ms)
}

// Returns the depth that follows a window with this p99, which is none if it had no samples.
pub fn Settings.next_depth(self, depth: Depth, p99_us: Int?) -> Depth {
  require @allows(depth)

  claim result == match p99_us {
    some(p99) if p99 < @target_us => min(depth + 1, @ceiling)
    some(p99) if p99 > @target_us => max(depth * @cut_factor.units / 1000, @floor)
    else => depth
  }

  // The device is never shut out, or given more than the engineer allowed.
  claim result >= 1 and @floor <= result <= @ceiling

  // Rounding never leaves a slow device at the same depth, whatever the factor.
  claim if p99_us is some(p99) and p99 > @target_us and depth > @floor { result < depth }

  p99 = p99_us else return depth
  if p99 < @target_us { return min(depth + 1, @ceiling) }
  if p99 == @target_us { return depth }
  @cut(depth)
}

pub fn Settings.cut(self, depth: Depth) -> Depth {
  claim result == max(depth * @cut_factor.units / 1000, @floor)
  claim if depth > @floor { result < depth } else { result == @floor }

  max((@cut_factor * depth).to_int(:down), @floor)
}

// Whether a command's latency belongs in the window. Quick refusals would otherwise make a device
// look fast, so a failure only counts if it was slow too.
pub fn Settings.is_sample(self, latency_us: Int, succeeded: Bool) -> Bool {
  succeeded or latency_us > @target_us
}
