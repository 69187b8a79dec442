// What an engineer can set.
import json { Json }

// No NVMe queue is deeper than this.
pub const max_depth = 65_536

pub type Depth = Int where 1 <= it <= max_depth

pub type Thousandths = Decimal(3)
pub type CutFactor = Thousandths where 0 < it < 1
pub type TargetMicros = Int where 1 <= it <= 10_000_000
pub type WindowMillis = Int where 10 <= it <= 60_000

pub data Settings {
  target_us: TargetMicros = 10_000,
  floor: Depth = 1,
  ceiling: Depth = 64,
  cut_factor: CutFactor = 0.5,  // A cut multiplies the depth by this.
  window_ms: WindowMillis = 1000,
} where floor <= ceiling, "the floor can't be above the ceiling"

pub Settings is Json
