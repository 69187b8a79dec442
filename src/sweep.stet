// A sweep's measurements at each of several depths, and the depth that they recommend.
import json { Json }
import server/store
import ./tuning { Depth, Settings }

pub type Depths = List<Depth>
  where 1 <= it.size <= 32 and is_rising(it), "must be 1 to 32 depths, each higher than the last"

pub type StepMillis = Int where 100 <= it <= 60_000
pub type Label = Text where it.char_count() <= 100, "must be at most 100 characters"

pub const default_step_ms = 2000

pub type Progress = running | done | canceled | interrupted

// What was measured at one depth. A p99 is none if it had no samples.
pub data Step {
  depth: Depth,
  most_in_flight: Size,
  completed: Size,
  failed: Size,
  elapsed_us: Int,
  per_second: Size,
  p99_us: Int?,
  read_p99_us: Int?,
  write_p99_us: Int?,
  // Its commands' total time in flight within `step_ms`. Steps that older builds saved have none.
  in_flight_us: Int? = none,
}

pub Step is Json {
  writes_null = true
  skip in_flight_us
}

pub Step is store.Row

pub data Sweep {
  label: Label?,
  started_at: Moment,
  target_us: Int,
  depths: Depths,
  step_ms: StepMillis,
  state: Progress = :running,
  steps: List<Step> = [],  // Those that have finished.
}

// Why a step doesn't qualify.
pub type Flaw = not_reached | had_failures | nothing_completed | over_target

fn is_rising(depths: [Depth]) -> Bool { depths.is_sorted() and Set.of(depths).size == depths.size }

// The floor, each doubling of it below the ceiling, and the ceiling.
pub fn default_depths(settings: Settings) -> Depths {
  var depths = List<Depth>(), next = Int(settings.floor)
  while next < settings.ceiling {
    depths.push(next)
    next *= 2
  }

  depths.push(settings.ceiling)
  depths
}

fn Step.reached_depth(self) -> Bool { @most_in_flight >= @depth }

fn Step.was_under_half_full(self, step_ms: StepMillis) -> Bool {
  @in_flight_us is some(total) and total < @depth * step_ms * 1000 / 2
}

spec fn Step.qualifies(self, target_us: Int) -> Bool {
  @most_in_flight >= @depth
    and @completed > 0
    and @failed == 0
    and @p99_us is some(p99_us)
    and p99_us <= target_us
}

// Whether a step qualifies, and is within 5 percent of every other that does.
spec fn Sweep.is_near_best(self, step: Step) -> Bool {
  step.qualifies(@target_us) and every other in @steps {
    if other.qualifies(@target_us) {
      20 * (other.per_second - step.per_second) <= other.per_second
    }
  }
}

// Returns none if the step qualifies.
pub fn Step.flaw(self, target_us: Int) -> Flaw? {
  claim (result is none) == @qualifies(target_us)

  if not @reached_depth() { return :not_reached }
  if @failed > 0 { return :had_failures }
  if @completed == 0 { return :nothing_completed }
  if @p99_us is some(p99_us) and p99_us <= target_us { none } else { :over_target }
}

// The smallest qualifying depth with at least 95 percent of the best qualifying throughput.
pub fn Sweep.recommended(self) -> Depth? {
  claim (result is not none)
    == (@state == :done and any step in @steps { step.qualifies(@target_us) })
  claim if result is some(depth) {
    any step in @steps { step.depth == depth and @is_near_best(step) }
  }

  claim if result is some(depth) {
    every step in @steps {
      if @is_near_best(step) { depth <= step.depth }
    }
  }

  // Nobody is told to use a depth that was never tried, or at which commands failed or were slow.
  claim if result is some(depth) {
    any step in @steps {
      step.depth == depth
        and step.most_in_flight >= depth
        and step.failed == 0
        and step.p99_us is some(p99_us)
        and p99_us <= @target_us
    }
  }

  if @state != :done { return none }
  qualifying = @steps.filter(step => step.flaw(@target_us) is none)
  best = try qualifying.max_by(step => step.per_second)
  near_best = qualifying.filter(step => 100 * step.per_second >= 95 * best.per_second)
  near_best.min_by(step => step.depth)?.depth
}

// Whether a step never reached its depth, or averaged under half of it.
pub fn Sweep.needs_more_load(self) -> Bool {
  claim result == any step in @steps {
    step.most_in_flight < step.depth
      or (step.in_flight_us is some(total) and 2 * total < step.depth * @step_ms * 1000)
  }

  @steps.any(step => not step.reached_depth() or step.was_under_half_full(@step_ms))
}

// Brings the record up to date with the steps that have finished. One that was canceled while some
// waited to be saved still gets them.
pub fn Sweep.catch_up(edit self, finished: [Step], is_over: Bool) {
  // A saved step is never lost or changed, and a sweep that has ended stays as it ended.
  claim @steps.size == max(old @steps.size, finished.size)
    and @steps[..old @steps.size] == old @steps
  claim if old @state != :running { @state == old @state }
  claim if @state == :done and old @state != :done { @steps.size == @depths.size }

  if finished.size > @steps.size { @steps.extend(finished[@steps.size..]) }
  if @state != :running { return }
  if @steps.size == @depths.size { @state = :done } else if is_over { @state = :interrupted }
}
