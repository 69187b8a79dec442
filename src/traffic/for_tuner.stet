// What the tuner needs to end windows and to carry out plans.
part of traffic

// The samples that came since the last batch. Any later sample finishes at `now` or after it.
pub data Batch {
  samples: List<Sample>,
  swept: List<Sample>,  // A sweep's samples, which no window may count.
  now: MonotonicTime,
  window_start: MonotonicTime,
  window: Duration,
}

// A plan that has been carried out. The two depths differ only if a sweep had moved the first.
pub data Move { depth_before: Depth, tuned_before: Depth, plan: Plan }

fn LiveTraffic.configure(edit self, settings: Settings) { wake(@gate.configure(settings)) }

fn LiveTraffic.collect(edit self) -> Batch {
  // Each sample is handed over once.
  claim result.samples == old @uncollected and @uncollected.is_empty()
  claim result.window_start == @gate.window_start and result.window == @gate.settings.window()

  Batch {
    samples: replace(edit @uncollected, []),
    swept: @meter.collect(),
    now: Clock.monotonic(),
    window_start: @gate.window_start,
    window: @gate.settings.window(),
  }
}

fn LiveTraffic.window_left(self, now: MonotonicTime) -> Duration? { @gate.window_left(now) }

fn LiveTraffic.end_window(edit self, now: MonotonicTime, window: Summary) {
  claim if @gate.plan != old @gate.plan {
    @gate.plan is some(plan)
      and (plan.reason == :p99(window) or plan.reason == :busy_answer(window))
      and plan.due == now
  }

  @gate.end_window(now, window)
}

fn LiveTraffic.settle(edit self) -> Move? {
  // Each change is reported as it happened, for the log and the history.
  claim if result is some(move) {
    move.plan == old @gate.plan
      and move.depth_before == old @gate.depth
      and move.tuned_before == old @gate.tuned_depth
      and move.plan.depth == @gate.depth
      and move.plan.settings == @gate.settings
      and @gate.window_start >= old @gate.window_start
  } else {
    identical(@gate, old @gate)
  }

  // By the real clock, a cut comes a whole window after the last, and starts a new one. It takes a
  // whole window too, unless there was a busy answer.
  claim if @gate.tuned_depth < old @gate.tuned_depth and @gate.settings == old @gate.settings {
    last Clock.monotonic returned now
      and (if old @gate.last_cut is some(cut) { now - cut >= @gate.settings.window() })
      and (now - old @gate.window_start >= @gate.settings.window()
        or old @gate.busy_spell is not none)
      and @gate.window_start == now
      and @gate.last_cut == now
  } else {
    @gate.last_cut == old @gate.last_cut
  }

  now = Clock.monotonic()
  if not @gate.can_settle(now) { return none }
  move = Move { depth_before: @gate.depth, tuned_before: @gate.tuned_depth, plan: try @gate.plan }
  wake(@gate.settle(now))
  settled.wake_all()
  if @gate.is_drained() { work_added.wake_all() }
  move
}

// Whether `settle` would do something, or `configure` would with these settings.
fn LiveTraffic.has_work(self, saved: Settings) -> Bool {
  @gate.can_settle(Clock.monotonic()) or @gate.would_adopt(saved)
}

fn LiveTraffic.show_recent(edit self, recent: Summary) { @recent = recent }
