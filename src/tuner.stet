// The task that tunes the depth. It ends each window, brings saved settings into force, and brings
// the depth back after a sweep.
import cores
import logging
import queue
import tasks
import ./history
import ./latencies { Latencies, Summary, in_window }
import ./state { database, Entry }
import ./traffic { Batch, Move, Traffic }

// The sliding p99 that engineers see is worked out at least this often.
const refresh_interval = 500ms

const max_unsaved_entries = 10_000

// History is saved by a second task, so that a slow disk can't hold up a cut.
pub fn run() {
  queue.Queue<Entry>.new(max_unsaved_entries).with_handle(unsaved => {
    _ = tasks.all(
      () => keep_tuning(entry => {
        if not queue.try_put(unsaved, entry) {
          logging.warn("the disk is too slow, so history has a gap")
        }
      }),
      () => while queue.pop_many(unsaved, max_unsaved_entries) is :ok(entries) {
        history.save(entries)
      },
    )

    // A shutdown stops both tasks, however many entries are still waiting.
    history.save(queue.drain(unsaved))
  })
}

fn keep_tuning(save_entry: fn(Entry)) {
  // Each call starts with the samples that the one before it kept.
  claim before tune(latencies, _, _) {
    tune never called or (last tune(kept, _, _) returned _ and identical(kept, latencies))
  } except [save_entry]

  var latencies = Latencies(), swept = Latencies()
  while not tasks.is_canceled() {
    tune(edit latencies, edit swept, save_entry)
    now = Clock.monotonic()
    pause = min(Traffic.window_left(now) else refresh_interval, refresh_interval)
    _ = traffic.work_added.wait_until(pause, () => {
      Traffic.has_work(database.state().settings) or window_ends_before(now + pause)
    })
  }
}

// A busy answer can shorten the window while the tuner sleeps.
fn window_ends_before(time: MonotonicTime) -> Bool {
  now = Clock.monotonic()
  Traffic.window_left(now) is some(left) and left < time - now
}

// `swept` has a sweep's samples, which are only for the sliding p99.
fn tune(edit latencies: Latencies, edit swept: Latencies, save_entry: fn(Entry)) {
  spec kept = old latencies.samples.items()

  // A window is judged by all that finished in it, whether that was collected now or earlier.
  claim before Traffic.end_window(end, window) {
    last Traffic.collect returned batch
      and end == batch.now
      and window.describes(in_window(kept + batch.samples, batch.window_start, end))
  } except [save_entry]

  // The running window's samples are kept for the next call, and old ones don't pile up.
  claim every Traffic.collect() returned batch {
    every end: MonotonicTime {
      in_window(latencies.samples.items(), batch.window_start, end)
        == in_window(kept + batch.samples, batch.window_start, end)
    }
  } except [save_entry]

  claim every Traffic.collect() returned batch {
    latencies.starts_from(min(batch.window_start, batch.now - batch.window))
  } except [save_entry]

  Traffic.configure(database.state().settings)
  batch = collect_samples(edit latencies, edit swept)
  if not end_window_if_due(latencies, batch) { return }
  if Traffic.settle() is some(move) { report(move, save_entry) }
  refresh_sliding_p99(latencies, swept, batch)
}

// Adds the new samples, and forgets those that neither the running window nor the sliding one has.
fn collect_samples(edit latencies: Latencies, edit swept: Latencies) -> Batch {
  batch = Traffic.collect()
  latencies.add(batch.samples)
  latencies.forget_before(min(batch.window_start, sliding_start(batch)))
  swept.add(batch.swept)
  swept.forget_before(sliding_start(batch))
  batch
}

fn sliding_start(batch: Batch) -> MonotonicTime { batch.now - batch.window }

// Returns false if the window was due, but its p99 couldn't be worked out.
fn end_window_if_due(latencies: Latencies, batch: Batch) -> Bool {
  if Traffic.window_left(batch.now) != 0s { return true }
  window = summarize(latencies, batch.window_start, batch.now) else return false
  Traffic.end_window(batch.now, window)
  true
}

// Sorting on this core would add to the latency of the commands that it serves. Returns none at
// shutdown.
fn summarize(latencies: Latencies, start: MonotonicTime, end: MonotonicTime) -> Summary? {
  claim if result is some(window) {
    window.describes(in_window(latencies.samples.items(), start, end))
  }

  cores.compute(() => latencies.summary(start, end))
}

fn report(move: Move, save_entry: fn(Entry)) {
  log(move)
  if belongs_in_history(move) { save_entry(entry_for(move)) }
}

fn belongs_in_history(move: Move) -> Bool {
  match move.plan.reason {
    :p99(window) => window.samples > 0
    :busy_answer(_) | :unjudged_cut | :new_settings => true
    :end_of_sweep => false
  }
}

fn entry_for(move: Move) -> Entry {
  Entry {
    at: Clock.now(),
    depth_before: move.tuned_before,
    depth: move.plan.depth,
    target_us: move.plan.settings.target_us,
    window: move.plan.window(),
    busy: move.plan.reason is :busy_answer(_),
  }
}

fn log(move: Move) {
  if move.plan.depth == move.depth_before { return }
  depths: List<(LogLine, Int)> = [("from", move.depth_before), ("to", move.plan.depth)]
  if move.plan.window() is some(window) {
    var reasons = List<(LogLine, Int)>()
    if window.p99_us is some(p99_us) { reasons.push(("p99_us", p99_us)) }
    reasons.push(("target_us", move.plan.settings.target_us))
    reasons.push(("samples", window.samples))
    if move.plan.reason is :busy_answer(_) { reasons.push(("busy", 1)) }
    logging.log(:info, "depth changed", numbers: depths + reasons)
  } else if move.depth_before != move.tuned_before {
    logging.log(:info, "depth returned after a sweep", numbers: depths)
  } else {
    logging.log(:info, "depth moved inside new bounds", numbers: depths)
  }
}

fn refresh_sliding_p99(latencies: Latencies, swept: Latencies, batch: Batch) {
  (start, end) = (sliding_start(batch), batch.now)
  recent = cores.compute(() => latencies.summary_with(swept, start, end)) else return
  Traffic.show_recent(recent)
}
