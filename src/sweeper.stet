// The task that takes each saved sweep through its steps.
import cores
import logging
import queue
import tasks
import server/http
import ./state { database }
import ./sweep { Step, StepMillis, Sweep }
import ./sweeps
import ./traffic { Traffic }
import ./tuning { Depth, Settings }

// A request can be stopped after it has saved a change, and before it has woken this task.
const poll_interval = 500ms

const retry_interval = 1s

pub fn run() {
  while not tasks.is_canceled() {
    _ = traffic.work_added.wait_until(
      poll_interval,
      () => sweeps.running_id(database.state()) is not none,
    )
    if next_sweep() is some((id, sweep, settings)) { carry_out(id, sweep, settings) }
  }
}

// The settings are those that the sweep began under, since a change would have canceled it.
fn next_sweep() -> (Int, Sweep, Settings)? {
  state = database.state()
  id = try sweeps.running_id(state)
  (id, try state.sweeps.get(id), state.settings)
}

// Steps are saved by a second task, so that a slow disk can't hold up the clients.
fn carry_out(id: Int, sweep: Sweep, settings: Settings) {
  steps = queue.Queue<List<Step>>.new(sweep.depths.size).with_handle(unsaved => {
    tasks.cancel_when(
      () => measure(id, sweep, settings, so_far => { _ = queue.try_put(unsaved, so_far) }),
      () => while queue.pop(unsaved) is :ok(so_far) {
        _ = sweeps.save_steps(id, so_far, is_over: false)
      },
    )
  })

  // No other sweep can start until this one's end is saved.
  while not sweeps.save_steps(id, steps, is_over: true) {
    if tasks.sleep(retry_interval) is not :woke { return }
  }
}

// Tuning is paused for as long as this lives, and goes on even if the task is stopped.
unique type Pause {} cleanup resume_tuning()

fn resume_tuning() { Traffic.end_sweep(database.state().settings) }

// Returns the steps that finished, and passes them to `report` each time that there's one more.
fn measure(id: Int, sweep: Sweep, settings: Settings, report: fn([Step])) -> List<Step> {
  if not Traffic.begin_sweep(id) { return [] }
  _pause = Pause {}
  var steps = List<Step>()
  for depth in sweep.depths {
    steps.push(measure_step(id, depth, sweep.step_ms, settings) else break)
    report(steps)
  }

  steps
}

// Returns none if the sweep ends first.
fn measure_step(id: Int, depth: Depth, step_ms: StepMillis, settings: Settings) -> Step? {
  claim if result is some(step) {
    last Traffic.finish_step returned some(tally)
      and step.completed == tally.completed
      and step.completed + step.failed == tally.sent
  }

  if not wait_for(id, () => Traffic.can_start_step(depth, settings)) { return none }
  depth_before = try Traffic.start_step(depth, step_ms, settings)
  if depth != depth_before {
    logging.log(:info, "depth moved for a sweep", numbers: [
      ("from", depth_before),
      ("to", depth),
      ("sweep", id),
    ])
  }

  if not wait_for(id, () => Traffic.can_finish_step()) { return none }
  tally = try Traffic.finish_step()

  // The sorting is done between steps, where it can't add to their latencies.
  as_cleanup(() => cores.compute(() => tally.to_step()))
}

// Returns false if the sweep ends first.
fn wait_for(id: Int, is_ready: nonblocking fn() -> Bool) -> Bool {
  while goes_on(id) {
    if is_ready() { return true }
    pause = min(Traffic.step_left() else poll_interval, poll_interval)
    _ = traffic.work_added.wait_until(pause, () => is_ready() or not goes_on(id))
  }

  false
}

// A shutdown turns new commands away, so a step that ran on through it would measure too few.
fn goes_on(id: Int) -> Bool {
  sweeps.running_id(database.state()) == id and not http.is_stopping() and not tasks.is_canceled()
}
