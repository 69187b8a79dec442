// The saved sweeps, and the routes by which an engineer starts, reads and cancels them.
import error
import json { Json }
import logging
import server/http { Anyone, NoLimit, Request, Response }
import server/rules
import server/verbs { Verbs }
import ./state { database, State }
import ./sweep { Depths, Label, Progress, Step, StepMillis, Sweep, default_depths, default_step_ms }
import ./traffic { Traffic }
import ./tuning { Depth }

const max_sweeps = 100
const max_wait_for_sweeper = 5s

pub fn add_routes(edit router: http.Router<()>) {
  router.write("POST /sweeps", start)
  router.read("GET /sweeps", list)
  router.read("GET /sweeps/:id", show)
  router.write("POST /sweeps/:id/cancel", cancel)
}

// Returns 0 if there are no sweeps.
pub fn newest_id(state: State) -> Int {
  state.sweeps.all().reversed().limit(1).keys().first() else 0
}

// Only the newest sweep can be running.
pub fn running_id(state: State) -> Int? {
  id = newest_id(state)
  if state.sweeps.read(id, sweep => sweep.state) == :running { id } else { none }
}

// Does nothing if no sweep is running.
pub fn end_running(edit state: State, ending: Progress) {
  id = running_id(state) else return
  _ = state.sweeps.update(id, sweep => { sweep.state = ending })
}

data NewSweep {
  depths: Depths? = none,
  step_ms: StepMillis = default_step_ms,
  label: Label? = none,
}

NewSweep is Json { null_is_none = false }

// Returns the new sweep's id.
fn add(edit state: State, new: NewSweep, now: Moment) -> Int {
  depths = new.depths else default_depths(state.settings)
  if not depths.all(depth => state.settings.allows(depth)) {
    fail error.bad_request("each depth must be between the floor and the ceiling")
  }

  if running_id(state) is not none {
    fail error.conflict("another sweep is running", code: "sweep_running")
  }

  id = newest_id(state) + 1
  target_us = state.settings.target_us
  sweep = Sweep { label: new.label, started_at: now, target_us, depths, step_ms: new.step_ms }
  state.sweeps.insert(id, sweep)
  state.sweeps.remove(id - max_sweeps)
  id
}

data Report {
  id: Int,
  label: Text?,
  started_at: Moment,
  target_us: Int,
  depths: List<Depth>,
  step_ms: Int,
  state: Progress,
  steps: List<Step>,
  recommended: Depth?,
  needs_more_load: Bool,
}

Report is Json { writes_null = true }

fn report(state: State, id: Int) -> Report {
  sweep = error.found(state.sweeps.get(id))
  Report {
    id,
    label: sweep.label,
    started_at: sweep.started_at,
    target_us: sweep.target_us,
    depths: sweep.depths,
    step_ms: sweep.step_ms,
    state: sweep.state,
    steps: sweep.steps,
    recommended: sweep.recommended(),
    needs_more_load: sweep.needs_more_load(),
  }
}

// Responds once tuning has paused, so that a command that's sent afterward is measured.
fn start(_: Anyone<NoLimit>, request: Request, new: NewSweep) -> Response {
  response = database.write(request, rules.no_caller(), (state, tx) => {
    id = add(edit state, new, tx.now)
    http.json_of(201, report(state, id))
  })

  traffic.work_added.wake_all()
  _ = traffic.work_added.wait_until(max_wait_for_sweeper, () => {
    if running_id(database.state()) is some(id) { Traffic.has_begun(id) } else { true }
  })

  response
}

data Reports is Json { sweeps: List<Report> }

fn list(_: Anyone, request: Request) -> Reports {
  database.read(request, state => {
    Reports { sweeps: state.sweeps.all().reversed().keys().map(id => report(state, id)) }
  })
}

fn show(_: Anyone, id: Int) -> Report { report(database.state(), id) }

// Responds once the depth is back, or is only waiting for commands to finish.
fn cancel(_: Anyone<NoLimit>, request: Request, id: Int) -> Report {
  _ = database.write(request, rules.no_caller(), (state, tx) => {
    if report(state, id).state != :running {
      fail error.conflict("the sweep has already ended", code: "sweep_ended")
    }

    tx.allow_when_full()
    end_running(edit state, :canceled)
    http.empty(204)
  })

  traffic.work_added.wake_all()
  _ = traffic.settled.wait_until(max_wait_for_sweeper, () => {
    not Traffic.is_paused_for(id) and not Traffic.has_work(database.state().settings)
  })

  report(database.state(), id)
}

// `steps` are all that have finished, so a later save makes up for one that failed. Returns false
// if it fails. A shutdown gives it 5 s.
pub fn save_steps(id: Int, steps: [Step], is_over: Bool) -> Bool {
  as_cleanup(() => database.change(rules.no_caller(), (state, tx) => {
    tx.allow_when_full()
    _ = state.sweeps.update(id, sweep => sweep.catch_up(steps, is_over))
  })) catch e {
    logging.warn("couldn't save a sweep", [("sweep", "{id}"), ("error", "{e}")])
    return false
  }

  true
}

// Call this before serving, for a sweep that the last run left unfinished. A failure is only
// logged, since the proxy can serve without a disk, and the sweeper tries again.
pub fn mark_interrupted() {
  if running_id(database.state()) is none { return }
  database.change(rules.no_caller(), (state, tx) => {
    tx.allow_when_full()
    end_running(edit state, :interrupted)
  }) catch e {
    logging.warn("couldn't save that a sweep was interrupted", [("error", "{e}")])
  }
}
