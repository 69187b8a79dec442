// The routes by which an engineer sees the depth, and reads and changes the settings.
import error
import server/http { Anyone, NoLimit, Request, Response }
import server/rules
import server/verbs { Verbs }
import ./state { database }
import ./sweeps
import ./traffic { Status, Traffic }
import ./tuning { Settings }

const max_wait_for_settings = 5s

pub fn add_routes(edit router: http.Router<()>) {
  router.read("GET /status", status)
  router.read("GET /settings", show)
  router.write("PATCH /settings", change)
}

fn status(_: Anyone) -> Status { Traffic.status(sweeps.running_id(database.state())) }

fn show(_: Anyone) -> Settings { database.state().settings }

// Responds with 200 once the change is in force, with 202 if it's saved but still waiting for
// commands to finish, or with 409 if a newer change has replaced some of it meanwhile.
fn change(_: Anyone<NoLimit>, request: Request, patch: http.Patch<Settings>) -> Response {
  _ = database.write(request, rules.no_caller(), (state, _) => {
    // allow(mass-assignment): an engineer may set every field.
    changed = patch.applied_to(state.settings)
    if changed != state.settings { sweeps.end_running(edit state, :canceled) }
    state.settings = changed
    http.empty(204)
  })

  traffic.work_added.wake_all()

  // Other engineers can save during the wait, so the reply is about the settings that it saw last.
  var saved = database.state().settings
  is_in_force = traffic.settled.wait_until(max_wait_for_settings, () => {
    saved = database.state().settings
    Traffic.has_settled_on(saved)
  })

  if not is_kept(patch, saved) {
    fail error.conflict("a newer change has replaced some of this one", code: "replaced")
  }

  http.json_of(if is_in_force { 200 } else { 202 }, saved)
}

// Whether the settings have every value that the patch gives. It can only fail to apply if they
// don't, by crossing the floor and the ceiling.
fn is_kept(patch: http.Patch<Settings>, saved: Settings) -> Bool {
  // allow(mass-assignment): the result is only compared.
  (patch.applied_to(saved) catch _ { return false }) == saved
}
