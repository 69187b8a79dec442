// The routes by which an engineer sees the depth, and reads and changes the settings.
import server/http { Anyone, NoLimit, Request, Response }
import server/rules
import server/verbs { Verbs }
import ./state { database }
import ./traffic { Status, Traffic }
import ./tuning { Settings }

const max_wait_for_settings = 5s

pub fn add_routes(edit router: http.Router<()>) {
  router.read("GET /status", status)
  router.read("GET /settings", show)
  router.write("PATCH /settings", change)
}

fn status(_: Anyone) -> Status { Traffic.status() }

fn show(_: Anyone) -> Settings { database.state().settings }

// Responds with 200 once the settings are in force, or with 202 if they're saved but still waiting
// for commands to finish.
fn change(_: Anyone<NoLimit>, request: Request, patch: http.Patch<Settings>) -> Response {
  saved = database.write(request, rules.no_caller(), (state, _) => {
    // allow(mass-assignment): an engineer may set every field.
    state.settings = patch.applied_to(state.settings)
    http.json_of(200, state.settings)
  })

  traffic.work_added.wake_all()
  is_in_force = traffic.settled.wait_until(max_wait_for_settings, () => {
    Traffic.has_settled_on(database.state().settings)
  })

  if is_in_force { saved } else { http.json_of(202, database.state().settings) }
}
