// The routes by which an engineer reads and changes the settings.
import server/http { Anyone, NoLimit, Request, Response }
import server/rules
import server/verbs { Verbs }
import ./state { database }
import ./tuning { Settings }

pub fn add_routes(edit router: http.Router<()>) {
  router.read("GET /settings", show)
  router.write("PATCH /settings", change)
}

fn show(_: Anyone) -> Settings { database.state().settings }

fn change(_: Anyone<NoLimit>, request: Request, patch: http.Patch<Settings>) -> Response {
  database.write(request, rules.no_caller(), (state, _) => {
    // allow(mass-assignment): an engineer may set every field.
    state.settings = patch.applied_to(state.settings)
    http.json_of(200, state.settings)
  })
}
