// The engineer's live view.
import markup
import server/http { Anyone, Request }
import server/page
import server/updates
import server/verbs { Verbs }
import ./history
import ./state { database }
import ./sweep_view
import ./sweeps
import ./traffic { Traffic }
import ./view

const script: Literal = embed "live.js"
const charted_entries = 120

pub fn add_routes(edit router: http.Router<()>) {
  router.read("GET /", (_: Anyone) => page.html(200, view.page(panel(), database.state().settings)))
  router.read("GET /panel", (_: Anyone) => page.html(200, panel()))
  router.read("GET /live.js", (_: Anyone) => http.asset("text/javascript", script))
  router.stream("GET /events", watch)
}

fn panel() -> Html {
  state = database.state()
  newest = state.history.all().reversed().limit(charted_entries).values()
  section = sweep_view.section(state.sweeps.all().reversed().to_list())
  view.panel(Traffic.status(sweeps.running_id(state)), newest.reversed(), section)
}

// Sends `changed` as soon as a history entry or a sweep is saved, and within a second of any other
// change. A change that's undone between two checks still sends one, since it adds an entry or a
// command.
fn watch(_: Anyone, edit out: http.Stream, request: Request) {
  updates.notify_on_change(request, "", edit out, () => {
    state = database.state()
    newest_sweep = state.sweeps.all().reversed().limit(1).to_list()
    (history.newest_number(state), newest_sweep, Traffic.status(sweeps.running_id(state)))
  })
}
