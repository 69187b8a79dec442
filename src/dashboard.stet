// The engineer's live view.
import server/http { Anyone, Request }
import server/updates
import server/verbs { Verbs }
import ./history
import ./state { database }
import ./traffic { Traffic }

pub fn add_routes(edit router: http.Router<()>) { router.stream("GET /events", watch) }

// Sends `changed` as soon as a history entry is saved, and within a second of any other change. A
// change that's undone between two checks still sends one, since it adds an entry or a command.
fn watch(_: Anyone, edit out: http.Stream, request: Request) {
  updates.notify_on_change(request, "", edit out, () => {
    (history.newest_number(database.state()), Traffic.status())
  })
}
