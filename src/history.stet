// The saved record of each window's p99 and the depth that followed it.
import json { Json }
import logging
import server/http { Anyone, Request }
import server/rules
import server/verbs { Verbs }
import ./state { database, Entry, State }
import ./tuning { Depth }

// Over a day of windows, at the usual length of a second.
const max_entries = 100_000

pub fn add_routes(edit router: http.Router<()>) { router.read("GET /history", list) }

// Returns 0 if there are no entries.
pub fn newest_number(state: State) -> Int {
  state.history.all().reversed().limit(1).keys().first() else 0
}

// The depth to start at, which is where the last run left off.
pub fn last_depth(state: State) -> Depth {
  state.history.get(newest_number(state))?.depth else state.settings.floor
}

// A failure is only logged, since tuning can go on without its record. A shutdown gives it 5 s.
pub fn save(entries: [Entry]) {
  if entries.is_empty() { return }
  as_cleanup(() => database.change(rules.no_caller(), (state, _) => {
    for entry in entries { append(edit state, entry) }
  })) catch e {
    logging.warn("couldn't save history", [("entries", "{entries.size}"), ("error", "{e}")])
  }
}

fn append(edit state: State, entry: Entry, keep: Int = max_entries) {
  number = newest_number(state) + 1
  state.history.insert(number, entry)
  for expired in state.history.all().through(number - keep).keys() { state.history.remove(expired) }
}

type PageSize = Int where 1 <= it <= 1000
data Wanted is http.Query { from: Text = "", limit: PageSize = 100 }

data Entries { entries: List<Entry>, next: Text? }
Entries is Json { writes_null = true }

fn list(_: Anyone, request: Request, wanted: Wanted) -> Entries {
  database.read(request, state => {
    page = state.history.all().reversed().page(wanted.from, wanted.limit, (_, entry) => some(entry))
    Entries { entries: page.items, next: page.next }
  })
}
