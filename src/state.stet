// The stored data. Each change is synced to disk before its response is sent.
import json { Json }
import server/saved_state { Tx }
import server/store
import ./latencies { Summary }
import ./sweep { Sweep }
import ./tuning { Depth, Settings }

// The end of a window that had samples or made a cut, or new settings coming into force.
pub data Entry {
  at: Moment,
  depth_before: Depth,
  depth: Depth,
  target_us: Int,
  window: Summary?,    // It's none for new settings.
  busy: Bool = false,  // A busy answer caused the cut, or prevented a rise.
}

pub Entry is Json { writes_null = true }

pub type State {
  pub settings: Settings = Settings {},
  pub history: store.Table<Int, Entry> = store.Table(),  // numbered from 1, oldest first
  pub sweeps: store.Table<Int, Sweep> = store.Table(),   // likewise
}

pub State is store.Tables

pub const database = saved_state.Database<State>.new()

pub State is saved_state.Stored {
  fn rules(before: State, after: State, edit tx: Tx) {
    // The settings' own type keeps them valid.
    State { settings: _, history, sweeps } = after

    none_edited = history.all_changes(before.history, (_, old_entry, new_entry) => {
      old_entry is none or new_entry is none
    })

    tx.guard_rule("history is never rewritten", none_edited)

    newest = sweeps.all().reversed().limit(1).values()
    tx.guard_rule(
      "no setting changes while a sweep runs",
      after.settings == before.settings or newest.all(sweep => sweep.state != :running),
    )
  }
}
