import json
import tasks
import server/scenarios { Peers, anonymous, power_loss, start, wait }
import ./rig { FakeDevice, burst, patch_settings, start_at_depth, start_long_window, with_server }

with scenarios, Peers = FakeDevice {}

test "a change keeps the settings that it leaves out, and outlasts a power loss" {
  with_server(() => {
    expect patch_settings(`{"floor":4,"cut_factor":0.75}`).status() == 200
    power_loss()
    start([])
    expect anonymous().get("/settings").body
      == `{"target_us":10000,"floor":4,"ceiling":64,"cut_factor":0.750,"window_ms":1000}`
  })
}

test "bad settings are refused, and change nothing" {
  with_server(() => {
    before = anonymous().get("/settings").body
    for bad in [
      `{"floor":0}`,
      `{"floor":65}`,
      `{"floor":5,"ceiling":4}`,
      `{"ceiling":65537}`,
      `{"cut_factor":0}`,
      `{"cut_factor":1}`,
      `{"target_us":0}`,
      `{"target_us":10000001}`,
      `{"window_ms":9}`,
      `{"window_ms":60001}`,
      `{"depth":3}`,
    ] {
      expect patch_settings(bad).status() == 400
    }

    expect anonymous().get("/settings").body == before
  })
}

test "two engineers can't cross the bounds between them" {
  with_server(() => {
    changes: [Str] = [`{"floor":20}`, `{"ceiling":10}`]
    statuses = simulate(only: [], () => tasks.map(changes, body => patch_settings(body).status()))
    expect statuses.sorted() == [200, 400]
  })
}

test "a ceiling that's replaced while it waits isn't said to be in force" {
  with_server(() => {
    start_at_depth(4)
    _ = tasks.all(
      () => burst(4, 8s),
      () => {
        wait(500ms)
        lowered = patch_settings(`{"ceiling":1}`)
        expect lowered.status() == 409 and lowered.text_at("error") == "replaced"
      },
      () => {
        wait(1500ms)
        expect patch_settings(`{"ceiling":64}`).status() == 200
      },
    )
  })
}

type Field = floor | ceiling | target_us
type Small = Int where 1 <= it <= 5
data Change { field: Field, value: Small }

// Sends one change, and checks its reply against what the server says straight afterward.
fn expect_true_reply(change: Change) {
  name = change.field.name
  reply = patch_settings(json.object().put(name, change.value).finish())
  saved = anonymous().get("/settings")
  in_force = rig.status().json_at("settings")
  is_kept = saved.int_at(name) == change.value
  match reply.status() {
    200 => expect is_kept and reply.body == saved.body and in_force == saved.body
    202 => expect is_kept and reply.body == saved.body and in_force != saved.body
    409 => expect not is_kept
    else => expect reply.status() == 400 and not is_kept and change.field != :target_us
  }
}

// The times are chosen so that nothing else happens between a reply and its check.
test "each engineer is told what has become of their change" (
  changes: [Change; 4],
  is_brief: Bool,
) {
  with_server(() => {
    start_long_window(4)
    _ = tasks.all(
      () => burst(4, if is_brief { 3s } else { 20s }),
      () => tasks.map_index(changes.size, turn => {
        wait(200ms + turn * 1100ms)
        expect_true_reply(changes[turn])
      }),
    )
  })
}

test "a change that's repeated with its idempotency key isn't made again" {
  with_server(() => {
    retrying = anonymous().with_header("idempotency-key", "0b6f3c1e-7d52-4a89-9c04-e1f2a3b4c5d6")
    first = retrying.patch("/settings", `{"ceiling":5}`)
    again = retrying.patch("/settings", `{"ceiling":5}`)
    expect again.status() == 200 and again.body == first.body
    expect retrying.patch("/settings", `{"floor":1}`).text_at("error") == "key_reused"

    expect patch_settings(`{"ceiling":9}`).status() == 200
    expect retrying.patch("/settings", `{"ceiling":5}`).text_at("error") == "replaced"
    expect anonymous().get("/settings").int_at("ceiling") == 9
  })
}
