import tasks
import server/scenarios { Peers, anonymous, power_loss, set_disk_fault }
import ./rig {
  FakeDevice, cancel_sweep, command, get_sweep, patch_settings, send, start_sweep, status,
  with_old_store, with_server,
}

with scenarios, Peers = FakeDevice {}

fn listed() -> Int { anonymous().get("/sweeps").int_at("sweeps.size") }

test "a sweep starts with the default depths, and only one runs at a time" {
  with_server(() => {
    expect status().json_at("sweep") == "null"
    expect patch_settings(`{"floor":3,"ceiling":20}`).status() == 200
    started = start_sweep(`{}`)
    expect started.status() == 201 and started.is_time_near("started_at", 0s)
    expect started.body.replace(started.text_at("started_at"), "")
      == `{"id":1,"label":null,"started_at":"","target_us":10000,"depths":[3,6,12,20],`
        + `"step_ms":2000,"state":"running","steps":[],"recommended":null,"needs_more_load":false}`

    expect get_sweep(1).body == started.body and status().int_at("sweep") == 1
    expect start_sweep(`{}`).status() == 409 and listed() == 1

    expect patch_settings(`{"floor":8,"ceiling":8}`).status() == 200
    expect start_sweep(`{}`).json_at("depths") == "[8]"
  })
}

test "a bad sweep is refused, and starts nothing" {
  with_server(() => {
    expect patch_settings(`{"floor":2}`).status() == 200
    for bad in [
      `{"depths":[]}`,
      `{"depths":[4,4]}`,
      `{"depths":[8,4]}`,
      `{"depths":[65]}`,
      `{"depths":[1,2]}`,
      `{"depths":[2.5]}`,
      `{"depths":null}`,
      `{"step_ms":99}`,
      `{"step_ms":60001}`,
      `{"label":7}`,
      `{"steps":3}`,
      `[]`,
    ] {
      expect start_sweep(bad).status() == 400
    }

    expect start_sweep("\{\"depths\":{List.filled_by(33, at => at + 2)}\}").status() == 400
    expect start_sweep("\{\"label\":\"{"x".repeat(101)}\"\}").status() == 400
    expect listed() == 0 and status().json_at("sweep") == "null"
  })
}

test "while a sweep runs, a bad request for another gets 400 and a good one gets 409" {
  with_server(() => {
    expect start_sweep(`{}`).status() == 201
    for bad in [`{"depths":[65]}`, `{"label":null}`, ""] { expect start_sweep(bad).status() == 400 }
    expect start_sweep(`{}`).status() == 409
    expect listed() == 1 and get_sweep(1).text_at("state") == "running"
  })
}

test "the largest sweep is accepted" {
  with_server(() => {
    depths = List.filled_by(32, at => at + 33)
    label = "é".repeat(100)
    started = start_sweep("\{\"depths\":{depths},\"step_ms\":60000,\"label\":\"{label}\"\}")
    expect started.int_at("depths.size") == 32 and started.text_at("label") == label
  })
}

test "a sweep can be canceled once, and an unknown one isn't found" {
  with_server(() => {
    expect start_sweep(`{}`).status() == 201
    for unknown in [0, 2] {
      expect get_sweep(unknown).status() == 404 and cancel_sweep(unknown).status() == 404
    }

    expect anonymous().get("/sweeps/latest").status() == 404
    canceled = cancel_sweep(1)
    expect canceled.status() == 200 and canceled.text_at("state") == "canceled"
    expect status().json_at("sweep") == "null"

    expect start_sweep(`{}`).int_at("id") == 2
    expect cancel_sweep(1).status() == 409 and get_sweep(2).text_at("state") == "running"
  })
}

test "only a change to a setting's value cancels a sweep" {
  with_server(() => {
    expect start_sweep(`{}`).status() == 201
    expect patch_settings(`{"ceiling":64,"cut_factor":0.50}`).status() == 200
    expect patch_settings(`{"floor":65}`).status() == 400
    expect get_sweep(1).text_at("state") == "running"

    expect patch_settings(`{"target_us":5}`).status() == 200
    expect get_sweep(1).text_at("state") == "canceled"
    expect get_sweep(1).int_at("target_us") == 10_000
  })
}

test "of two engineers who start a sweep at once, one is refused" {
  with_server(() => {
    statuses = simulate(only: [], () => tasks.map_index(2, _ => start_sweep(`{}`).status()))
    expect statuses.sorted() == [201, 409] and listed() == 1
  })
}

test "the newest 100 sweeps outlast a power loss, and one that was running is interrupted" {
  with_server(() => {
    for id in 1..=100 {
      expect start_sweep(`{}`).status() == 201 and cancel_sweep(id).status() == 200
    }

    expect start_sweep(`{}`).int_at("id") == 101
    power_loss()
    scenarios.start([])

    kept = anonymous().get("/sweeps")
    expect kept.int_at("sweeps.size") == 100 and kept.int_at("sweeps.99.id") == 2
    expect kept.int_at("sweeps.0.id") == 101 and kept.text_at("sweeps.0.state") == "interrupted"
    expect kept.text_at("sweeps.1.state") == "canceled" and get_sweep(1).status() == 404
    expect start_sweep(`{}`).int_at("id") == 102
  })
}

test "a full disk doesn't keep the proxy from starting after a sweep was interrupted" {
  with_server(() => {
    expect start_sweep(`{}`).status() == 201
    power_loss()
    set_disk_fault(:full)
    scenarios.start([])
    expect send(command(1ms)).status() == 200
    set_disk_fault(:ok)
  })
}

// Written before steps had `in_flight_us`, by a sweep whose one step had a single quick read.
const old_sweep = embed "../test/old_sweep/"

test "a sweep that an older build saved reads as it did then" {
  with_old_store(old_sweep, () => {
    expect get_sweep(1).body
      == `{"id":1,"label":null,"started_at":"2027-01-07T17:21:38.540Z","target_us":200000,`
        + `"depths":[1],"step_ms":1000,"state":"done","steps":[{"depth":1,"most_in_flight":1,`
        + `"completed":1,"failed":0,"elapsed_us":1000000,"per_second":1,"p99_us":10974,`
        + `"read_p99_us":10974,"write_p99_us":null}],"recommended":1,"needs_more_load":false}`
  })
}
