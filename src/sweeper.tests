import json
import server/scenarios { Peers, anonymous, checkpoint, wait }
import ./rig {
  FakeDevice, command, depth, get_sweep, keep_busy, patch_settings, send, start_sweep, status,
  with_server,
}

with scenarios, Peers = FakeDevice {}

// The first sweep's finished steps.
fn steps() -> List<Step> { json.decode<List<Step>>(get_sweep(1).json_at("steps")) }

fn history() -> Text { anonymous().get("/history").body }

fn is_near(value: Int?, expected: Int) -> Bool {
  value is some(found) and (found - expected).abs() <= expected / 10
}

// Sweeps a device that serves 4 commands at once, for 50 ms each.
fn sweep_four_channels(clients: Size) {
  Peers.channels = 4
  expect patch_settings(`{"target_us":150000}`).status() == 200
  expect start_sweep(`{"depths":[1,2,4,8,32]}`).status() == 201
  keep_busy(clients, 50ms, 11s)
  expect get_sweep(1).text_at("state") == "done" and status().json_at("sweep") == "null"
}

test "a sweep recommends the depth past which a device gets no faster" {
  with_server(() => {
    sweep_four_channels(clients: 32)
    expected = [(1, 20, 50), (2, 40, 50), (4, 80, 50), (8, 80, 100), (32, 80, 400)]
    for index, step in steps() {
      (at_depth, per_second, p99_ms) = expected[index]
      expect step.depth == at_depth and step.most_in_flight == at_depth and step.failed == 0
      expect is_near(step.per_second, per_second) and is_near(step.p99_us, p99_ms * 1000)
      expect step.read_p99_us == step.p99_us and step.write_p99_us is none
    }

    expect get_sweep(1).int_at("recommended") == 4
    expect get_sweep(1).json_at("needs_more_load") == "false"
  })
}

test "with too few clients, a sweep says so and recommends a depth that they reached" {
  with_server(() => {
    sweep_four_channels(clients: 2)
    expect steps().map(step => step.most_in_flight) == [1, 2, 2, 2, 2]
    expect get_sweep(1).int_at("recommended") == 2
    expect get_sweep(1).json_at("needs_more_load") == "true"
  })
}

test "a step holds new commands back until its own have ended" {
  with_server(() => {
    since = checkpoint()
    expect start_sweep(`{"depths":[1,2],"step_ms":200}`).status() == 201
    _ = tasks.all(
      () => {
        wait(100ms)
        send(command(300ms, lba: 1))
      },
      () => {
        wait(300ms)
        send(command(5ms))
      },
    )

    wait(3s)
    expect Peers.most_at_once == 1
    [first, second] = steps() else panic("there should be two steps")
    expect first.completed == 1 and is_near(first.elapsed_us, 400_000) and first.per_second == 2
    expect is_near(first.write_p99_us, 300_000) and first.read_p99_us is none
    expect second.completed == 1 and second.elapsed_us == 200_000 and second.per_second == 5
    expect second.most_in_flight == 1

    expect get_sweep(1).json_at("recommended") == "null"
    expect get_sweep(1).json_at("needs_more_load") == "true"
    expect history() == `{"entries":[],"next":null}` and depth() == 1
    expect since.was_logged("depth moved for a sweep from=1 to=2 sweep=1")
    expect since.was_logged("depth returned after a sweep from=2 to=1")
  })
}
