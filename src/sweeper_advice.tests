// What a sweep advises: the depth that it recommends, and whether it needs more load.
import tasks
import server/scenarios { Peers, anonymous, send_sigterm, start, wait }
import ./rig {
  FakeDevice, burst, command, finished_steps, get_sweep, is_near, keep_reading, patch_settings,
  send, start_sweep, status, with_server,
}

with scenarios, Peers = FakeDevice {}

// Sweeps a device that serves 4 commands at once, for 50 ms one.
fn sweep_four_channels(clients: Size) {
  Peers.channels = 4
  expect patch_settings(`{"target_us":150000}`).status() == 200
  expect start_sweep(`{"depths":[1,2,4,8,32]}`).status() == 201
  keep_reading(clients, 50ms, 11s)
  expect get_sweep(1).text_at("state") == "done" and status().json_at("sweep") == "null"
}

test "a sweep recommends the depth past which a device gets no faster" {
  with_server(() => {
    sweep_four_channels(clients: 32)
    expected = [(1, 20, 50), (2, 40, 50), (4, 80, 50), (8, 80, 100), (32, 80, 400)]
    for index, step in finished_steps() {
      (at_depth, per_second, p99_ms) = expected[index]
      expect step.depth == at_depth and step.most_in_flight == at_depth and step.failed == 0
      expect is_near(step.per_second, per_second) and is_near(step.p99_us, p99_ms * 1000)
      expect step.read_p99_us == step.p99_us and step.write_p99_us is none
    }

    expect get_sweep(1).int_at("recommended") == 4
    expect get_sweep(1).json_at("needs_more_load") == "false"
  })
}

test "with too few clients, a sweep says so and recommends a depth that they reached" {
  with_server(() => {
    sweep_four_channels(clients: 2)
    expect finished_steps().map(step => step.most_in_flight) == [1, 2, 2, 2, 2]
    expect get_sweep(1).int_at("recommended") == 2
    expect get_sweep(1).json_at("needs_more_load") == "true"
  })
}

test "clients that keep every depth full are enough" {
  with_server(() => {
    expect patch_settings(`{"target_us":200000}`).status() == 200
    expect start_sweep(`{"depths":[2,8,32],"step_ms":500}`).status() == 201
    keep_reading(32, 50ms, 2s)
    expect get_sweep(1).int_at("recommended") == 32
    expect get_sweep(1).json_at("needs_more_load") == "false"
    expect not anonymous().get("/").contains("More clients")
  })
}

test "one burst in each step doesn't hide that a sweep had too few clients" {
  with_server(() => {
    expect patch_settings(`{"target_us":200000}`).status() == 200
    expect start_sweep(`{"depths":[2,8,32]}`).status() == 201
    _ = tasks.all(
      () => keep_reading(2, 10ms, 6500ms),
      () => tasks.map_index(3, step => {
        wait(1s + step * 2s)
        burst(32, 10ms)
      }),
    )

    expect finished_steps().map(step => step.most_in_flight) == [2, 8, 32]
    expect get_sweep(1).json_at("needs_more_load") == "true"
    expect anonymous().get("/").contains("More clients are needed")

    before = get_sweep(1).body
    send_sigterm()
    start([])
    expect get_sweep(1).body == before
  })
}

test "a step needs more load if it averaged under half its depth, leaving out its last wait" {
  (comes, takes, expected) = each((100ms, 600ms, false), (100ms, 400ms, true), (700ms, 2s, true))
  with_server(() => {
    expect start_sweep(`{"depths":[2],"step_ms":1000}`).status() == 201
    wait(comes)
    _ = burst(2, takes)
    wait(1s)
    expect finished_steps().map(step => step.most_in_flight) == [2]
    expect get_sweep(1).json_at("needs_more_load") == "{expected}"
  })
}

type Comes = Int where 0 <= it <= 90
type Takes = Int where 0 <= it <= 150
data Flight { comes_ms: Comes, takes_ms: Takes }

test "a step needs more load just when the device saw too few commands in its time" (
  script: [Flight; 4],
) {
  with_server(() => {
    expect start_sweep(`{"depths":[2],"step_ms":1000}`).status() == 201
    step_end = Clock.monotonic() + 1s
    _ = tasks.map(script, one => {
      wait(one.comes_ms * 10ms)
      send(command(one.takes_ms * 7ms))
    })

    wait(1s)
    held_ms = Peers.spans.sum(((from, to)) => (min(to, step_end) - min(from, step_end)).ms())
    needs_more_load = get_sweep(1).json_at("needs_more_load") == "true"

    // Half of the depth is 1,000 ms. The two sides' times can differ by a few for each command.
    if held_ms < 980 or finished_steps()[0].most_in_flight < 2 {
      expect needs_more_load
    } else if held_ms >= 1020 {
      expect not needs_more_load
    }
  })
}
