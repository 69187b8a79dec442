import tasks
import server/scenarios { Peers, Reply, anonymous, checkpoint, set_peer, wait }
import ./rig {
  FakeDevice, burst, command, depth, patch_settings, send, start_at_depth, status, with_server,
}

with scenarios, Peers = FakeDevice {}

test "a fast window adds one, and an empty one adds nothing" {
  with_server(() => {
    start_at_depth(4)
    since = checkpoint()
    _ = burst(10, 10ms)
    expect depth() == 4
    wait(5s)
    expect depth() == 5
    expect since.was_logged("depth changed from=4 to=5 p99_us=")
    expect since.was_logged("target_us=100000 samples=10")
  })
}

test "the log has each change of depth, with its window's p99" {
  with_server(() => {
    since = checkpoint()
    start_at_depth(4)
    expect since.was_logged("depth moved inside new bounds from=1 to=4")

    _ = send(command(200ms))
    wait(2s)
    p99_us = anonymous().get("/history").int_at("entries.0.window.p99_us")
    expect 200_000 <= p99_us < 250_000
    expect since.was_logged("depth changed from=4 to=2 p99_us={p99_us} target_us=100000 samples=1")
    expect since.log_lines().count(line => line.contains(" from=")) == 2
  })
}

test "a window full of slow commands is one cut" {
  with_server(() => {
    start_at_depth(16)
    since = checkpoint()
    _ = burst(32, 200ms)
    wait(5s)
    expect depth() == 8
    expect since.log_lines().count(line => line.contains("depth changed")) == 1
  })
}

test "one slow command in a hundred doesn't cut the depth, and two do" {
  (slow_commands, expected) = each((1, 33), (2, 16))
  with_server(() => {
    start_at_depth(32)
    _ = tasks.all(() => burst(slow_commands, 200ms), () => burst(100 - slow_commands, 10ms))
    wait(2s)
    expect depth() == expected
  })
}

test "short windows end on time, and each adds one" {
  with_server(() => {
    start_at_depth(1)
    expect patch_settings(`{"window_ms":100}`).status() == 200
    started = Clock.monotonic()
    while Clock.monotonic() - started < 1030ms { _ = send(command(10ms)) }
    expect depth() == 11
  })
}

test "time in line isn't latency" {
  with_server(() => {
    start_at_depth(1)
    _ = burst(8, 50ms)
    wait(1s)
    expect depth() == 2
  })
}

test "quick failures don't raise the depth, and a timeout cuts it" {
  with_server(() => {
    start_at_depth(8)
    for refusal in [302, 416, 503] { _ = send(command(1ms, status: refusal)) }
    set_peer("device", :down)
    _ = send(command(1ms))
    wait(2s)
    expect depth() == 8

    set_peer("device", :stall)
    _ = send(command(1ms))
    wait(2s)
    expect depth() == 4
  })
}

test "a latency stays in the sliding window for one window" {
  with_server(() => {
    expect patch_settings(`{"window_ms":4000}`).status() == 200
    wait(3s)
    _ = send(command(200ms))
    wait(3s)  // The window that it finished in has ended.
    expect status().int_at("recent.samples") == 1
    expect 200_000 <= status().int_at("recent.p99_us") < 250_000
    wait(2s)
    expect status().json_at("recent") == `{"samples":0,"p99_us":null}`
  })
}

test "a cut waits for the commands in flight, and sends no more meanwhile" {
  with_server(() => {
    start_at_depth(4)
    _ = send(command(200ms))
    _ = tasks.all(
      () => burst(6, 3s),
      () => {
        wait(2s)
        waiting = status()
        expect waiting.int_at("depth") == 4 and waiting.int_at("next_depth") == 2
        expect waiting.int_at("in_flight") == 4 and waiting.int_at("waiting") == 2
        wait(1.5s)
        expect depth() == 2 and status().int_at("in_flight") == 2
      },
    )
  })
}

test "a lower ceiling is accepted at once, and in force when the commands in flight fit" {
  with_server(() => {
    start_at_depth(4)
    _ = tasks.all(
      () => burst(4, 8s),
      () => {
        wait(500ms)
        expect patch_settings(`{"ceiling":2}`).status() == 202
        expect depth() == 4 and status().int_at("settings.ceiling") == 64
      },
    )

    expect depth() == 2 and status().int_at("settings.ceiling") == 2
  })
}

test "while clients and engineers act at once, the commands in flight fit the depth and its bounds" {
  with_server(() => {
    start_at_depth(4)
    changes: [Str] = [`{"window_ms":100}`, `{"ceiling":3}`, `{"floor":2}`]
    _ = simulate(
      only: [],
      () => tasks.all(
        () => { expect burst(10, 150ms).all(reply => reply.status() == 200) },
        () => {
          expect tasks.map(changes, body => patch_settings(body).status()) == [200, 200, 200]
        },
        () => for _ in 0..8 {
          now = status()
          expect now.int_at("in_flight") <= now.int_at("depth")
          expect now.int_at("settings.floor")
            <= now.int_at("depth")
            <= now.int_at("settings.ceiling")
          wait(70ms)
        },
      ),
    )

    expect depth() == 2 and Peers.most_at_once <= 4
  })
}

test "a ceiling that's taken back while it waits never comes into force" {
  with_server(() => {
    start_at_depth(4)
    expect patch_settings(`{"window_ms":60000}`).status() == 200
    _ = tasks.all(
      () => burst(4, 8s),
      () => {
        wait(500ms)
        expect patch_settings(`{"ceiling":1}`).status() == 202
        expect patch_settings(`{"ceiling":64}`).status() == 200
        expect status().json_at("next_depth") == "null"
      },
    )

    expect depth() == 4
  })
}

fn newest_entry() -> Reply { anonymous().get("/history?limit=1") }

fn send_busy() { expect send(command(1ms, status: 429)).status() == 429 }

test "at the floor, a busy answer holds the depth for its own window" {
  with_server(() => {
    expect patch_settings(`{"floor":4,"window_ms":2000}`).status() == 200
    since = checkpoint()
    for count in 0..50 {
      if count == 25 { send_busy() }
      _ = send(command(1ms))
    }

    wait(2s)
    held = newest_entry()
    expect held.int_at("entries.0.window.samples") == 50 and held.int_at("entries.0.depth") == 4
    expect held.json_at("entries.0.busy") == "true"

    for _ in 0..50 { _ = send(command(1ms)) }
    wait(2s)
    raised = newest_entry()
    expect raised.int_at("entries.0.depth") == 5 and raised.json_at("entries.0.busy") == "false"
    expect since.log_lines().all(line => not line.contains("busy"))
  })
}

test "a cut for a busy answer is logged and saved, though its window had no samples" {
  with_server(() => {
    start_at_depth(20)
    since = checkpoint()
    send_busy()
    wait(5s)
    expect depth() == 10
    expect since.was_logged("depth changed from=20 to=10 target_us=100000 samples=0 busy=1")
    expect newest_entry().json_at("entries.0.window") == `{"samples":0,"p99_us":null}`
    expect newest_entry().json_at("entries.0.busy") == "true"
  })
}
