import tasks
import server/scenarios { Peers, Reply, anonymous, checkpoint, send_sigterm, set_peer, start, wait }
import ./rig {
  FakeDevice, burst, command, depth, keep_reading, patch_settings, send, start_at_depth,
  start_long_window, status, with_server,
}

with scenarios, Peers = FakeDevice {}

test "a fast window adds one, and an empty one adds nothing" {
  with_server(() => {
    start_at_depth(4)
    since = checkpoint()
    _ = burst(10, 10ms)
    expect depth() == 4
    wait(5s)
    expect depth() == 5
    expect since.was_logged("depth changed from=4 to=5 p99_us=")
    expect since.was_logged("target_us=100000 samples=10")
  })
}

test "the log has each change of depth, with its window's p99" {
  with_server(() => {
    since = checkpoint()
    start_at_depth(4)
    expect since.was_logged("depth moved inside new bounds from=1 to=4")

    _ = send(command(200ms))
    wait(2s)
    p99_us = anonymous().get("/history").int_at("entries.0.window.p99_us")
    expect 200_000 <= p99_us < 250_000
    expect since.was_logged("depth changed from=4 to=2 p99_us={p99_us} target_us=100000 samples=1")
    expect since.log_lines().count(line => line.contains(" from=")) == 2
  })
}

test "a window full of slow commands is one cut" {
  with_server(() => {
    start_at_depth(16)
    since = checkpoint()
    _ = burst(32, 200ms)
    wait(5s)
    expect depth() == 8
    expect since.log_lines().count(line => line.contains("depth changed")) == 1
  })
}

test "one slow command in a hundred doesn't cut the depth, and two do" {
  (slow_commands, expected) = each((1, 33), (2, 16))
  with_server(() => {
    start_at_depth(32)
    _ = tasks.all(() => burst(slow_commands, 200ms), () => burst(100 - slow_commands, 10ms))
    wait(2s)
    expect depth() == expected
  })
}

test "short windows end on time, and each adds one" {
  with_server(() => {
    start_at_depth(1, window: 100ms)
    started = Clock.monotonic()
    while Clock.monotonic() - started < 1030ms { _ = send(command(10ms)) }
    expect depth() == 11
  })
}

test "a patch that changes no value doesn't start the window again" {
  with_server(() => {
    start_at_depth(20, window: 2s, target: 200ms)
    expect send(command(1ms)).status() == 200
    wait(1500ms)
    before = anonymous().get("/history").int_at("entries.size")
    expect patch_settings(`{"target_us":200000,"window_ms":2000}`).status() == 200
    wait(800ms)
    expect depth() == 21 and anonymous().get("/history").int_at("entries.size") == before + 1
    expect newest_entry().int_at("entries.0.window.samples") == 1
  })
}

test "time in line isn't latency" {
  with_server(() => {
    start_at_depth(1)
    _ = burst(8, 50ms)
    wait(1s)
    expect depth() == 2
  })
}

test "quick failures don't raise the depth, and a timeout cuts it" {
  with_server(() => {
    start_at_depth(8)
    for refusal in [302, 416, 503] { _ = send(command(1ms, status: refusal)) }
    set_peer("device", :down)
    _ = send(command(1ms))
    wait(2s)
    expect depth() == 8

    set_peer("device", :stall)
    _ = send(command(1ms))
    wait(2s)
    expect depth() == 4
  })
}

test "quick failures don't stop the one success among them from raising the depth" {
  with_server(() => {
    start_at_depth(20, target: 200ms)
    for _ in 0..9 { expect send(command(1ms, status: 503)).status() == 503 }
    expect send(command(1ms)).status() == 200
    wait(1200ms)
    expect depth() == 21 and status().int_at("busy") == 0
    entry = newest_entry()
    expect entry.int_at("entries.0.depth") == 21 and entry.int_at("entries.0.window.samples") == 1
    expect entry.json_at("entries.0.busy") == "false"
  })
}

test "a latency stays in the sliding window for one window" {
  with_server(() => {
    expect patch_settings(`{"window_ms":4000}`).status() == 200
    wait(3s)
    _ = send(command(200ms))
    wait(3s)  // The window that it finished in has ended.
    expect status().int_at("recent.samples") == 1
    expect 200_000 <= status().int_at("recent.p99_us") < 250_000
    wait(2s)
    expect status().json_at("recent") == `{"samples":0,"p99_us":null}`
  })
}

test "a cut waits for the commands in flight, and sends no more meanwhile" {
  with_server(() => {
    start_at_depth(4)
    _ = send(command(200ms))
    _ = tasks.all(
      () => burst(6, 3s),
      () => {
        wait(2s)
        waiting = status()
        expect waiting.int_at("depth") == 4 and waiting.int_at("next_depth") == 2
        expect waiting.int_at("in_flight") == 4 and waiting.int_at("waiting") == 2
        wait(1.5s)
        expect depth() == 2 and status().int_at("in_flight") == 2
      },
    )
  })
}

test "a lower ceiling is accepted at once, and in force when the commands in flight fit" {
  with_server(() => {
    start_at_depth(4)
    _ = tasks.all(
      () => burst(4, 8s),
      () => {
        wait(500ms)
        expect patch_settings(`{"ceiling":2}`).status() == 202
        expect depth() == 4 and status().int_at("settings.ceiling") == 64
      },
    )

    expect depth() == 2 and status().int_at("settings.ceiling") == 2
  })
}

test "while clients and engineers act at once, the commands in flight fit the depth and its bounds" {
  with_server(() => {
    start_at_depth(4)
    changes: [Str] = [`{"window_ms":100}`, `{"ceiling":3}`, `{"floor":2}`]
    _ = simulate(
      only: [],
      () => tasks.all(
        () => { expect burst(10, 150ms).all(reply => reply.status() == 200) },
        () => {
          expect tasks.map(changes, body => patch_settings(body).status()) == [200, 200, 200]
        },
        () => for _ in 0..8 {
          now = status()
          expect now.int_at("in_flight") <= now.int_at("depth")
          expect now.int_at("settings.floor")
            <= now.int_at("depth")
            <= now.int_at("settings.ceiling")
          wait(70ms)
        },
      ),
    )

    expect depth() == 2 and Peers.most_at_once <= 4
  })
}

test "a ceiling that's taken back while it waits never comes into force" {
  with_server(() => {
    start_long_window(4)
    _ = tasks.all(
      () => burst(4, 8s),
      () => {
        wait(500ms)
        expect patch_settings(`{"ceiling":1}`).status() == 202
        expect patch_settings(`{"ceiling":64}`).status() == 200
        expect status().json_at("next_depth") == "null"
      },
    )

    expect depth() == 4
  })
}

fn newest_entry() -> Reply { anonymous().get("/history?limit=1") }

fn send_busy() { expect send(command(1ms, status: 429)).status() == 429 }

test "at the floor, a busy answer holds the depth for its own window" {
  with_server(() => {
    expect patch_settings(`{"floor":4,"window_ms":2000}`).status() == 200
    since = checkpoint()
    for count in 0..50 {
      if count == 25 { send_busy() }
      _ = send(command(1ms))
    }

    wait(2s)
    held = newest_entry()
    expect held.int_at("entries.0.window.samples") == 50 and held.int_at("entries.0.depth") == 4
    expect held.json_at("entries.0.busy") == "true"

    for _ in 0..50 { _ = send(command(1ms)) }
    wait(2s)
    raised = newest_entry()
    expect raised.int_at("entries.0.depth") == 5 and raised.json_at("entries.0.busy") == "false"
    expect since.log_lines().all(line => not line.contains("busy"))
  })
}

test "a cut for a busy answer is logged and saved, though its window had no samples" {
  with_server(() => {
    start_at_depth(20)
    since = checkpoint()
    send_busy()
    wait(5s)
    expect depth() == 10
    expect since.was_logged("depth changed from=20 to=10 target_us=100000 samples=0 busy=1")
    expect newest_entry().json_at("entries.0.window") == `{"samples":0,"p99_us":null}`
    expect newest_entry().json_at("entries.0.busy") == "true"
  })
}

test "a busy answer reaches its client and cuts the depth at once, which outlasts a restart" {
  with_server(() => {
    start_long_window(20)
    since = checkpoint()
    Peers.answer = `{"error":"queue full"}`
    reply = send(command(1ms, status: 429, op: :write))
    expect reply.status() == 429 and reply.body == `{"error":"queue full"}`
    wait(50ms)
    expect depth() == 10 and status().int_at("busy") == 1 and Peers.received.size == 1
    expect since.log_lines().any(line => line.contains("from=20 to=10") and line.contains("busy"))
    expect anonymous().get("/").contains("<dt>Busy answers</dt><dd>1</dd>")
    entry = newest_entry()
    expect entry.int_at("entries.0.depth_before") == 20 and entry.int_at("entries.0.depth") == 10
    expect entry.json_at("entries.0.busy") == "true"

    send_sigterm()
    start([])
    expect depth() == 10 and status().int_at("busy") == 0 and newest_entry().body == entry.body
  })
}

test "a restart forgets the last cut, so the next busy answer cuts at once" {
  with_server(() => {
    start_at_depth(20, window: 1m, target: 200ms)
    send_busy()
    wait(50ms)
    expect depth() == 10

    send_sigterm()
    start([])
    send_busy()
    wait(50ms)
    expect depth() == 5 and status().int_at("busy") == 1
  })
}

test "a busy answer cuts by the factor, rounding down, as far as the floor" {
  (change, expected) = each((`{"cut_factor":0.29}`, 5), (`{"floor":16}`, 16))
  with_server(() => {
    start_long_window(20)
    expect patch_settings(change).status() == 200
    send_busy()
    wait(50ms)
    expect depth() == expected
  })
}

test "other failures aren't busy answers" {
  with_server(() => {
    start_long_window(20, target: 10ms)
    before = newest_entry().body
    for failure in [500, 503] { _ = send(command(1ms, status: failure)) }
    set_peer("device", :down)
    _ = send(command(1ms))
    wait(61s)
    expect depth() == 20 and newest_entry().body == before and status().int_at("busy") == 0
  })
}

test "a slow busy answer is a sample of the window that it ends, and makes one cut" {
  with_server(() => {
    start_long_window(20)
    _ = burst(3, 1ms)
    _ = send(command(200ms, status: 429))
    wait(130s)
    expect depth() == 10 and newest_entry().int_at("entries.0.window.samples") == 4
    expect newest_entry().int_at("entries.0.window.p99_us") >= 200_000
  })
}

test "the place that a busy answer frees isn't given to the next in line" {
  with_server(() => {
    start_at_depth(4)
    _ = tasks.all(
      () => send(command(300ms, status: 429)),
      () => {
        wait(100ms)
        burst(5, 2s)
      },
      () => {
        wait(500ms)
        expect Peers.received.size == 4 and status().int_at("next_depth") == 2
      },
    )
  })
}

test "many busy answers at once make one cut in a window" {
  with_server(() => {
    start_long_window(20)
    _ = simulate(only: [], () => tasks.map_index(6, _ => send_busy()))
    wait(1s)
    send_busy()
    wait(50s)
    expect depth() == 10 and status().int_at("busy") == 7
    wait(10s)
    expect depth() == 5 and newest_entry().json_at("entries.0.busy") == "true"
    wait(130s)
    expect depth() == 5
  })
}

test "new settings neither hasten a second cut nor put it off" {
  with_server(() => {
    start_at_depth(20)
    send_busy()
    wait(800ms)
    expect patch_settings(`{"ceiling":63}`).status() == 200
    send_busy()
    wait(100ms)
    expect depth() == 10
    wait(120ms)
    expect depth() == 5
  })
}

// At a depth of 20 with 3 s windows and quick reads, sends two 429s 100 ms apart and then changes a
// setting. The scene starts 200 ms after the first cut, and has 7 s.
fn after_busy_and_change(change: Str, scene: fn()) {
  with_server(() => {
    start_at_depth(20, window: 3s, target: 200ms)
    _ = tasks.all(
      () => {
        send_busy()
        wait(100ms)
        send_busy()
        expect patch_settings(change).status() == 200
        wait(100ms)
        scene()
      },
      () => keep_reading(1, 20ms, 7200ms),
    )
  })
}

test "a busy answer outlasts new settings, and its cut comes a window after the last" {
  (change, expected) = each((`{"target_us":100000}`, 5), (`{"cut_factor":0.8}`, 8))
  after_busy_and_change(change, () => {
    wait(2700ms)
    expect depth() == 10
    wait(200ms)
    expect depth() == expected and status().int_at("busy") == 2
    expect newest_entry().json_at("entries.0.busy") == "true"
  })
}

test "at a new floor, that busy answer holds the depth for the window that the change began" {
  after_busy_and_change(`{"floor":10}`, () => {
    wait(5700ms)
    expect depth() == 10
    wait(400ms)
    expect depth() == 11
  })
}
