import json
import server/scenarios {
  Peers, anonymous, becomes_true, checkpoint, kill, power_loss, send_sigterm, set_disk_fault, start,
  set_peer, wait,
}
import ./rig {
  FakeDevice, burst, cancel_sweep, start_at_depth, start_long_window, command, depth, get_sweep,
  keep_reading, patch_settings, send, start_sweep, status, with_server,
}

with scenarios, Peers = FakeDevice {}

// The first sweep's finished steps.
fn steps() -> List<Step> { json.decode<List<Step>>(get_sweep(1).json_at("steps")) }

fn history() -> Text { anonymous().get("/history").body }

fn is_near(value: Int?, expected: Int) -> Bool {
  value is some(found) and (found - expected).abs() <= expected / 10
}

// Sweeps a device that serves 4 commands at once, for 50 ms one.
fn sweep_four_channels(clients: Size) {
  Peers.channels = 4
  expect patch_settings(`{"target_us":150000}`).status() == 200
  expect start_sweep(`{"depths":[1,2,4,8,32]}`).status() == 201
  keep_reading(clients, 50ms, 11s)
  expect get_sweep(1).text_at("state") == "done" and status().json_at("sweep") == "null"
}

test "a sweep recommends the depth past which a device gets no faster" {
  with_server(() => {
    sweep_four_channels(clients: 32)
    expected = [(1, 20, 50), (2, 40, 50), (4, 80, 50), (8, 80, 100), (32, 80, 400)]
    for index, step in steps() {
      (at_depth, per_second, p99_ms) = expected[index]
      expect step.depth == at_depth and step.most_in_flight == at_depth and step.failed == 0
      expect is_near(step.per_second, per_second) and is_near(step.p99_us, p99_ms * 1000)
      expect step.read_p99_us == step.p99_us and step.write_p99_us is none
    }

    expect get_sweep(1).int_at("recommended") == 4
    expect get_sweep(1).json_at("needs_more_load") == "false"
  })
}

test "with too few clients, a sweep says so and recommends a depth that they reached" {
  with_server(() => {
    sweep_four_channels(clients: 2)
    expect steps().map(step => step.most_in_flight) == [1, 2, 2, 2, 2]
    expect get_sweep(1).int_at("recommended") == 2
    expect get_sweep(1).json_at("needs_more_load") == "true"
  })
}

test "a step holds new commands back until its own have ended" {
  with_server(() => {
    since = checkpoint()
    expect start_sweep(`{"depths":[1,2],"step_ms":200}`).status() == 201
    _ = tasks.all(
      () => {
        wait(100ms)
        send(command(300ms, op: :write))
      },
      () => {
        wait(300ms)
        send(command(5ms))
      },
    )

    wait(3s)
    expect Peers.most_at_once == 1
    [first, second] = steps() else panic("there should be two steps")
    expect first.completed == 1 and is_near(first.elapsed_us, 400_000) and first.per_second == 2
    expect is_near(first.write_p99_us, 300_000) and first.read_p99_us is none
    expect second.completed == 1 and second.elapsed_us == 200_000 and second.per_second == 5
    expect second.most_in_flight == 1

    expect get_sweep(1).json_at("recommended") == "null"
    expect get_sweep(1).json_at("needs_more_load") == "true"
    expect history() == `{"entries":[],"next":null}` and depth() == 1
    expect since.was_logged("depth moved for a sweep from=1 to=2 sweep=1")
    expect since.was_logged("depth returned after a sweep from=2 to=1")
  })
}

test "a sweep that's ended in a deep step sends no more until the tuned depth has room" {
  (is_by_settings, expected) = each((false, 20), (true, 8))
  with_server(() => {
    start_long_window(20)
    expect start_sweep(`{"depths":[4,32]}`).status() == 201
    _ = tasks.all(
      () => keep_reading(64, 700ms, 5s),
      () => {
        wait(3s)
        expect depth() == 32 and status().int_at("in_flight") == 32
        sent = Peers.received.size
        ended = if is_by_settings { patch_settings(`{"ceiling":8}`) } else { cancel_sweep(1) }
        expect ended.status() == 200 and status().json_at("sweep") == "null"
        if not is_by_settings { expect status().int_at("next_depth") == 20 }
        expect becomes_true(1s, () => depth() == expected)
        expect Peers.received.size <= sent + expected and status().int_at("in_flight") == expected
      },
    )

    expect get_sweep(1).text_at("state") == "canceled" and steps().size == 1
    expect get_sweep(1).json_at("recommended") == "null" and cancel_sweep(1).status() == 409

    // History knows of the tuned depth and the settings, and nothing of the step's depth.
    newest = anonymous().get("/history")
    expect newest.int_at("entries.size") == if is_by_settings { 3 } else { 2 }
    expect newest.int_at("entries.0.depth_before") == 20
    expect newest.int_at("entries.0.depth") == expected
  })
}

test "a command that outlasts its sweep is in the sliding p99, and in no window" {
  with_server(() => {
    start_at_depth(8)
    before = history()
    expect start_sweep(`{"depths":[4]}`).status() == 201
    _ = tasks.all(
      () => burst(4, 700ms),
      () => {
        wait(100ms)
        expect cancel_sweep(1).status() == 200 and depth() == 8
      },
    )

    wait(500ms)
    expect status().int_at("recent.samples") == 4
    wait(3s)
    expect depth() == 8 and history() == before
  })
}

test "a sweep drops the running window, the sliding p99 goes on, and then tuning does" {
  with_server(() => {
    start_at_depth(8)
    before = history()
    _ = send(command(200ms))
    expect start_sweep(`{"depths":[2],"step_ms":3000}`).status() == 201
    keep_reading(2, 300ms, 2500ms)
    expect is_near(status().int_at("recent.p99_us"), 300_000) and depth() == 2

    wait(400ms)
    expect get_sweep(1).text_at("state") == "done" and depth() == 8 and history() == before
    _ = send(command(10ms))
    wait(500ms)
    expect depth() == 8
    wait(500ms)
    expect depth() == 9 and anonymous().get("/history").int_at("entries.0.window.samples") == 1
  })
}

test "a waiting cut and waiting settings land before a sweep's first step" {
  with_server(() => {
    start_at_depth(8)
    _ = send(command(200ms))
    _ = tasks.all(
      () => burst(8, 8s),
      () => {
        wait(1s)
        expect patch_settings(`{"ceiling":6}`).status() == 202
        expect start_sweep(`{"depths":[7]}`).status() == 400
        expect start_sweep(`{"depths":[6]}`).status() == 201
        expect depth() == 8 and status().int_at("next_depth") == 4
      },
    )

    wait(1s)
    expect depth() == 6 and status().int_at("settings.ceiling") == 6
    wait(2s)
    expect depth() == 4 and steps().map(step => step.completed) == [0]
    expect anonymous().get("/history").int_at("entries.1.depth_before") == 8
  })
}

test "a failure counts in its step, and is a sample only if it's slow" {
  with_server(() => {
    start_at_depth(1)
    expect start_sweep(`{"depths":[1]}`).status() == 201
    _ = send(command(10ms))
    _ = send(command(50ms, status: 503))
    _ = send(command(200ms, status: 416, op: :write))
    set_peer("device", :down)
    _ = send(command(1ms))
    expect send(`{"op":"format"}`).status() == 400

    wait(2s)
    step = steps()[0]
    expect step.completed == 1
      and step.failed == 3
      and get_sweep(1).json_at("recommended") == "null"
    expect step.read_p99_us is some(p99_us) and p99_us < 20_000
    expect is_near(step.write_p99_us, 200_000)
  })
}

test "a busy answer in a step is one of its failures, and cuts nothing" {
  with_server(() => {
    start_long_window(20)
    before = history()
    expect start_sweep(`{"depths":[1,2],"step_ms":500}`).status() == 201
    _ = send(command(1ms))
    _ = send(command(1ms, status: 429))
    wait(70s)
    expect steps().map(step => (step.completed, step.failed)) == [(1, 1), (0, 0)]
    expect depth() == 20 and history() == before and status().int_at("busy") == 1
  })
}

test "a busy answer that comes as a sweep begins, or that outlasts one, cuts nothing" {
  is_swept = each(false, true)
  with_server(() => {
    start_at_depth(8)
    before = history()
    if is_swept { expect start_sweep(`{"depths":[4]}`).status() == 201 }
    _ = tasks.all(
      () => send(command(500ms, status: 429)),
      () => {
        wait(100ms)
        if is_swept {
          expect cancel_sweep(1).status() == 200
        } else {
          expect start_sweep(`{"depths":[4]}`).status() == 201
        }
      },
    )

    wait(5s)
    expect depth() == 8 and history() == before and status().int_at("busy") == 1
  })
}

test "a command that's held back keeps its time limit, and isn't counted if it's never sent" {
  with_server(() => {
    expect start_sweep(`{"depths":[1,2],"step_ms":25000}`).status() == 201
    statuses = burst(3, 20s).map(reply => reply.status())
    wait(26s)
    expect statuses.sorted() == [200, 200, 503]
    expect steps().map(step => (step.completed, step.failed)) == [(2, 0), (0, 0)]
  })
}

test "a restart interrupts a sweep, and keeps its finished steps and the tuned depth" {
  is_clean = each(true, false)
  with_server(() => {
    start_at_depth(20)
    expect start_sweep(`{"depths":[2,4,8],"label":"fw 2.1"}`).status() == 201
    wait(5s)
    expect depth() == 8
    if is_clean { send_sigterm() } else { power_loss() }
    start([])
    wait(10s)

    expect get_sweep(1).text_at("state") == "interrupted" and steps().size == 2
    expect get_sweep(1).text_at("label") == "fw 2.1"
    expect steps().all(
      step => step is Step {
        completed: 0,
        per_second: 0,
        p99_us: none,
        read_p99_us: none,
        write_p99_us: none,
        ..,
      }
    )
    expect depth() == 20 and status().json_at("sweep") == "null"
    expect start_sweep(`{}`).int_at("id") == 2
  })
}

test "a step that a shutdown has cut off from its clients isn't kept" {
  with_server(() => {
    expect start_sweep(`{"depths":[1]}`).status() == 201
    _ = tasks.all(
      () => burst(4, 1500ms),
      () => {
        wait(500ms)
        send_sigterm()
      },
    )

    start([])
    expect get_sweep(1).text_at("state") == "interrupted" and steps().is_empty()
  })
}

test "an interrupted sweep doesn't run again, even if the disk is too full to say so" {
  with_server(() => {
    expect start_sweep(`{"depths":[8]}`).status() == 201
    power_loss()
    set_disk_fault(:full)
    start([])
    wait(1s)
    expect depth() == 1
    set_disk_fault(:ok)
    expect becomes_true(2m, () => get_sweep(1).text_at("state") == "interrupted")
    expect steps().is_empty()
  })
}

test "a failing or slow disk doesn't hold up a sweep, whose steps are saved when it recovers" {
  with_server(() => {
    expect start_sweep(`{"depths":[2,4,8],"step_ms":1000}`).status() == 201
    set_disk_fault(each(:full, :error, :slow(20s)))
    wait(2500ms)
    expect depth() == 8
    wait(1s)
    expect depth() == 1 and send(command(1ms)).status() == 200
    set_disk_fault(:ok)
    expect becomes_true(2m, () => get_sweep(1).text_at("state") == "done")
    expect steps().map(step => step.depth) == [2, 4, 8]
  })
}

test "a cancel or a shutdown keeps the steps that were waiting for a slow disk" {
  is_canceled = each(true, false)
  with_server(() => {
    expect start_sweep(`{"depths":[1,2,3,4,5,6,7,8,9,10],"step_ms":500}`).status() == 201
    set_disk_fault(:slow(1500ms))
    wait(1200ms)
    if is_canceled { expect cancel_sweep(1).status() == 200 }
    send_sigterm()
    set_disk_fault(:ok)
    start([])
    expect steps().size >= 2
    expect get_sweep(1).text_at("state") == if is_canceled { "canceled" } else { "interrupted" }
  })
}

test "whatever fails as a sweep runs, it ends, and tuning has its depth back" {
  with_server(() => {
    start_at_depth(5)
    _ = simulate(() => {
      _ = start_sweep(`{"depths":[2,8],"step_ms":100}`)
      wait(300ms)
    })

    expect becomes_true(2m, () => status().json_at("sweep") == "null")
    expect depth() == 5 and send(command(1ms)).status() == 200
  })
}

type Millis = Int where 0 <= it <= 150
data Scripted { comes_ms: Millis, takes_ms: Millis, is_write: Bool, is_refused: Bool }

test "the steps count each command that they sent, and none from before or after" (
  script: [Scripted; 6],
) {
  with_server(() => {
    _ = tasks.all(
      () => send(command(100ms)),
      () => {
        wait(20ms)
        expect start_sweep(`{"depths":[1,2,3,4,5,6,7,8],"step_ms":100}`).status() == 201
        tasks.map(script, one => {
          wait(10ms + one.comes_ms * 1ms)
          send(
            command(
              one.takes_ms * 1ms,
              if one.is_refused { 503 } else { 200 },
              if one.is_write { :write } else { :read },
            )
          )
        })
      },
    )

    wait(1s)
    _ = send(command(1ms))
    expect Peers.received.size == 8 and get_sweep(1).text_at("state") == "done"
    expect steps().sum(step => step.completed) == script.count(one => not one.is_refused)
    expect steps().sum(step => step.failed) == script.count(one => one.is_refused)
    expect steps().all(step => step.most_in_flight <= step.depth)
  })
}

test "after a cancel, the device gets nothing more until it has fewer than the tuned depth" {
  with_server(() => {
    Peers.channels = 1
    start_at_depth(3)
    expect start_sweep(`{"depths":[6]}`).status() == 201
    _ = tasks.all(
      () => burst(10, 200ms),
      () => {
        wait(100ms)
        expect cancel_sweep(1).status() == 200
        wait(600ms)
        expect Peers.received.size == 6 and depth() == 3
        wait(200ms)
        expect Peers.received.size == 7
      },
    )
  })
}

test "while clients and engineers act at once on a sweep, the commands in flight fit the depth" {
  with_server(() => {
    start_long_window(2)
    _ = simulate(only: [], () => {
      expect start_sweep(`{"depths":[1,4],"step_ms":100}`).status() == 201
      tasks.all(
        () => { expect burst(8, 60ms).all(reply => reply.status() == 200) },
        () => {
          wait(150ms)
          _ = tasks.all(
            () => { expect cancel_sweep(1).status() is 200 | 409 },
            () => { expect patch_settings(`{"ceiling":3}`).status() == 200 },
          )
        },
        () => for _ in 0..6 {
          now = status()
          expect now.int_at("in_flight") <= now.int_at("depth") <= now.int_at("settings.ceiling")
          wait(40ms)
        },
      )
    })

    wait(1s)
    expect depth() == 2 and Peers.most_at_once <= 4 and status().json_at("sweep") == "null"
  })
}

test "a command that's sent as soon as a sweep has been accepted is measured" {
  with_server(() => {
    _ = simulate(only: [], () => {
      expect start_sweep(`{"depths":[2],"step_ms":10000}`).status() == 201
      send(command(1ms))
    })

    expect becomes_true(15s, () => steps().map(step => step.completed) == [1])
  })
}

test "one burst in each step doesn't hide that a sweep had too few clients" {
  with_server(() => {
    expect patch_settings(`{"target_us":200000}`).status() == 200
    expect start_sweep(`{"depths":[2,8,32]}`).status() == 201
    _ = tasks.all(
      () => keep_reading(2, 10ms, 6500ms),
      () => tasks.map_index(3, step => {
        wait(1s + step * 2s)
        burst(32, 10ms)
      }),
    )

    expect steps().map(step => step.most_in_flight) == [2, 8, 32]
    expect get_sweep(1).json_at("needs_more_load") == "true"
    expect anonymous().get("/").contains("More clients are needed")

    before = get_sweep(1).body
    send_sigterm()
    start([])
    expect get_sweep(1).body == before
  })
}

test "clients that keep every depth full are enough" {
  with_server(() => {
    expect patch_settings(`{"target_us":200000}`).status() == 200
    expect start_sweep(`{"depths":[2,8,32],"step_ms":500}`).status() == 201
    keep_reading(32, 50ms, 2s)
    expect get_sweep(1).int_at("recommended") == 32
    expect get_sweep(1).json_at("needs_more_load") == "false"
    expect not anonymous().get("/").contains("More clients")
  })
}

test "a step needs more load if it averaged under half its depth, leaving out its last wait" {
  (comes, takes, expected) = each((100ms, 600ms, false), (100ms, 400ms, true), (700ms, 2s, true))
  with_server(() => {
    expect start_sweep(`{"depths":[2],"step_ms":1000}`).status() == 201
    wait(comes)
    _ = burst(2, takes)
    wait(1s)
    expect steps().map(step => step.most_in_flight) == [2]
    expect get_sweep(1).json_at("needs_more_load") == "{expected}"
  })
}

type Comes = Int where 0 <= it <= 90
data Flight { comes_ms: Comes, takes_ms: Millis }

test "a step needs more load just when the device saw too few commands in its time" (
  script: [Flight; 4],
) {
  with_server(() => {
    expect start_sweep(`{"depths":[2],"step_ms":1000}`).status() == 201
    step_end = Clock.monotonic() + 1s
    _ = tasks.map(script, one => {
      wait(one.comes_ms * 10ms)
      send(command(one.takes_ms * 7ms))
    })

    wait(1s)
    held_ms = Peers.spans.sum(((from, to)) => (min(to, step_end) - min(from, step_end)).ms())
    needs_more_load = get_sweep(1).json_at("needs_more_load") == "true"

    // Half of the depth is 1,000 ms. The two sides' times can differ by a few for each command.
    if held_ms < 980 or steps()[0].most_in_flight < 2 {
      expect needs_more_load
    } else if held_ms >= 1020 {
      expect not needs_more_load
    }
  })
}
