// Which commands a sweep's steps count, and then how tuning is kept apart from them. There are more
// tests in sweeper_advice.tests and sweeper_endings.tests.
import server/scenarios { Peers, anonymous, becomes_true, checkpoint, set_peer, wait }
import ./rig {
  FakeDevice, burst, cancel_sweep, command, depth, finished_steps, get_sweep, history_json, is_near,
  keep_reading, patch_settings, send, start_at_depth, start_long_window, start_sweep, status,
  with_server,
}

with scenarios, Peers = FakeDevice {}

test "a command that's sent as soon as a sweep has been accepted is measured" {
  with_server(() => {
    _ = simulate(only: [], () => {
      expect start_sweep(`{"depths":[2],"step_ms":10000}`).status() == 201
      send(command(1ms))
    })

    expect becomes_true(15s, () => finished_steps().map(step => step.completed) == [1])
  })
}

test "a step holds new commands back until its own have ended" {
  with_server(() => {
    since = checkpoint()
    expect start_sweep(`{"depths":[1,2],"step_ms":200}`).status() == 201
    _ = tasks.all(
      () => {
        wait(100ms)
        send(command(300ms, op: :write))
      },
      () => {
        wait(300ms)
        send(command(5ms))
      },
    )

    wait(3s)
    expect Peers.most_at_once == 1
    [first, second] = finished_steps() else panic("there should be two steps")
    expect first.completed == 1 and is_near(first.elapsed_us, 400_000) and first.per_second == 2
    expect is_near(first.write_p99_us, 300_000) and first.read_p99_us is none
    expect second.completed == 1 and second.elapsed_us == 200_000 and second.per_second == 5
    expect second.most_in_flight == 1

    expect get_sweep(1).json_at("recommended") == "null"
    expect get_sweep(1).json_at("needs_more_load") == "true"
    expect history_json() == `{"entries":[],"next":null}` and depth() == 1
    expect since.was_logged("depth moved for a sweep from=1 to=2 sweep=1")
    expect since.was_logged("depth returned after a sweep from=2 to=1")
  })
}

test "a command that's held back keeps its time limit, and isn't counted if it's never sent" {
  with_server(() => {
    expect start_sweep(`{"depths":[1,2],"step_ms":25000}`).status() == 201
    statuses = burst(3, 20s).map(reply => reply.status())
    wait(26s)
    expect statuses.sorted() == [200, 200, 503]
    expect finished_steps().map(step => (step.completed, step.failed)) == [(2, 0), (0, 0)]
  })
}

test "a failure counts in its step, and is a sample only if it's slow" {
  with_server(() => {
    start_at_depth(1)
    expect start_sweep(`{"depths":[1]}`).status() == 201
    _ = send(command(10ms))
    _ = send(command(50ms, status: 503))
    _ = send(command(200ms, status: 416, op: :write))
    set_peer("device", :down)
    _ = send(command(1ms))
    expect send(`{"op":"format"}`).status() == 400

    wait(2s)
    step = finished_steps()[0]
    expect step.completed == 1
      and step.failed == 3
      and get_sweep(1).json_at("recommended") == "null"
    expect step.read_p99_us is some(p99_us) and p99_us < 20_000
    expect is_near(step.write_p99_us, 200_000)
  })
}

type Millis = Int where 0 <= it <= 150
data Scripted { comes_ms: Millis, takes_ms: Millis, is_write: Bool, is_refused: Bool }

test "the steps count each command that they sent, and none from before or after" (
  script: [Scripted; 6],
) {
  with_server(() => {
    _ = tasks.all(
      () => send(command(100ms)),
      () => {
        wait(20ms)
        expect start_sweep(`{"depths":[1,2,3,4,5,6,7,8],"step_ms":100}`).status() == 201
        tasks.map(script, one => {
          wait(10ms + one.comes_ms * 1ms)
          send(
            command(
              one.takes_ms * 1ms,
              if one.is_refused { 503 } else { 200 },
              if one.is_write { :write } else { :read },
            )
          )
        })
      },
    )

    wait(1s)
    _ = send(command(1ms))
    expect Peers.received.size == 8 and get_sweep(1).text_at("state") == "done"
    expect finished_steps().sum(step => step.completed) == script.count(one => not one.is_refused)
    expect finished_steps().sum(step => step.failed) == script.count(one => one.is_refused)
    expect finished_steps().all(step => step.most_in_flight <= step.depth)
  })
}

test "a waiting cut and waiting settings land before a sweep's first step" {
  with_server(() => {
    start_at_depth(8)
    _ = send(command(200ms))
    _ = tasks.all(
      () => burst(8, 8s),
      () => {
        wait(1s)
        expect patch_settings(`{"ceiling":6}`).status() == 202
        expect start_sweep(`{"depths":[7]}`).status() == 400
        expect start_sweep(`{"depths":[6]}`).status() == 201
        expect depth() == 8 and status().int_at("next_depth") == 4
      },
    )

    wait(1s)
    expect depth() == 6 and status().int_at("settings.ceiling") == 6
    wait(2s)
    expect depth() == 4 and finished_steps().map(step => step.completed) == [0]
    expect anonymous().get("/history").int_at("entries.1.depth_before") == 8
  })
}

test "a sweep drops the running window, the sliding p99 goes on, and then tuning does" {
  with_server(() => {
    start_at_depth(8)
    before = history_json()
    _ = send(command(200ms))
    expect start_sweep(`{"depths":[2],"step_ms":3000}`).status() == 201
    keep_reading(2, 300ms, 2500ms)
    expect is_near(status().int_at("recent.p99_us"), 300_000) and depth() == 2

    wait(400ms)
    expect get_sweep(1).text_at("state") == "done" and depth() == 8 and history_json() == before
    _ = send(command(10ms))
    wait(500ms)
    expect depth() == 8
    wait(500ms)
    expect depth() == 9 and anonymous().get("/history").int_at("entries.0.window.samples") == 1
  })
}

test "a command that outlasts its sweep is in the sliding p99, and in no window" {
  with_server(() => {
    start_at_depth(8)
    before = history_json()
    expect start_sweep(`{"depths":[4]}`).status() == 201
    _ = tasks.all(
      () => burst(4, 700ms),
      () => {
        wait(100ms)
        expect cancel_sweep(1).status() == 200 and depth() == 8
      },
    )

    wait(500ms)
    expect status().int_at("recent.samples") == 4
    wait(3s)
    expect depth() == 8 and history_json() == before
  })
}

test "a busy answer in a step is one of its failures, and cuts nothing" {
  with_server(() => {
    start_long_window(20)
    before = history_json()
    expect start_sweep(`{"depths":[1,2],"step_ms":500}`).status() == 201
    _ = send(command(1ms))
    _ = send(command(1ms, status: 429))
    wait(70s)
    expect finished_steps().map(step => (step.completed, step.failed)) == [(1, 1), (0, 0)]
    expect depth() == 20 and history_json() == before and status().int_at("busy") == 1
  })
}

test "a busy answer that comes as a sweep begins, or that outlasts one, cuts nothing" {
  is_swept = each(false, true)
  with_server(() => {
    start_at_depth(8)
    before = history_json()
    if is_swept { expect start_sweep(`{"depths":[4]}`).status() == 201 }
    _ = tasks.all(
      () => send(command(500ms, status: 429)),
      () => {
        wait(100ms)
        if is_swept {
          expect cancel_sweep(1).status() == 200
        } else {
          expect start_sweep(`{"depths":[4]}`).status() == 201
        }
      },
    )

    wait(5s)
    expect depth() == 8 and history_json() == before and status().int_at("busy") == 1
  })
}
