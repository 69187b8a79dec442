// How a sweep ends early, and how it gets through a restart or a bad disk.
import tasks
import server/scenarios {
  Peers, anonymous, becomes_true, power_loss, send_sigterm, set_disk_fault, start, wait,
}
import ./rig {
  FakeDevice, burst, cancel_sweep, command, depth, finished_steps, get_sweep, keep_reading,
  patch_settings, send, start_at_depth, start_long_window, start_sweep, status, with_server,
}
import ./sweep

with scenarios, Peers = FakeDevice {}

test "a sweep that's ended in a deep step sends no more until the tuned depth has room" {
  (is_by_settings, expected) = each((false, 20), (true, 8))
  with_server(() => {
    start_long_window(20)
    expect start_sweep(`{"depths":[4,32]}`).status() == 201
    _ = tasks.all(
      () => keep_reading(64, 700ms, 5s),
      () => {
        wait(3s)
        expect depth() == 32 and status().int_at("in_flight") == 32
        sent = Peers.received.size
        ended = if is_by_settings { patch_settings(`{"ceiling":8}`) } else { cancel_sweep(1) }
        expect ended.status() == 200 and status().json_at("sweep") == "null"
        if not is_by_settings { expect status().int_at("next_depth") == 20 }
        expect becomes_true(1s, () => depth() == expected)
        expect Peers.received.size <= sent + expected and status().int_at("in_flight") == expected
      },
    )

    expect get_sweep(1).text_at("state") == "canceled" and finished_steps().size == 1
    expect get_sweep(1).json_at("recommended") == "null" and cancel_sweep(1).status() == 409

    // History knows of the tuned depth and the settings, and nothing of the step's depth.
    newest = anonymous().get("/history")
    expect newest.int_at("entries.size") == if is_by_settings { 3 } else { 2 }
    expect newest.int_at("entries.0.depth_before") == 20
    expect newest.int_at("entries.0.depth") == expected
  })
}

test "after a cancel, the device gets nothing more until it has fewer than the tuned depth" {
  with_server(() => {
    Peers.channels = 1
    start_at_depth(3)
    expect start_sweep(`{"depths":[6]}`).status() == 201
    _ = tasks.all(
      () => burst(10, 200ms),
      () => {
        wait(100ms)
        expect cancel_sweep(1).status() == 200
        wait(600ms)
        expect Peers.received.size == 6 and depth() == 3
        wait(200ms)
        expect Peers.received.size == 7
      },
    )
  })
}

test "while clients and engineers act at once on a sweep, the commands in flight fit the depth" {
  with_server(() => {
    start_long_window(2)
    _ = simulate(only: [], () => {
      expect start_sweep(`{"depths":[1,4],"step_ms":100}`).status() == 201
      tasks.all(
        () => { expect burst(8, 60ms).all(reply => reply.status() == 200) },
        () => {
          wait(150ms)
          _ = tasks.all(
            () => { expect cancel_sweep(1).status() is 200 | 409 },
            () => { expect patch_settings(`{"ceiling":3}`).status() == 200 },
          )
        },
        () => for _ in 0..6 {
          now = status()
          expect now.int_at("in_flight") <= now.int_at("depth") <= now.int_at("settings.ceiling")
          wait(40ms)
        },
      )
    })

    wait(1s)
    expect depth() == 2 and Peers.most_at_once <= 4 and status().json_at("sweep") == "null"
  })
}

test "a restart interrupts a sweep, and keeps its finished steps and the tuned depth" {
  is_clean = each(true, false)
  with_server(() => {
    start_at_depth(20)
    expect start_sweep(`{"depths":[2,4,8],"label":"fw 2.1"}`).status() == 201
    wait(5s)
    expect depth() == 8
    if is_clean { send_sigterm() } else { power_loss() }
    start([])
    wait(10s)

    expect get_sweep(1).text_at("state") == "interrupted" and finished_steps().size == 2
    expect get_sweep(1).text_at("label") == "fw 2.1"
    expect finished_steps().all(
      step => step is sweep.Step {
        completed: 0,
        per_second: 0,
        p99_us: none,
        read_p99_us: none,
        write_p99_us: none,
        ..,
      }
    )
    expect depth() == 20 and status().json_at("sweep") == "null"
    expect start_sweep(`{}`).int_at("id") == 2
  })
}

test "a step that a shutdown has cut off from its clients isn't kept" {
  with_server(() => {
    expect start_sweep(`{"depths":[1]}`).status() == 201
    _ = tasks.all(
      () => burst(4, 1500ms),
      () => {
        wait(500ms)
        send_sigterm()
      },
    )

    start([])
    expect get_sweep(1).text_at("state") == "interrupted" and finished_steps().is_empty()
  })
}

test "an interrupted sweep doesn't run again, even if the disk is too full to say so" {
  with_server(() => {
    expect start_sweep(`{"depths":[8]}`).status() == 201
    power_loss()
    set_disk_fault(:full)
    start([])
    wait(1s)
    expect depth() == 1
    set_disk_fault(:ok)
    expect becomes_true(2m, () => get_sweep(1).text_at("state") == "interrupted")
    expect finished_steps().is_empty()
  })
}

test "a failing or slow disk doesn't hold up a sweep, whose steps are saved when it recovers" {
  with_server(() => {
    expect start_sweep(`{"depths":[2,4,8],"step_ms":1000}`).status() == 201
    set_disk_fault(each(:full, :error, :slow(20s)))
    wait(2500ms)
    expect depth() == 8
    wait(1s)
    expect depth() == 1 and send(command(1ms)).status() == 200
    set_disk_fault(:ok)
    expect becomes_true(2m, () => get_sweep(1).text_at("state") == "done")
    expect finished_steps().map(step => step.depth) == [2, 4, 8]
  })
}

test "a cancel or a shutdown keeps the steps that were waiting for a slow disk" {
  is_canceled = each(true, false)
  with_server(() => {
    expect start_sweep(`{"depths":[1,2,3,4,5,6,7,8,9,10],"step_ms":500}`).status() == 201
    set_disk_fault(:slow(1500ms))
    wait(1200ms)
    if is_canceled { expect cancel_sweep(1).status() == 200 }
    send_sigterm()
    set_disk_fault(:ok)
    start([])
    expect finished_steps().size >= 2
    expect get_sweep(1).text_at("state") == if is_canceled { "canceled" } else { "interrupted" }
  })
}

test "whatever fails as a sweep runs, it ends, and tuning has its depth back" {
  with_server(() => {
    start_at_depth(5)
    _ = simulate(() => {
      _ = start_sweep(`{"depths":[2,8],"step_ms":100}`)
      wait(300ms)
    })

    expect becomes_true(2m, () => status().json_at("sweep") == "null")
    expect depth() == 5 and send(command(1ms)).status() == 200
  })
}
