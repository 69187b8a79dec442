import tasks
import server/scenarios { Peers, anonymous, checkpoint, send_sigterm, set_peer, wait }
import ./rig {
  FakeDevice, burst, command, numbered_command, patch_settings, send, start_sweep, with_server,
}

with scenarios, Peers = FakeDevice {}

fn fix_depth(depth: Int) {
  expect patch_settings("\{\"floor\":{depth},\"ceiling\":{depth}\}").status() == 200
}

test "a command and its answer pass through unchanged" {
  with_server(() => {
    for status in [200, 201, 302, 401, 416, 500, 503] {
      body = " {numbered_command(status, 1ms, status)} "
      reply = send(body)
      expect reply.status() == status and reply.body == body
      expect Peers.received.last() == body
    }

    expect Peers.received.size == 7
    expect send(command(1ms, status: 204)).status() == 204
  })
}

test "only reads and writes reach the device" {
  with_server(() => {
    for bad in ["", "[]", "\{\}", `{"op":"format"}`, `{"op":"read","op":"format"}`] {
      expect send(bad).status() == 400
    }

    expect Peers.received.is_empty()
  })
}

test "many clients fill the depth, never exceed it, and each get their own answer" {
  with_server(() => {
    fix_depth(3)
    replies = simulate(only: [], () => burst(8, 200ms))
    expect replies.map(reply => reply.int_at("lba")) == [0, 1, 2, 3, 4, 5, 6, 7]
    expect Peers.received.size == 8 and Peers.most_at_once == 3
  })
}

test "a deeper queue sends the commands that were waiting, all at once" {
  with_server(() => {
    fix_depth(1)
    _ = tasks.all(
      () => burst(5, 5s),
      () => {
        wait(1s)
        fix_depth(4)
        wait(100ms)
        expect Peers.received.size == 4
      },
    )
  })
}

test "once a lower ceiling is in force, the device itself never has more" {
  with_server(() => {
    fix_depth(2)
    _ = simulate(
      only: [],
      () => tasks.all(
        () => { expect burst(3, 10ms).all(reply => reply.status() == 200) },
        () => {
          fix_depth(1)
          Peers.count_afresh()
        },
      ),
    )

    expect Peers.most_at_once <= 1
  })
}

test "a client that leaves keeps its place at the device, but not its place in line" {
  with_server(() => {
    fix_depth(1)
    impatient = anonymous().with_timeout(1s)
    _ = impatient.post("/commands", numbered_command(1, 5s))
    _ = impatient.post("/commands", numbered_command(2, 5s))
    expect send(numbered_command(3, 1ms)).status() == 200
    expect Peers.received == [numbered_command(1, 5s), numbered_command(3, 1ms)]
    expect Peers.most_at_once == 1
  })
}

test "a device's failure is reported, and frees the command's place" {
  with_server(() => {
    fix_depth(1)
    set_peer("device", :down)
    expect send(command(1ms)).text_at("error") == "device_unreachable"
    set_peer("device", :drop)
    lost = send(command(1ms))
    expect lost.status() == 502 and lost.text_at("error") == "unsure"
    set_peer("device", :stall)
    late = send(command(1ms))
    expect late.status() == 504 and late.text_at("error") == "unsure"
    set_peer("device", :ok)
    expect send(command(1ms)).status() == 200
  })
}

test "each 429 from the device counts once as busy, and no other failure does" {
  with_server(() => {
    fix_depth(4)
    statuses = [429, 200, 428, 429, 430, 503, 429]
    replies = simulate(only: [], () => tasks.map(statuses, status => send(command(10ms, status))))
    expect replies.map(reply => reply.status()) == statuses
    set_peer("device", each(:down, :drop, :stall))
    _ = send(command(1ms, status: 429))
    expect rig.status().int_at("busy") == 3
  })
}

test "a busy answer counts even if its client has left" {
  with_server(() => {
    _ = anonymous().with_timeout(1s).post("/commands", command(2s, status: 429))
    wait(2s)
    expect rig.status().int_at("busy") == 1
  })
}

test "a command that waits too long in line is refused, and never sent" {
  with_server(() => {
    fix_depth(1)
    statuses = burst(3, 20s).map(reply => reply.status())
    expect statuses.sorted() == [200, 200, 503] and Peers.received.size == 2
  })
}

test "whatever fails, a command reaches the device at most once" {
  with_server(() => {
    replies = simulate(() => burst(2, 10ms))
    for lba, reply in replies {
      times = Peers.received.count(body => body == numbered_command(lba, 10ms))
      expect times <= 1
      if reply.end is :status(200) { expect times == 1 }
      if reply.end is :status(503) { expect times == 0 }
    }
  })
}

test "a shutdown sends commands for 8 s, and answers the rest with 503" {
  with_server(() => {
    fix_depth(1)
    (replies, _) = tasks.all(
      () => burst(20, 1s),
      () => {
        wait(500ms)
        send_sigterm()
      },
    )

    expect Peers.received.size == 9
    for lba, reply in replies {
      expect reply.status() == if Peers.received.has(numbered_command(lba, 1s)) { 200 } else { 503 }
    }
  })
}

test "a client that's slow to send its command gets 503 at a shutdown, and doesn't hold it up" {
  with_server(() => {
    (reply, took) = tasks.all(
      () => anonymous().with_slow_body(50s).post("/commands", command(1ms)),
      () => {
        wait(500ms)
        started = Clock.monotonic()
        send_sigterm()
        Clock.monotonic() - started
      },
    )

    expect reply.status() == 503 and took < 11s
  })
}

test "the log doesn't say that a command timed out when its client left the line" {
  with_server(() => {
    fix_depth(1)
    since = checkpoint()
    impatient = anonymous().with_timeout(100ms)
    for lba in [1, 2] { _ = impatient.post("/commands", numbered_command(lba, 1s)) }
    wait(2s)
    expect Peers.received == [numbered_command(1, 1s)] and not since.was_logged("timed_out")
  })
}

test "a shutdown answers the command at the device, refuses the one in line, and exits with 0" {
  with_server(() => {
    expect patch_settings(`{"target_us":200000,"ceiling":1}`).status() == 200
    since = checkpoint()
    _ = tasks.all(
      () => { expect send(command(10s)).status() == 200 },
      () => {
        wait(50ms)
        tasks.all(
          () => anonymous().with_timeout(100ms).post("/commands", command(1ms)),
          () => {
            refused = send(command(1ms))
            expect refused.status() == 503 and refused.text_at("error") == "shutting_down"
          },
        )
      },
      () => {
        wait(500ms)
        expect since.was_logged("client_left")
        send_sigterm()
      },
    )

    expect Peers.received == [command(10s)] and since.exit_codes() == [0]
  })
}

type Seconds = Int where 0 <= it <= 25
data Scripted { takes_s: Seconds, arrives_over_s: Seconds, is_refused: Bool }

test "at a shutdown, each command gets the device's answer if it was sent, and otherwise 503" (
  script: [Scripted; 4],
  is_sweeping: Bool,
) {
  bodies = List.filled_by(script.size, lba => {
    numbered_command(lba, script[lba].takes_s * 1s, if script[lba].is_refused { 507 } else { 200 })
  })

  with_server(() => {
    fix_depth(2)
    if is_sweeping { expect start_sweep(`{"step_ms":100}`).status() == 201 }
    killed = Clock.monotonic() + 500ms + 30s  // A scene waits no longer for the exit.
    (replies, _) = tasks.all(
      () => tasks.map_index(script.size, lba => {
        anonymous().with_slow_body(script[lba].arrives_over_s * 1s).post("/commands", bodies[lba])
      }),
      () => {
        wait(500ms)
        send_sigterm()
      },
    )

    for lba, reply in replies {
      match Peers.received.find(bodies[lba]) {
        none => expect reply.status() == 503
        some(nth) if Peers.spans[nth].1 < killed => expect reply.body == bodies[lba]
        some(_) => expect reply.end is not :status(_)
      }
    }
  })
}

test "the log says that a command timed out in line just when it waited 30 s" {
  (patience, is_shut_down) = (each(100ms, 29s, 31s), each(false, true))
  with_server(() => {
    fix_depth(1)
    since = checkpoint()
    _ = tasks.all(
      () => burst(2, 20s),
      () => {
        wait(100ms)
        anonymous().with_timeout(patience).post("/commands", command(1ms))
      },
      () => {
        wait(1s)
        if is_shut_down { send_sigterm() }
      },
    )

    expect since.was_logged("queue_timed_out") == (patience > 30s and not is_shut_down)
  })
}
