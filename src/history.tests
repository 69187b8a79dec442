import server/saved_state
import server/scenarios {
  Peers, anonymous, checkpoint, power_loss, send_sigterm, set_disk_fault, start, wait,
}
import ./rig {
  FakeDevice, burst, depth, patch_settings, start_at_depth, with_old_store, with_server,
}

with scenarios, Peers = FakeDevice {}

fn entry(depth: Depth) -> Entry {
  Entry { at: Moment.epoch(), depth_before: 1, depth, target_us: 1, window: none }
}

// Sends two commands that take this long, and lets their window end.
fn run_window(latency: Duration) {
  _ = burst(2, latency)
  wait(1s)
}

test "only the newest entries are kept" {
  var state = State {}
  for reached in 1..=5 { append(edit state, entry(reached), keep: 3) }
  expect state.history.all().keys() == [3, 4, 5] and last_depth(state) == 5
}

test "the 100,000th newest entry is kept, and the one before it isn't" {
  var state = State {}
  for number in [1, 2, 100_000] { state.history.insert(number, entry(1)) }
  append(edit state, entry(1))
  expect state.history.all().keys() == [2, 100_000, 100_001]
}

test "an entry can't be rewritten" {
  var before = State {}
  append(edit before, entry(1), keep: 3)
  var after = copy before, tx = saved_state.fake_tx("", Moment.epoch())
  after.history.put(1, entry(2))
  saved_state.run_rules(before, after, edit tx)
  expect tx.broken_rule is not none
}

test "history has the settings and the windows with samples, newest first, in pages" {
  with_server(() => {
    start_at_depth(7)
    run_window(10ms)
    run_window(200ms)
    wait(5s)

    page = anonymous().get("/history?limit=2")
    expect page.int_at("entries.0.depth_before") == 8 and page.int_at("entries.0.depth") == 4
    expect page.int_at("entries.0.window.samples") == 2
    expect page.int_at("entries.0.window.p99_us") >= 200_000
    expect page.int_at("entries.0.target_us") == 100_000
    expect page.int_at("entries.1.depth") == 8

    rest = anonymous().get("/history?from={page.text_at("next")}")
    expect rest.int_at("entries.size") == 2 and rest.json_at("entries.0.window") == "null"
  })
}

test "a page has 1 to 1,000 entries" {
  with_server(() => {
    for (limit, expected) in [(0, 400), (1, 200), (1000, 200), (1001, 400)] {
      expect anonymous().get("/history?limit={limit}").status() == expected
    }
  })
}

test "after a power loss, tuning goes on from the depth that it had reached" {
  with_server(() => {
    start_at_depth(7)
    run_window(10ms)
    power_loss()
    start([])
    expect depth() == 8
  })
}

// Written before entries had `busy`, by a run that set the floor to 4 and had one fast window.
const old_data = embed "../test/old_data/"

test "entries from before busy answers still open, and aren't busy" {
  with_old_store(old_data, () => {
    saved = anonymous().get("/history")
    expect depth() == 5 and saved.int_at("entries.size") == 2
    expect saved.int_at("entries.0.window.p99_us") == 1103
    expect saved.json_at("entries.0.busy") == "false" and saved.json_at("entries.1.busy") == "false"
  })
}

test "whatever fails as the ceiling is lowered, the depth is within the saved bounds" {
  with_server(() => {
    start_at_depth(7)
    reply = simulate(() => patch_settings(`{"ceiling":3}`))
    wait(1s)
    ceiling = anonymous().get("/settings").int_at("ceiling")
    if reply.end is :status(200 | 202) { expect ceiling == 3 }
    expect depth() == min(ceiling, 7)
  })
}

test "a full or slow disk doesn't hold up a cut" {
  with_server(() => {
    start_at_depth(16)
    set_disk_fault(each(:full, :slow(20s)))
    run_window(200ms)
    run_window(200ms)
    expect depth() == 4
    set_disk_fault(:ok)
  })
}

test "a clean shutdown saves the cuts that were waiting for a slow disk" {
  with_server(() => {
    start_at_depth(16)
    set_disk_fault(:slow(2s))
    run_window(200ms)
    run_window(200ms)
    expect depth() == 4
    send_sigterm()
    set_disk_fault(:ok)
    start([])
    expect depth() == 4
  })
}

// Adds up the entries that the log says it couldn't save.
fn reported_lost(log: [Text]) -> Int {
  log
    .filter_map(line => line.cut_text("couldn't save history entries=").1?.cut(' ').0.to_int())
    .sum()
}

test "however slow the disk is at a shutdown, each change of depth is saved or reported as lost" {
  disk_delay = each(1ms, 150ms, 700ms, 4s, 20s)
  raises = each(1, 2, 7)
  with_server(() => {
    start_at_depth(1, window: 100ms)
    wait(1s)
    set_disk_fault(:slow(disk_delay))
    since = checkpoint()
    for _ in 0..raises {
      _ = burst(1, 10ms)
      wait(110ms)
    }

    expect depth() == 1 + raises
    send_sigterm()
    set_disk_fault(:ok)
    start([])

    saved = depth() - 1
    lost = reported_lost(since.log_lines())
    expect saved + lost >= raises
    if disk_delay < 1s { expect saved == raises and lost == 0 }
  })
}
