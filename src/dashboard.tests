import server/scenarios { Peers, anonymous, wait }
import ./rig {
  FakeDevice, burst, cancel_sweep, start_sweep, depth, patch_settings, start_at_depth,
  start_long_window, with_server, command, send,
}

with scenarios, Peers = FakeDevice {}

test "every watcher hears of a new depth, and nothing while the proxy is idle" {
  with_server(() => {
    start_at_depth(4)
    watchers = List.filled_by(2, _ => anonymous().stream("/events"))
    for watcher in watchers { expect watcher.read_for(2s).size == 1 }

    _ = burst(1, 200ms)
    for watcher in watchers { expect not watcher.read_for(4s).is_empty() }
    expect depth() == 2
    for watcher in watchers { expect watcher.read_for(5s).is_empty() }
  })
}

test "a watcher hears of latency before its window ends" {
  with_server(() => {
    start_long_window(1, target: 10ms)
    watcher = anonymous().stream("/events")
    _ = watcher.read_for(2s)
    _ = burst(1, 200ms)
    expect not watcher.read_for(2s).is_empty()
    expect anonymous().get("/status").int_at("recent.samples") == 1
  })
}

test "the charts show each window's depth and p99, oldest first" {
  with_server(() => {
    expect patch_settings(`{"floor":6,"ceiling":12,"target_us":1200000}`).status() == 200
    for latency in [305ms, 605ms] {
      _ = burst(1, latency)
      wait(1s - latency + 10ms)
    }

    // The plot is 120 high, with the ceiling or the target at its top.
    charts = anonymous().get("/panel")
    expect charts.contains(`points="0,60 300,50 600,40 "`)
    expect charts.contains(`points="0,90 600,60 "`)
  })
}

test "the page shows the depth and the settings, and loads its script" {
  with_server(() => {
    expect anonymous().get("/").contains("<dt>Depth</dt><dd>1</dd>")
    start_at_depth(7)
    home = anonymous().get("/")
    expect home.contains(`name="target_us" value="100000"`) and home.contains(`src="/live.js"`)
    expect anonymous().get("/panel").contains("<dt>Depth</dt><dd>7</dd>")
    expect anonymous().get("/live.js").contains("EventSource")
  })
}

test "a watcher hears of a busy answer, and the page counts it" {
  with_server(() => {
    expect anonymous().get("/").contains("<dt>Busy answers</dt><dd>0</dd>")
    watcher = anonymous().stream("/events")
    _ = watcher.read_for(2s)
    _ = send(command(1ms, status: 429))
    expect not watcher.read_for(2s).is_empty()
    expect anonymous().get("/panel").contains("<dt>Busy answers</dt><dd>1</dd>")
  })
}

test "a watcher hears of each step of a sweep, and the page shows it" {
  with_server(() => {
    expect anonymous().get("/").contains("No sweep has been run yet.")
    start_at_depth(1)
    expect start_sweep(`{"label":"<b>old"}`).status() == 201 and cancel_sweep(1).status() == 200
    expect start_sweep(`{"depths":[1],"step_ms":6000,"label":"fw 2.1"}`).status() == 201
    _ = burst(12, 10ms)
    watcher = anonymous().stream("/events")
    _ = watcher.read_for(4s)
    expect anonymous().get("/panel").contains("still running")
    expect not watcher.read_for(2s).is_empty()

    shown = anonymous().get("/panel").body
    expect shown.contains("<h2>Sweep 2: fw 2.1</h2>") and shown.contains("Use depth 1,")
    expect shown.contains("<tr><td>1</td><td>1</td><td>12</td><td>0</td><td>2</td>")
    expect shown.contains("<li>Sweep 1: &lt;b&gt;old (canceled, no recommendation)</li>")
  })
}
