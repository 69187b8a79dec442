import server/scenarios { Peers, anonymous }
import ./rig { FakeDevice, burst, depth, patch_settings, start_at_depth, with_server }

with scenarios, Peers = FakeDevice {}

test "every watcher hears of a new depth, and nothing while the proxy is idle" {
  with_server(() => {
    start_at_depth(4)
    watchers = List.filled_by(2, _ => anonymous().stream("/events"))
    for watcher in watchers { expect watcher.read_for(2s).size == 1 }

    _ = burst(1, 200ms)
    for watcher in watchers { expect not watcher.read_for(4s).is_empty() }
    expect depth() == 2
    for watcher in watchers { expect watcher.read_for(5s).is_empty() }
  })
}

test "a watcher hears of latency before its window ends" {
  with_server(() => {
    expect patch_settings(`{"window_ms":60000}`).status() == 200
    watcher = anonymous().stream("/events")
    _ = watcher.read_for(2s)
    _ = burst(1, 200ms)
    expect not watcher.read_for(2s).is_empty()
    expect anonymous().get("/status").int_at("recent.samples") == 1
  })
}

test "the page shows the depth and the settings, and loads its script" {
  with_server(() => {
    expect anonymous().get("/").contains("<dt>Depth</dt><dd>1</dd>")
    start_at_depth(7)
    home = anonymous().get("/")
    expect home.contains(`name="target_us" value="100000"`) and home.contains(`src="/live.js"`)
    expect anonymous().get("/panel").contains("<dt>Depth</dt><dd>7</dd>")
    expect anonymous().get("/live.js").contains("EventSource")
  })
}
