// A fake device and its clients, for the tests that run the whole server.
import json
import tasks
import server/scenarios { FakeResponse, PeerRequest, Peers, Reply, anonymous, peer_address, wait }
import ./main
import ./sweep { Step }
import ./tally { Op }

// Each command scripts its own delay and status, and gets itself back as the answer.
pub shared type FakeDevice {
  pub received: List<Text> = [],
  pub most_at_once: Int = 0,
  pub held_until: List<MonotonicTime> = [],  // When each command that it has will end.
  pub spans: List<(MonotonicTime, MonotonicTime)> = [],  // From each command to its answer.
  pub channels: Int? = none,  // With these, it serves that many at once, in order.
  pub answer: Text? = none,  // It's sent in place of the command.
}

pub FakeDevice is Peers {
  fn respond(edit self, request: PeerRequest) -> FakeResponse {
    expect request.route == ["POST", "nvme0"]
    @received.push(request.body)

    now = Clock.monotonic()  // A simulation skews the date, so `request.at` can't time a delay.
    @held_until.retain(end => end > now)
    free_at = if @channels is some(channels) {
      @held_until.sorted().reversed().get(channels - 1)
    } else {
      none
    }

    delay_ms = ((free_at else now) - now).ms() + request.int_at("delay_ms")
    @held_until.push(now + delay_ms * 1ms)
    @spans.push((now, now + delay_ms * 1ms))
    @most_at_once = max(@most_at_once, @held_until.size)
    FakeResponse { status: request.int_at("status"), body: @answer else request.body, delay_ms }
  }
}

// Forgets all but the commands that the device has now.
pub fn FakeDevice.count_afresh(edit self) {
  now = Clock.monotonic()
  @most_at_once = @held_until.count(end => end > now)
}

pub fn with_server(files: [(Str, [u8])] = [], scene: fn()) {
  scenarios.run(
    main.main,
    settings: ["DEVICE_URL={peer_address("device")}/nvme0"],
    files: files,
    scene,
  )
}

// Starts the server on a store that an older build saved. `embed` gives its files by name, and the
// server looks for them in its data folder.
pub fn with_old_store(store: [(Str, [u8])], scene: fn()) {
  paths = store.map(((name, _)) => "data/{name}")
  var files = List<(Str, [u8])>()
  for index, (_, contents) in store { files.push((paths[index], contents)) }
  with_server(files, scene)
}

// A command that the fake device answers with this status, after this delay.
pub fn command(delay: Duration, status: Int = 200, op: Op = :read, lba: Int = 0) -> Text {
  json.object()
    .put("op", op.name)
    .put("lba", lba)
    .put("delay_ms", delay.ms())
    .put("status", status)
    .finish()
}

// One of several commands that a test has to tell apart. Its `lba` is its number. Even numbers read
// and odd ones write, so that the test has both.
pub fn numbered_command(number: Int, delay: Duration, status: Int = 200) -> Text {
  command(delay, status, if number % 2 == 0 { :read } else { :write }, lba: number)
}

pub fn send(body: Str) -> Reply { anonymous().post("/commands", body) }

// Sends that many commands at once, numbered from 0, and returns their replies.
pub fn burst(commands: Size, delay: Duration) -> List<Reply> {
  tasks.map_index(commands, number => send(numbered_command(number, delay)))
}

// Has each client keep one read outstanding for a time.
pub fn keep_reading(clients: Size, delay: Duration, time: Duration) {
  started = Clock.monotonic()
  _ = tasks.map_index(
    clients,
    _ => while Clock.monotonic() - started < time { expect send(command(delay)).status() == 200 },
  )
}

pub fn patch_settings(body: Str) -> Reply { anonymous().patch("/settings", body) }

pub fn status() -> Reply { anonymous().get("/status") }

pub fn depth() -> Int { status().int_at("depth") }

pub fn history_json() -> Text { anonymous().get("/history").body }

// Begins a window at this depth, with bounds of 1 and 64.
pub fn start_at_depth(depth: Int, window: Duration = 1s, target: Duration = 100ms) {
  pinned = json.object().put("floor", depth).put("ceiling", depth).put("target_us", target.micros())
  expect patch_settings(pinned.finish()).status() == 200
  widened = json.object().put("floor", 1).put("ceiling", 64).put("window_ms", window.ms())
  expect patch_settings(widened.finish()).status() == 200
}

// The same, with a window of a minute, so that latency doesn't move the depth during the test.
pub fn start_long_window(depth: Int, target: Duration = 100ms) {
  start_at_depth(depth, window: 1m, target: target)
  wait(1s)  // History's entries for those settings are saved after the replies.
}

pub fn start_sweep(body: Str) -> Reply { anonymous().post("/sweeps", body) }

pub fn get_sweep(id: Int) -> Reply { anonymous().get("/sweeps/{id}") }

pub fn cancel_sweep(id: Int) -> Reply { anonymous().post("/sweeps/{id}/cancel", "") }

// The first sweep's finished steps.
pub fn finished_steps() -> List<Step> { json.decode<List<Step>>(get_sweep(1).json_at("steps")) }

// Whether a figure is within a tenth of the one expected.
pub fn is_near(value: Int?, expected: Int) -> Bool {
  value is some(found) and (found - expected).abs() <= expected / 10
}
