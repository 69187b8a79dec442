# Command Queue Depth Autotuner

This program finds how many commands to keep outstanding at a storage device. Too few leave the
device idle, and too many make its latency balloon. You put it between your test clients and the
device's HTTP command endpoint, and it forwards their reads and writes, with a limited number in
flight. That limit is the *depth*.

It tunes the depth as it runs. At the end of each *window*, which is a second by default, it raises
the depth by one if the window's 99th percentile latency (its *p99*) is under your target, and cuts
the depth by a factor if it's over. A 429 from the device is a *busy answer*, and cuts the depth at
once, or as soon as the last cut is a window old. You can also run a *sweep*, which measures your
clients' traffic at several depths and names the one to use.

Read [the limits](#limits) before you use it on a real device. NOTES.md has the finer rules.

## A first sweep

You need Stet, Python 3 and curl 7.82 or later. Run these commands in one shell, from this folder.
The first builds the proxy, which can take a few minutes, and the rest take about 15 seconds.

Start a stand-in device, and the proxy in front of it. The stand-in works on 4 commands at once, and
takes 100 ms for each. The proxy's data and log go in a temporary folder.

```sh
stet build
python3 demo/device.py 9000 & device=$!
folder=$(mktemp -d)
DATA=$folder/data DEVICE_URL=http://127.0.0.1:9000/commands tmp/main >$folder/log 2>&1 & proxy=$!
sleep 2
```

Send one read through the proxy, which prints the device's `{"ok":true}`. Then set the target to
180 ms.

```sh
curl 127.0.0.1:8080/commands --json '{"op":"read","lba":0,"blocks":8}'
curl -X PATCH 127.0.0.1:8080/settings --json '{"target_us":180000}'; echo
```

A sweep needs traffic to measure, so keep 16 reads outstanding. Then sweep four depths, which takes
2 seconds for each, and read the result. You can watch it at http://127.0.0.1:8080, a page that
also starts sweeps and changes the settings.

```sh
curl --parallel --parallel-immediate --parallel-max 16 --no-progress-meter \
  '127.0.0.1:8080/commands?n=[1-10000]' --json '{"op":"read"}' >/dev/null & load=$!
curl 127.0.0.1:8080/sweeps --json '{"depths":[1,2,4,8],"label":"stand-in"}'; echo
sleep 12
curl 127.0.0.1:8080/sweeps/1; echo
```

The result ends in `"recommended":4,"needs_more_load":false}`. Its steps show why: depths of 1, 2 and
4 complete about 10, 20 and 40 commands a second, and a depth of 8 only doubles the latency. Stop
all three programs when you've finished.

```sh
kill $load $proxy; wait $proxy; kill $device
```

## Running it on your own device

Set `DEVICE_URL` to the device's endpoint, which has to take each command as a JSON POST, and point
your clients at the proxy's `/commands`. `HOST` and `PORT` say where the proxy listens
(127.0.0.1:8080 by default), and `DATA` is the folder for its settings, history and sweeps (`data`
by default). Each change of depth is logged, even a sweep's. The line has the p99 of any window that
made the change, and ends in `busy=1` if a busy answer did.

**Nobody signs in, so anyone who can reach the proxy can write to the device.** If `HOST` isn't a
loopback address, set `HOSTS` to the proxy's names, or another site's page could reach it through an
engineer's browser.

These are its routes:

| Route | What it does |
|-|-|
| `POST /commands` | Posts the body to the device, and returns its status and body. A command is a JSON object of up to 2 MB whose `op` is `read` or `write` |
| `GET /status` | The depth, the commands in flight and waiting, the number of `busy` answers since the server started, the sliding p99, the settings in force, and the id of any running `sweep` |
| `GET /settings` | The saved settings |
| `PATCH /settings` | Changes some. 200 means they're in force, and 202 that they're saved but still waiting for commands to finish. 409 means that a newer change has replaced some of them |
| `GET /history` | Each window's p99 and depth, newest first. `busy` is true if a busy answer caused the cut or prevented a rise. It takes `limit`, and `from` set to the last page's `next` |
| `POST /sweeps` | Starts a sweep, and answers 201 with it, or 409 while another runs |
| `GET /sweeps` | The newest 100, newest first, under `sweeps` |
| `GET /sweeps/{id}` | One sweep, with its `state`, its finished `steps` and the `recommended` depth |
| `POST /sweeps/{id}/cancel` | Cancels it and answers 200 with it, or 409 if it has ended |
| `GET /events` | Server-sent `changed` events, which say to read the status again |
| `GET /healthz` | 200 while it's serving |

The proxy itself answers a command with 503 if it wasn't sent, because the device is unreachable, it
waited 30 s in line or the proxy is shutting down. It's then safe to send it again. It answers 502
if the device's answer was lost or over 16 MiB, or was a success for a command that it hadn't taken
whole. It answers 504 if no answer came in 30 s. After those two the command may have run.

At SIGTERM it goes on sending commands for 8 s. Any that are still in line then get 503, with the
`error` `shutting_down`. It waits for those at the device, passes their answers on, and exits with 0.
So with a slow device, a shutdown can take up to 40 s.

These are the settings that `PATCH /settings` changes:

| Setting | Default | Range |
|-|-|-|
| `target_us` | 10,000 | 1 to 10,000,000 |
| `floor`, `ceiling` | 1, 64 | 1 to 65,536, with the floor at most the ceiling |
| `cut_factor` | 0.5 | 0.001 to 0.999 |
| `window_ms` | 1,000 | 10 to 60,000 |

## Sweeps

Keep your clients running, and start a sweep. Tuning pauses while it sends their commands at each
depth in turn, and then goes on from where it was. Changing a setting cancels the sweep.

| Field | Default | Range |
|-|-|-|
| `depths` | The floor, each doubling of it below the ceiling, and the ceiling | 1 to 32 rising depths, within the saved floor and ceiling |
| `step_ms` | 2,000 | 100 to 60,000 |
| `label` | None | Up to 100 characters |

Each finished step has its `depth`, `most_in_flight`, `completed` (2xx answers), `failed`,
`elapsed_us`, `per_second`, `p99_us`, `read_p99_us` and `write_p99_us`. It qualifies if it reached
its depth, completed something, had no failures, and has a p99 at or under the target. Once the sweep
is `done`, `recommended` is the smallest qualifying depth with at least 95 percent of the best
qualifying throughput. It's advice, and changes no setting.

`needs_more_load` says that more clients are needed to judge some depth, and the page then asks for
them. It's true if any finished step never reached its depth, or if the number in flight averaged
under half of its depth. The average is over `step_ms`, and leaves out the wait for the step's last
commands.

## Limits

### Devices

- **Only a 429 is busy.** A device that quickly answers 503 when it's full is sent more, up to the
  ceiling, for as long as the commands that it does take are under the target. For such a device,
  set the ceiling to what it can hold. A sweep finds that, since a step with a failure doesn't
  qualify.
- A device may begin a refusal of a large write, and not finish it until it has read the rest of the
  write. The proxy has stopped sending by then, so that write stalls for 30 s, and its client gets
  502. The depth can rise meanwhile, even if the refusal is a 429.
- An answer that ends only by its connection closing is passed on as whole, as HTTP says. So if such
  a device dies halfway through a read, the client gets 200 and half of the data.
- A device's 206 with an empty body reaches the client as 500.
- The proxy never asks for a compressed answer. One that's gzipped anyway reaches the client still
  compressed, with no `content-encoding`, and labeled as JSON if the device called it that.

### Clients and restarts

- A client that closes its sending side after its command, and then waits for the answer, is taken
  to have left. Unless its command is at the device by then, it isn't sent, and the client gets 504.
- If the proxy is killed while new settings wait, it restarts with them in force, but history has no
  entry for that change. So its newest entry can show a depth that's over the ceiling.

### Memory and open files

A window's samples are kept in memory, at up to 50 bytes each. So 60 s of 100,000 commands a second
needs about 300 MB. A step's samples are kept until it ends, too. If there's too little memory to
sort them, the sweep is interrupted and tuning goes on.

The limit on open files bounds the commands in flight and in line, whatever the depth is: 20,000
files allow about 5,600. More get 503, and so does a new watcher of `/events`.

### Connections and speed

The proxy never has more connections open to the device than the highest depth since it started,
counting a sweep's. So if a device limits its connections, set the ceiling to that limit.

To keep to that, it serves on one core. This is the cost, as the median of three runs on a machine
whose four cores also ran the clients and the device:

| Commands a second | On one core | On four, with too many connections |
|-|-|-|
| Reads at depth 1, answered at once | 23,000 | 17,000 |
| Reads at depth 64, answered in 10 ms | 5,700 | 5,800 |
| Reads at depth 64, answered at once | 27,000 | 57,000 |
| Writes of 1 MiB at depth 16, answered at once | 800 | 2,200 |

Near those limits, the proxy's own work adds to the latency that it measures, and a sweep finds the
proxy's limit and not the device's. The p99 in the last row was 30 ms, and 11 ms on four cores.
For the same reason, other clients' large commands add to a read's latency.

## What's proved, and what's only tested

The main rules are **proved** for every input, within one run of the proxy:
- It never has more commands in flight than the depth, and the depth stays within its bounds.
- A window's p99 and the depth that follows it are worked out as the rules say, a window with a busy
  answer never raises the depth, and cuts are at least a window apart.
- Commands leave the line in the order that they came, and each is handed to the HTTP client at most
  once and unchanged.
- A sweep's recommendation is the right one for its steps' figures.

What depends on timing or on the outside world is **only tested**. That includes measuring latency
and a step's figures, ending windows on time, the number of connections, the replies at a shutdown,
saving data, and the page.

`stet prove --thorough` checks the proofs, and `stet test --thorough --scripts` runs the tests. The
rest of this section is the full account.

### Proved, for every input

The depth:
- The proxy never has more commands in flight than the current depth, even during a cut or a sweep.
- Depth stays between the floor and the ceiling in force, and is never zero.
- Only the end of a window, new settings or a sweep move it.
- A lower depth waits until the commands in flight fit. Until then their number can't grow, and
  commands that come and go can't call the change off. New commands are also held back so that the
  number falls, but that's only tested.
- After a window with no busy answer, the next depth is one more if the p99 is under the target, and
  the depth times the factor if it's over, within the bounds. A cut always lowers a depth that's
  above the floor.
- Between restarts, a cut comes at least the current `window_ms` after the last, whatever called for
  it. A sweep's moves aren't cuts.
- New settings leave the depth alone if it's within their bounds, and otherwise move it to the nearer
  one. That isn't a cut either.

Busy answers:
- A window in which a call ended with a busy answer never raises the depth. Above the floor it ends
  in a cut whatever its p99 is, unless new settings or a sweep drop the window first.
- If new settings drop it, the window that they begin has that busy answer. Only a sweep makes the
  proxy forget one whose window hasn't been judged.
- That cut is decided as soon as the call ends, unless the last cut is less than a window old.
- `busy` in `/status` starts at 0, and goes up by one for each 429 from the device and for nothing
  else. A 429 to a sweep's command counts there, but doesn't affect tuning.

The p99:
- The p99 that ends a window is the smallest sample that at least 99 percent of that window's
  samples don't exceed. So it's over the target exactly when more than one sample in a hundred is.
- It counts every sample from that window that has reached the tuner, and none from another window.
  That they all reach the tuner in time is only tested.

Commands:
- Commands leave the line in the order that they came. None waits while there's room for it, unless
  a lower depth or a sweep is holding commands back, or a shutdown has closed the line.
- Once a shutdown has closed the line, no more commands are put in flight.
- A command counts as in flight from before it's sent until its call to the device has ended. No
  other code can send a command or free its place.
- A command is handed to the HTTP client at most once, unchanged, and marked as never to be
  repeated. If a whole answer of up to 16 MiB comes back, the route returns its status and body.
  But it never reports success for a command that the device is known not to have taken whole.

Sweeps:
- A step starts and finishes with nothing in flight. Each command that's sent in between counts in
  it once, as completed if it got a 2xx answer and otherwise as failed, and no other command counts.
- A sweep that's done recommends a depth exactly when a step qualifies, and no other sweep does. It's
  the smallest qualifying depth within 5 percent of the best qualifying throughput.
- `needs_more_load` is true exactly when a step's peak in flight was under its depth, or its average
  was under half of that.
- No window ends during a step, and a step's commands give no window a sample, even if they outlast
  it. After a sweep, tuning goes on from the depth where it left off, or the nearer bound.
- Those are about the figures as they're worked out. Saving and reporting them is only tested, and
  so are a step's timing, its peak and average in flight, and which latencies are its samples.

Where the proofs stop:
- They say what may happen, and not when. That a waiting command wakes up, that windows end and cuts
  land on time, and that saved settings come into force are only tested.
- The proxy acts on an answer only when its call ends. That a refusal ends the call at once, however
  little of the command the device has read, is only tested.
- A call can also end before the device is done, as when it times out, and the device may then have
  more than the depth. That a client who leaves doesn't end the call early is only tested.
- "A whole answer" is as HTTP sees it. One with no stated length may have been cut short.
- When a place is given up, and that a busy answer is counted, aren't proved for a request that
  panics or is stopped by a limit.
- They're about one run of the proxy, and trust Stet's libraries. A restart begins a new window. If
  the tuner panics or runs out of memory, it loses the samples so far, and judges that window by the
  rest.

### Only tested

Beside those, tests run the whole server against a fake device with scripted delays and faults, and
the built program against real sockets (the scripts in test/). They alone cover:
- That connections to the device never outnumber the highest depth.
- Measuring latency, and the sliding p99 that engineers see.
- Refusing what isn't a read or a write, the proxy's own error replies, and content types.
- That every command that a shutdown leaves unsent gets 503, and every other its answer.
- Saving settings and history, an entry's `busy`, the replies to changes that overlap, shutdowns and
  restarts, and opening older data.
- Starting, canceling and interrupting a sweep, and keeping its moves out of history.
- The log, live events, the page's markup and charts, and the example above.

test/live_page.sh runs the page's script against the built program: live updates, the forms,
refusals, slow or silent requests and a restart. It uses a small stand-in for a browser, so nothing
checks how the page looks in a real one. It needs Node.js 20.3 or later, as `nodejs` or named by
`NODEJS`, and is skipped without it.

### Checked at run time

The proxy checks the ranges of the settings and of a sweep's fields as it reads them. At each save,
it checks that history isn't rewritten, and that no setting changes under a sweep that's running.
