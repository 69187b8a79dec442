# Command Queue Depth Autotuner

A proxy that finds how many commands to keep outstanding at a storage device. It forwards clients'
reads and writes, with at most `depth` in flight. At the end of each window it raises the depth by
one if the window's p99 latency is under the target, and cuts it by a factor if it's over.
NOTES.md has the finer rules, and the questions that SPEC.md leaves open.

## Running it

    stet build
    DEVICE_URL=http://127.0.0.1:9000/commands tmp/main

Open http://127.0.0.1:8080 to watch the depth and latency, and to change the settings. Or:

    curl 127.0.0.1:8080/commands --json '{"op":"read","lba":0,"blocks":8}'
    curl -X PATCH 127.0.0.1:8080/settings --json '{"target_us":2000,"ceiling":128}'
    curl 127.0.0.1:8080/status

`HOST` and `PORT` say where it listens, and `DATA` is the folder for its settings and history
(`data` by default). Each change of depth is logged with its window's p99. **Nobody signs in, so
anyone who can reach the proxy can write to the device.**

| Route | What it does |
|-|-|
| `POST /commands` | Posts the body to the device, and returns its status and body. A command is a JSON object of up to 2 MB whose `op` is `read` or `write` |
| `GET /status` | The depth, the commands in flight and waiting, the sliding p99 and the settings in force |
| `GET /settings` | The saved settings |
| `PATCH /settings` | Changes some. 200 means they're in force, and 202 that they're saved but still waiting for commands to finish |
| `GET /history` | Each window's p99 and depth, newest first. It takes `limit`, and `from` set to the last page's `next` |
| `GET /events` | Server-sent `changed` events, which say to read the status again |
| `GET /healthz` | 200 while it's serving |

The proxy itself answers a command with 503 if it wasn't sent, because the device is unreachable or
it waited 30 s in line. It answers 502 if the device's answer was lost or over 16 MiB, and 504 if
none came in 30 s. After those two the command may have run.

| Setting | Default | Range |
|-|-|-|
| `target_us` | 10,000 | 1 to 10,000,000 |
| `floor`, `ceiling` | 1, 64 | 1 to 65,536, with the floor at most the ceiling |
| `cut_factor` | 0.5 | 0.001 to 0.999 |
| `window_ms` | 1,000 | 10 to 60,000 |

## What's proved, and what's only tested

Proved, for every input:
- The gate that admits commands never has more in flight than the current depth, even during a cut.
- Depth stays between the floor and the ceiling in force, and is never zero.
- Any two cuts in one run are at least a whole window apart. Lowering the ceiling isn't a cut.
- The p99 of a list of samples is the smallest that at least 99 percent of them don't exceed.
- Given a window's p99, the next depth is one more if it's under the target, and the depth times the
  factor if it's over, within the bounds. A cut always lowers a depth that's above the floor.
- A request hands its command to the device's client at most once, and only after its wait for a
  turn has succeeded.

Only tested, by running the whole server against a fake device with scripted delays and faults, and
the built program against a real socket (test/live_device.py):
- That a request holds its place in the gate for as long as its command is at the device, and that
  commands and answers pass through unchanged and aren't sent again.
- Measuring latency, choosing each window's samples, and ending windows on time.
- Saving settings and history, restarts, the log, live events and the page's markup.

Checked at run time: the ranges of the settings, and that saved history is never rewritten. No test
runs the page's script, src/live.js.
