# Notes

## Rules that must always hold
1. We never have more commands in flight to the device than the current depth, even during or after
   a sweep.
2. Depth stays between the floor and the ceiling, and is never zero, even during or after a sweep.
3. Any two cuts in a run are at least `window_ms` apart, however many slow commands, busy answers or
   new settings come between them. A sweep's moves aren't cuts.
4. A window's p99 is the smallest sample that at least 99 percent of its samples don't exceed.
5. At the end of a window with no busy answer, depth goes up by one if the p99 is under the target,
   and is cut by the factor if it's over.
6. A window in which the device answered busy never raises the depth, and calls for that cut
   whatever its p99 is. Its busy answer outlasts new settings.
7. Only a 429 from the device counts as busy, and each counts once in `/status`.
8. A command reaches the device at most once and unchanged, and its client gets the device's answer.
9. We never have more connections open to the device than the highest depth since we started.
10. At a shutdown, every command that was never sent gets 503.
11. Every command sent during a sweep's finished step counts in that step exactly once, and no other
    command does.
12. A sweep's recommended depth is the smallest qualifying one within 5 percent of the best
    qualifying throughput.

## Other rules
These are the ones that neither SPEC.md nor README.md gives.

Commands:
- We look only at a command's `op`, so `{"op":"read","OP":"format"}` is sent, though a device that
  ignores case could misread it.
- A command whose client leaves keeps its place if it's already at the device. Otherwise it's dropped
  from the line, and the log says `client_left`. It says `queue_timed_out` only of one that waited
  its whole 30 s.
- A lower depth doesn't close the connections that it leaves idle. A later command closes them.
- A command stops being in flight when its connection breaks or at a restart, as it does when it
  times out, though the device may still be working on it.
- None of the device's headers is passed back. A body that it doesn't label as application/json is
  sent as application/octet-stream. A status outside 200 to 599 is an error.

Tuning:
- Latency runs from sending a command to the end of the device's answer, even if that's a refusal of
  a command that it hasn't read. Time in line isn't counted.
- A command that fails, or gets a status other than 2xx, is a sample only if it took longer than the
  target. So quick failures alone never raise the depth.
- A command counts in the window that it finishes in, even if it was sent before a cut. So one burst
  can cut the depth in every window until it has drained, and the depth can rise while commands hang.
- A cut rounds down. A window with no samples, or with a p99 exactly on the target, changes nothing
  unless it had a busy answer.
- A lower depth lands in one step. No window runs while it waits, and the next begins when it lands.
  It can hold every client back for as long as commands hang, which is up to 30 s.
- New settings drop the window that's running and begin another, so changing them more often than
  once a window stops all tuning by the p99. A patch that changes no value does neither. Settings
  that are still waiting for commands to finish are replaced by newer ones.
- History has an entry for each window with samples, each cut for a busy answer and each change of
  settings, and keeps the newest 100,000. If the disk fails, tuning goes on, and the log says that
  entries were lost. A shutdown waits up to 5 s for the disk to take the last of them.
- The first run starts at the floor, and a later one at the depth of the newest history entry.

Busy answers:
- A 429 is a busy answer even if its client has left, or its body is lost and the client gets 502.
- Its cut waits until the last cut has been in force for the current `window_ms`, and until then the
  depth stays as it is. A sweep doesn't restart that wait, but a restart forgets the last cut.
- At the floor, its window runs to its end and leaves the depth alone.
- It belongs to the window that it finishes in, as a sample does. So one that comes while a cut or
  new settings wait only counts in `/status`.
- If new settings drop its window, any cut is by their factor and floor. If a sweep drops its window
  before its cut is due, the cut is dropped.
- An entry's `busy` is true for every cut of a window with a busy answer, even if its p99 was over the
  target too. The entry and the log line for such a cut have the samples of the window so far.

Sweeps:
- Ids count up from 1. A sweep with no label has a null one, but a request that gives null for any
  field, or has no body, gets 400. A bad request gets 400 even while another sweep runs.
- A sweep drops the running window, but a waiting cut or waiting settings land first.
- A step sends commands at its depth for `step_ms`, and then holds new ones back until its own have
  all ended. Commands in line keep their order and their time limit.
- A step has reached its depth if that many commands were in flight even once, so one that averaged
  under half of its depth can still qualify. It's judged by the target that was saved at the sweep's
  start.
- A step that was saved without an average, by an older build, needs more load only if it never
  reached its depth.
- Commands are also held back while a step's p99s are worked out, which takes about 0.1 s for each
  million. That time is in no step.
- A cancel, or a change to a setting's value, leaves a sweep `canceled`. A restart leaves it
  `interrupted`. Its finished steps are kept, and an unfinished one isn't. A step is unfinished if
  a shutdown begins during it.
- However a sweep ends, the depth returns only once the commands in flight fit. A new window then
  begins.
- Neither a sweep's moves nor its commands appear in history. Its commands do count in the sliding
  p99.
- Only the newest 100 sweeps are kept, and each is shown as it's saved. A slow or failing disk
  doesn't hold up the steps or the return to tuning, but the sweep reads as `running` until its end
  is saved.
- A cancel takes effect once it's saved, so on a full disk it can fail. A canceled sweep can still
  gain steps that had finished.

The page:
- It marks its figures as old while it can't follow the server, and keeps trying. If the server goes
  silent, that takes up to 15 s.
- Its settings form sends only the fields that were edited. After Apply, the others show what's
  saved, even if the edits were refused. It takes no more edits until the reply has come.
- Its Cancel button cancels the sweep that it's showing, whoever started it.
