# Notes

## Rules that must always hold
1. We never have more commands in flight to the device than the current depth, even during or after
   a sweep.
2. Depth stays between the floor and the ceiling, and is never zero, even during or after a sweep.
3. Depth is cut at most once per window, however many slow commands or busy answers finish in it. So
   any two cuts in a run are at least `window_ms` apart. A sweep's moves aren't cuts.
4. A window's p99 is the smallest sample that at least 99 percent of its samples don't exceed.
5. At the end of a window with no busy answer, depth goes up by one if the p99 is under the target,
   and is cut by the factor if it's over. A busy answer calls for that cut, whatever the p99 is.
6. A command reaches the device at most once and unchanged, and its client gets the device's answer.
7. Every command sent during a sweep's finished step counts in that step exactly once, and no other
   command does.
8. A sweep's recommended depth is the smallest qualifying one within 5 percent of the best
   qualifying throughput.
9. A window in which the device answered busy never raises the depth.
10. Only a 429 from the device counts as busy, and each counts once in `/status`.
11. We never have more connections open to the device than the highest depth since we started.
12. At a shutdown, every command that was never sent gets 503.
13. A window's busy answer outlasts new settings, and cuts are still at least a window apart.

## Other rules
Commands:
- The device is one HTTP endpoint that takes a command as a JSON POST. We look only at a command's
  `op`, so `{"op":"read","OP":"format"}` is sent, though a device that ignores case could misread it.
- Commands wait in the order that they came. One whose client leaves is dropped from the line, but
  keeps its place if it's already at the device.
- A lower depth doesn't close the connections that it leaves idle. A later command closes them.
- A command stops being in flight when its call times out or its connection breaks, or at a restart.
  The device may still be working on it, and then has more than the depth.
- A shutdown goes on sending commands for 8 s. Any that are in line then get 503, with the code
  `shutting_down`. It waits for those at the device, passes their answers on, and exits with 0.
- The log says `queue_timed_out` only of a command that waited its whole 30 s in line, and
  `client_left` of one whose client left first.
- Only the device's status and body are passed back. A body that it doesn't label as
  application/json is sent as application/octet-stream. A status outside 200 to 599 is an error.
- An answer that ends only by the connection closing is passed on as whole, as HTTP says. So if such
  a device dies halfway through a read, the client gets 200 and half of the data.

Tuning:
- A window is a length of time, and not a count of commands.
- Latency runs from sending a command to the end of the device's answer, even if that's a refusal of
  a command that it hasn't read. Time in line isn't counted.
- A command that fails, or gets a status other than 2xx, is a sample only if it took longer than the
  target. So quick failures alone never raise the depth, but nor do they stop the successes among
  them from raising it, unless one is a 429.
- A command counts in the window that it finishes in, even if it was sent before a cut. So one burst
  can cut the depth in every window until it has drained, and the depth can rise while commands hang.
- A cut rounds down. A window with no samples, or with a p99 exactly on the target, changes nothing
  unless it had a busy answer.
- A cut or a lower ceiling holds new commands back at once, and changes the depth in one step when
  those in flight fit. No window runs while it waits. The next begins when it lands.
- New settings drop the window that's running and begin another, so changing them more often than
  once a window stops all tuning by the p99. If the depth is outside the new bounds it moves to the
  nearer one, and that doesn't count as a cut. Settings that are still waiting for commands to finish
  are replaced by newer ones.
- History has an entry for each window with samples, each cut for a busy answer and each change of
  settings, and keeps the newest 100,000. If the disk fails, tuning goes on, and the log says that
  entries were lost. A shutdown waits up to 5 s for the disk to take the last of them.
- The first run starts at the floor, and a later one at the depth of the newest history entry.

Busy answers:
- A 429 from the device is a busy answer, even if its client has left, or its body is lost and the
  client gets 502.
- It ends its window with a cut, at once or as soon as the last cut has been in force for the current
  `window_ms`. Until then the depth stays as it is. That's counted from the last cut even if new
  settings or a sweep have come since, but a restart forgets it.
- At the floor, its window runs to its end and leaves the depth alone.
- It belongs to the window that it finishes in, as a sample does. So one that comes while a cut or
  new settings wait, or whose command a sweep sent, only counts in `/status`.
- If new settings drop its window, the window that they begin counts as having had it, and any cut is
  by their factor and floor. If a sweep drops its window before its cut is due, the cut is dropped.
- An entry's `busy` is true for every cut of a window with a busy answer, even if its p99 was over the
  target too. At the floor, it's true only if the depth would otherwise have risen.
- The entry and the log line for such a cut have the samples of the window so far, and the line ends
  in `busy=1`.

Sweeps:
- Ids count up from 1. A sweep with no label has a null one, but a request that gives null for any
  field, or has no body, gets 400. A bad request gets 400 even while another sweep runs.
- One sweep runs at a time. It pauses tuning and drops the running window, but a waiting cut or
  waiting settings land first.
- A step begins with nothing in flight, sends commands at its depth for `step_ms`, and then holds new
  ones back until its own have all ended. Commands in line keep their order and their time limit.
- A step has reached its depth if that many commands were in flight even once. A command that's
  never sent, as when it times out in line, isn't one of its failures.
- A step that averaged under half of its depth can still qualify. A step that was saved without an
  average, by an older build, needs more load only if it never reached its depth.
- Commands are also held back while a step's p99s are worked out, which takes about 0.1 s for each
  million. That time is in no step.
- A step qualifies if it reached its depth, completed something, had no failures, and has a p99 at or
  under the target that was saved at the sweep's start. Only a sweep that's done recommends a depth,
  and that changes no setting.
- A cancel, or a change to a setting's value, leaves a sweep `canceled`. A restart leaves it
  `interrupted`. Its finished steps are kept, and an unfinished one isn't. A step is unfinished if
  a shutdown begins during it.
- However a sweep ends, the depth returns to where tuning left it, or to the nearer bound, once the
  commands in flight fit. A new window then begins.
- A sweep's moves are logged. Neither they nor its commands appear in history or affect tuning, even
  if a command outlasts the sweep. Its commands do count in the sliding p99.
- The newest 100 sweeps are kept, and each is shown as it's saved. A slow or failing disk doesn't
  hold up the steps or the return to tuning, but the sweep reads as `running` until its end is saved.
  A cancel takes effect once it's saved, and the sweep can then still gain steps that had finished.

The page:
- It marks its figures as old while it can't follow the server, and keeps trying. If the server goes
  silent, that takes up to 15 s.
- Its settings form sends only the fields that were edited. After Apply, the others show what's
  saved, even if the edits were refused. It takes no more edits until the reply has come.
- Its Cancel button cancels the sweep that it's showing, whoever started it.
