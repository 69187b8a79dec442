# Notes

## Open questions
- **What does the device speak?** SPEC.md doesn't say. We assume one HTTP endpoint that takes a
  command as a JSON POST, and look only at the command's `op`. A device that ignores the case of
  names could take `{"op":"read","OP":"format"}` for a format. Should we refuse that?
- **Does the device always say how long its answer is?** An answer that ends only by the connection
  closing is passed on as whole, as HTTP says. So if such a device dies halfway through a read, the
  client gets 200 and half of the data. We could answer 502 instead, but then to all of its answers.
- **Is a command still in flight once we've given up on it?** We say no, and free its place when its
  call times out or its connection breaks, or at a restart. The device may still be working on it,
  and then has more than the depth. Keeping the place would let lost commands block the queue.
- **What happens to a cut while more commands are in flight than the new depth?** They can't be
  recalled, so cutting at once would break rule 1. We hold new commands back at once, and change
  the depth in one step when enough have finished. A lower ceiling waits in the same way.
- **Is a window a time or a count?** We take it as a time, since SPEC.md has any number of commands
  finishing in one.
- **Should a slow command that was sent before a cut count after it?** We count it in the window
  that it finishes in. So one burst can cut the depth in every window until it has drained, as far
  as the floor. And commands that hang don't count yet, so the depth can rise while they do. We
  could instead ignore commands sent before the last cut, and count overdue ones as slow.
- **Should new settings drop the window that's running?** We drop it, since its samples were taken
  under the old ones. So a script that changes them more often than once a window stops all tuning.
  We could instead keep the window unless the depth or the window's length changes.

## Rules that must always hold
1. We never have more commands in flight to the device than the current depth.
2. Depth stays between the floor and the ceiling, and is never zero.
3. Depth is cut at most once per window, however many slow commands finish in it.
4. A window's p99 is the smallest sample that at least 99 percent of its samples don't exceed.
5. At the end of a window, depth goes up by one if the p99 is under the target, and is cut by the
   factor if it's over.
6. A command reaches the device at most once and unchanged, and its client gets the device's answer.

## Other rules
- Commands wait in the order that they came. One whose client leaves is dropped from the line, but
  keeps its place if it's already at the device.
- A shutdown goes on sending commands for about 8 s, and waits for those at the device. Any that are
  still in line then get 504, though they weren't sent, and the exit code is 143.
- Only the device's status and body are passed back. A body that it doesn't label as
  application/json is sent as application/octet-stream. A status outside 200 to 599 is an error.
- Latency runs from sending a command to the end of the device's answer. Time in line isn't counted.
- A command that fails, or gets a status other than 2xx, is a sample only if it took longer than the
  target. So a device that refuses quickly isn't sent more.
- A cut rounds down. A window with no samples, or with a p99 exactly on the target, changes nothing.
- No window runs while a cut waits for commands to finish. The next begins when the cut lands.
- New settings drop the window that's running and begin another. If the depth is outside the new
  bounds it moves to the nearer one, and that doesn't count as a cut. Settings that are still
  waiting for commands to finish are replaced by newer ones.
- History has an entry for each window with samples and for each change of settings, and keeps the
  newest 100,000. If the disk fails, tuning goes on, and the log says that entries were lost. A
  shutdown waits up to 5 s for the disk to take the last of them.
- The page marks its figures as old while it can't follow the server, and keeps trying. If the
  server goes silent, that takes up to 15 s.
- The page's form sends only the fields that were edited. After Apply, the others show what's saved,
  even if the edits were refused. It takes no more edits until the reply has come.
- The first run starts at the floor, and a later one at the depth of the newest history entry.
