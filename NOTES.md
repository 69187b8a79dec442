# Notes

## Open questions
- **What does the device speak?** SPEC.md doesn't say. We assume one HTTP endpoint that takes a
  command as a JSON POST, and look only at the command's `op`.
- **What happens to a cut while more commands are in flight than the new depth?** They can't be
  recalled, so cutting at once would break rule 1. We hold new commands back at once, and change
  the depth in one step when enough have finished. A lower ceiling waits in the same way.
- **Is a window a time or a count?** We take it as a time, since SPEC.md has any number of commands
  finishing in one.
- **Should a slow command that was sent before a cut count after it?** We count it in the window
  that it finishes in. So one spell of overload can cut the depth in two windows running.

## Rules that must always hold
1. The device never has more of our commands in flight than the current depth.
2. Depth stays between the floor and the ceiling, and is never zero.
3. Depth is cut at most once per window, however many slow commands finish in it.
4. A window's p99 is the smallest sample that at least 99 percent of its samples don't exceed.
5. At the end of a window, depth goes up by one if the p99 is under the target, and is cut by the
   factor if it's over.
6. A command reaches the device at most once and unchanged, and its client gets the device's answer.

## Other rules
- Commands wait in the order that they came. One whose client leaves is dropped from the line, but
  keeps its place if it's already at the device.
- A command stops counting as in flight once its call times out or its connection breaks, though the
  device may still be working on it. The same goes for commands sent before a restart.
- Only the device's status and body are passed back. A body that it doesn't label as
  application/json is sent as application/octet-stream.
- Latency runs from sending a command to the end of the device's answer. Time in line isn't counted.
- A command that fails, or gets a status other than 2xx, is a sample only if it took longer than the
  target. So a device that refuses quickly isn't sent more.
- A cut rounds down. A window with no samples, or with a p99 exactly on the target, changes nothing.
- No window runs while a cut waits for commands to finish. The next begins when the cut lands.
- New settings drop the window that's running and begin another. If the depth is outside the new
  bounds it moves to the nearer one, and that doesn't count as a cut. Settings that are still
  waiting for commands to finish are replaced by newer ones.
- History has an entry for each window with samples and for each change of settings, and keeps the
  newest 100,000. If the disk fails, tuning goes on, and the log says that entries were lost. A
  shutdown waits up to 5 s for the disk to take the last of them.
- The page marks its figures as old while it can't follow the server, and keeps trying. If the
  server goes silent, that takes up to 15 s.
- The page's form sends only the fields that were edited. After Apply, the others show what's saved,
  even if the edits were refused. It takes no more edits until the reply has come.
- The first run starts at the floor, and a later one at the depth of the newest history entry.
