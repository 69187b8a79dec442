# Reviews

## 2027-01-07, at b860a15

I ran the built program against scripted devices on real sockets, and against one written with Go's
net/http. I tried the busy ticket's cases but the fourth, every status from 200 to 599, answers that
were cut short or stalled, odd and largest commands, the edges of the settings, another site's
requests, and 4,000 clients at once. I tried shutdowns and kills while busy, older data, a store
that was cut short or linked, and two servers on one store. In 170,000 commands mixed with random
429s, clients that left, and three engineers changing settings and sweeping, no command was repeated
or got a wrong answer, the busy count was exact, and cuts stayed a window apart. I read the page's
script and fetched its markup, but didn't run it in a browser.

### Bugs

**1. A quick refusal of a large write is noticed late, and the depth rises meanwhile.**

Input: stand at depth 20, with the other settings at their defaults. Send a read every 20 ms, which
the device answers in 1 ms. Then send one write of 1 MiB, `{"op":"write","data":"AAA…"}` with
1,398,104 `A`s. As soon as the device has that request's headers, it sends a whole 429, with
`content-length`, `connection: close` and `{"error":"queue full"}`. It reads no more, and closes
the connection later.

Right answer: the client gets the 429 at once, and the depth is 10 within a second. The ticket wants
the cut "as soon as possible", and a window in which the device answered busy must never raise the
depth (NOTES.md, rule 9). Latency runs "to the end of the device's answer", so this quick refusal
isn't a sample.

What it did:

| The device closes | The client's 429 comes after | Depth | The cut's `p99_us` |
|-|-|-|-|
| after 2 s | 2.0 s | rises from 20 to 22, then is cut to 11 | 2,001,726 |
| after 60 s | 29.75 s | rises from 20 to 49, then is cut to 24 | 29,751,009 |

An ordinary device shows it too. Take a Go net/http handler that answers 429 without reading the
body, and send it just that write, or one with 700,000 `A`s. curl gets the answer in under 1 ms.
Through the proxy it took 0.5 s every time, and history recorded a p99 of about 501,000 µs. With
300,000 `A`s the answer came at once, and there was no sample.

Other refusals are affected as well. When that handler answers 507, one such write cut the depth
from 20 to 10 for a p99 of 501,260 µs. A quick failure should change nothing, as it did for a small
write.

### Gaps for the owner to decide

NOTES.md or README.md names each of these, so I don't count them as bugs. I saw each one, and each
could hurt a user.

1. **A second busy answer can be forgotten.** With 3 s windows, one 429 cut the depth from 20 to 10.
   Another came 0.1 s later, and then `target_us` was changed. Its cut never came, and the next
   window raised the depth to 11. This goes with the open question in NOTES.md.
2. **The device can have more than the depth.** At depth 4, four commands timed out while it was
   still working on them, and it then had 8.
3. **The depth rises while commands hang.** With 15 stuck for 10 s among quick reads, it went from
   20 to 30.
4. **A waiting cut can stop every client for 30 s.** At depth 20 with 12 commands stuck, one 429
   held the next read back for 29.8 s. Their timeouts then cut the depth again, to 5.
5. **One slow burst causes many cuts.** With 200 ms windows, 64 commands that were sent together and
   finished over 3 s took the depth from 64 to 2.
6. **Frequent changes of settings stop tuning.** With one every 0.4 s, the depth stayed at 20 though
   every command took 40 times the target.
7. **Half a read can pass as a success.** A device that gave no length and closed after
   `{"data":"ab` got its client a 200 with just that.
8. **A shutdown says that unsent commands may have run.** Of 20 commands, 11 never reached the
   device, and got 504 rather than 503.
9. **`{"op":"read","OP":"format"}` reaches the device,** which may take it for a format if it ignores
   case.
10. **A restart allows two cuts in one window.** With 60 s windows, a 429 on each side of a restart
    took the depth from 20 to 5 within a second.

These aren't named anywhere, but take a crash or a device that breaks HTTP's rules:
- A `ceiling` of 4 was answered with 202, and the server was then killed. It restarted at depth 4,
  but history has no entry for that change, and its newest entry says 20.
- A device's 206 with an empty body reaches the client as 500.
- An answer that's gzipped, though the proxy didn't ask for that, reaches the client still
  compressed, labeled as JSON and with no `content-encoding`.
