# Reviews

Bugs 1 and 2 and gaps 1, 8 and 12 have since been fixed, and the owner has settled gap 11 as built.

## 2027-01-07, at b860a15

I ran the built program against scripted devices on real sockets, and against one written with Go's
net/http. I tried the busy ticket's cases but the fourth, every status from 200 to 599, answers that
were cut short or stalled, odd and largest commands, the edges of the settings, another site's
requests, and 4,000 clients at once. I tried shutdowns and kills while busy, older data, a store
that was cut short or linked, and two servers on one store. In 170,000 commands mixed with random
429s, clients that left, and three engineers changing settings and sweeping, no command was repeated
or got a wrong answer, the busy count was exact, and cuts stayed a window apart. I read the page's
script and fetched its markup, but didn't run it in a browser.

### Bugs

**1. A quick refusal of a large write is noticed late, and the depth rises meanwhile.**

Input: stand at depth 20, with the other settings at their defaults. Send a read every 20 ms, which
the device answers in 1 ms. Then send one write of 1 MiB, `{"op":"write","data":"AAA…"}` with
1,398,104 `A`s. As soon as the device has that request's headers, it sends a whole 429, with
`content-length`, `connection: close` and `{"error":"queue full"}`. It reads no more, and closes
the connection later.

Right answer: the client gets the 429 at once, and the depth is 10 within a second. The ticket wants
the cut "as soon as possible", and a window in which the device answered busy must never raise the
depth (NOTES.md, rule 9). Latency runs "to the end of the device's answer", so this quick refusal
isn't a sample.

What it did:

| The device closes | The client's 429 comes after | Depth | The cut's `p99_us` |
|-|-|-|-|
| after 2 s | 2.0 s | rises from 20 to 22, then is cut to 11 | 2,001,726 |
| after 60 s | 29.75 s | rises from 20 to 49, then is cut to 24 | 29,751,009 |

An ordinary device shows it too. Take a Go net/http handler that answers 429 without reading the
body, and send it just that write, or one with 700,000 `A`s. curl gets the answer in under 1 ms.
Through the proxy it took 0.5 s every time, and history recorded a p99 of about 501,000 µs. With
300,000 `A`s the answer came at once, and there was no sample.

Other refusals are affected as well. When that handler answers 507, one such write cut the depth
from 20 to 10 for a p99 of 501,260 µs. A quick failure should change nothing, as it did for a small
write.

### Gaps for the owner to decide

NOTES.md or README.md names each of these, so I don't count them as bugs. I saw each one, and each
could hurt a user.

1. **A second busy answer can be forgotten.** With 3 s windows, one 429 cut the depth from 20 to 10.
   Another came 0.1 s later, and then `target_us` was changed. Its cut never came, and the next
   window raised the depth to 11. This goes with the open question in NOTES.md.
2. **The device can have more than the depth.** At depth 4, four commands timed out while it was
   still working on them, and it then had 8.
3. **The depth rises while commands hang.** With 15 stuck for 10 s among quick reads, it went from
   20 to 30.
4. **A waiting cut can stop every client for 30 s.** At depth 20 with 12 commands stuck, one 429
   held the next read back for 29.8 s. Their timeouts then cut the depth again, to 5.
5. **One slow burst causes many cuts.** With 200 ms windows, 64 commands that were sent together and
   finished over 3 s took the depth from 64 to 2.
6. **Frequent changes of settings stop tuning.** With one every 0.4 s, the depth stayed at 20 though
   every command took 40 times the target.
7. **Half a read can pass as a success.** A device that gave no length and closed after
   `{"data":"ab` got its client a 200 with just that.
8. **A shutdown says that unsent commands may have run.** Of 20 commands, 11 never reached the
   device, and got 504 rather than 503.
9. **`{"op":"read","OP":"format"}` reaches the device,** which may take it for a format if it ignores
   case.
10. **A restart allows two cuts in one window.** With 60 s windows, a 429 on each side of a restart
    took the depth from 20 to 5 within a second.

These aren't named anywhere, but take a crash or a device that breaks HTTP's rules:
- A `ceiling` of 4 was answered with 202, and the server was then killed. It restarted at depth 4,
  but history has no entry for that change, and its newest entry says 20.
- A device's 206 with an empty body reaches the client as 500.
- An answer that's gzipped, though the proxy didn't ask for that, reaches the client still
  compressed, labeled as JSON and with no `content-encoding`.

## 2027-01-07, second review, at 4a42035

I ran the built program on four cores, and looked where the first review didn't:
- Devices that limit their connections, redirect, send 1xx answers or give `retry-after`. Paths and
  queries in `DEVICE_URL`, and one proxy in front of another.
- The busy ticket's fourth case, the sweep ticket's cases 1, 2, 4 and 5, and 104 sweeps in a row.
- A disk that fills and recovers, a data folder that's removed while in use, and a paused process.
- 20 minutes of 10 ms windows. History kept just 100,000 entries, which paged with no gap, and a
  restart on them took 0.1 s.
- 1,000 clients with 1 MiB writes, pipelined commands, repeated names in a command, and a sweep
  that's started twice with one `idempotency-key`.

I didn't try a device behind HTTPS, or run the page's script.

### Bugs

**2. A device that limits its connections gets 30 s stalls, and a sweep names the wrong depth.**

Input: a Go net/http device that answers in 2 ms and serves 8 connections at once, leaving more in
its accept queue, as one with a worker for each connection does. With the default settings, 32
clients each keep one read outstanding. Sweep `{"depths":[1,2,4,8]}`.

Right answer: no command fails, the sweep takes 8 s, and it recommends 8. No step is deeper than the
device can serve, and 8 clients that call it directly get about 3,000 answers a second, none slower
than 4 ms. The proxy gives that answer too if it's held to one core by `taskset -c 0`.

What it did, in both of two runs: the sweep took 64 s, and recommended **2**, with `needs_more_load`
false. 11 commands got 504, and over 50 got 503 after waiting 30 s in line.

| Depth | Per second, on one core | Per second, on four | Failed, on four |
|-|-|-|-|
| 1 | 421 | 419 | 0 |
| 2 | 816 | 824 | 0 |
| 4 | 1,593 | 54 | 2 |
| 8 | 3,009 | 0 | 8 |

Against a device with no limit, the proxy held 4 connections open at depth 1, 14 at depth 4 and 25
at depth 8. They were all still open after 5 s with no traffic. Neither README.md nor NOTES.md says
that a device has to take more connections than the depth.

It shows without a sweep too:
- The smallest case is Python's plain `http.server.HTTPServer` with `protocol_version = "HTTP/1.1"`,
  which serves one connection at a time. Set `ceiling` to 1, and send four writes one after another,
  each on a new connection, as curl does. They got 200, 504, 200 and 504, and each 504 took 30 s
  though the device was idle. The second write then ran, after its client had given up. Which ones
  stall varies between runs. On one core, all four got 200 within 3 ms.
- Tuning with a `ceiling` of 8 against the Go device, 18 commands got 504 in 70 s. History showed a
  healthy p99 under 3 ms at depth 8, while throughput was about 800 a second.
- If the device answers 429 on any connection beyond its eighth, the depth saws between 1 and 3.
  On one core it reaches its ceiling of 8 and stays there, with no 429.

### Gaps for the owner to decide

NOTES.md gives the rule behind each of these, so I don't count them as bugs. I saw each one.

11. **A device that refuses quickly with 503 is sent more.** With 32 clients, a device that holds 8
    and a 50 ms target, the depth rose to 30 in 30 s, and 76 percent of the commands were refused.
    The ticket leaves such failures as they were, but NOTES.md says "a device that refuses quickly
    isn't sent more", which holds only if it refuses everything or answers 429.
12. **One burst hides that a sweep had too few clients.** With 2 steady clients and one burst of 32
    reads in each step, a sweep of 1, 2, 8 and 32 recommended 2, with `needs_more_load` false. With
    32 steady clients it recommended 32, at 12 times the throughput.
13. **On a full disk, a sweep can't be canceled.** The cancel got 507, and so did a `ceiling` of 4.
    The sweep went on to depth 64.

These aren't named anywhere, but an owner could accept them:
- Other clients' large commands add to a read's latency. With 16 clients each writing 256 KiB as a
  JSON list of numbers, `read_p99_us` was about 4,100. It was about 1,400 when those writes reached
  the same device through a second proxy. With 1 MiB writes in base64, it was 1,200 against 930.
- A client that closes its sending side after its command, and waits for the answer, is taken to
  have left. In all of 20 tries it got 504 at once, and the command wasn't sent.
