# Reviews

## 2027-01-08, at b14cf1f

Two bugs, both seen on the built program. I found none in ordering, priorities, late answers, arithmetic, trails or conflict counts.

### Bug 1. Mods that stop reading can freeze deadlines for 30 s, and get healthy mods disconnected

**Input.** Start with `STET_MEMORY=128M`. Every request is within README.md's limits.

1. 100 mods observe `hit`, and then read nothing more. `e0` to `e7` edit `hit`, and read and answer at once.
2. `haggler` edits `price`, and never answers.
3. `shop` publishes `{"price":1}` to `price`, with `"deadline_ms":500`.
4. `game` publishes one field of 60,000 characters to `hit`, with `"deadline_ms":1000`. Each editor sets it to another 60,000 characters, so the outcome is about 1 MB.
5. Once `game` has its outcome, do steps 3 and 4 again.

**Right answer.** `e7` gets `ok`, `game` gets its outcome at once, and `shop` gets its own after 500 ms. If memory is short, observers get `too_slow`, or a request is refused as `out_of_memory`. Rules 6 and 8 in NOTES.md say that a mod that stops reading never stops the timer, or costs a mod that's up to date its connection.

**What it did,** in three runs of three. At the second event, `e7`'s connection was reset, with no reply and no goodbye. `game` and `shop` each waited 30.1 s for an outcome. The log had `task stopped: Memory` 20 times.

Other sizes show it too:

| `STET_MEMORY` | Input | What it did |
|-|-|-|
| 64M | As above, with 20 observers | `e7` was reset at the 18th event. With 10 observers, 30 events went well. |
| 1G | As above, with 800 observers | `e7` and `game` were both reset at the second event. |
| 64M | 120 editors that don't read. `game` publishes 60,000 characters with `"deadline_ms":1`, and waits for each outcome. | The 13th outcome took 27 s, where the deadlines add up to 0.12 s. The timer logged `couldn't do background work` 30 times. With 250 editors at 128M, it took 29 s. |
| 64M | 120 observers that don't read, no editors, and the same `game` | `game`, which had read everything, lost its connection after 274 events. |

### Bug 2. When a mod closes its connection, requests that it had already sent are silently dropped

**Input.** `ward` edits `hit`. `game` publishes `{"damage":40}` three times, with `"deadline_ms":60000`. `ward` reads all three turns, sends these lines, and closes its socket in the ordinary way, as a mod does when it exits:

    {"type":"amend","event":1,"adjust":{"damage":{"max":30}}}
    {"type":"amend","event":2,"adjust":{"damage":{"max":30}}}
    {"type":"amend","event":3,"adjust":{"damage":{"max":30}}}

**Right answer.** All three end at 30, as `amended`. Each answer was in turn, in time, and sent before `ward` left, and `strace` shows the broker receiving all three in one read. README.md lets such an answer be refused only for its size, its adjustment or memory.

**What it did,** in 30 runs of 30, whether the lines went in one write or in three. Events 1 and 2 ended at 30. Event 3 ended at **40**, with an empty trail and the verdict `left`. Nothing was logged.

Cancels and publishes are lost in the same way. Of 20 cancels, 18 were ignored and their events went ahead. Of 200 publishes, an observer saw 2. Nothing is lost if the mod waits for its replies, or shuts only its sending side and reads to the end.

### For the owner to decide

Each of these is allowed by README.md or NOTES.md. I tried them, and they could hurt a user.

- **One unrelated mod can undo a cap's priority.** `ward` at -100 and `zeal` run as `zeal`, `ward`. Then `audit` subscribes with `"after":["ward"]` and no priority, and they run as `ward`, `audit`, `zeal`. That's the order that the ticket set out to prevent, and `ward` isn't told. If the newcomer is named `zz-audit`, they run as `zeal`, `ward`, `zz-audit`, so names still decide. This is the open question in NOTES.md. Moving `audit` down would honor its declaration and keep the cap behind `zeal`.
- **The largest topic pauses the others.** With 256 editors that each name 128 mods, a `subscribe` took 47 ms. When they all sent one at once, a `publish` to another topic waited 7.7 s. The default deadline is 100 ms.
- **Too many fights hide each other.** With 4096 pairs fighting in rotation, the report listed all of them. With 4097 it was empty, and gave no sign that it had forgotten any.
- **A stranger can take a departed publisher's name,** and is then sent the outcomes of its open events.

### What else I tried

- 30,000 random steps against a model written for this review: subscribes with priorities and declarations, circles, departures, amendments, cancels, conflicts and the report. They all agreed.
- Odd text and numbers: spellings of `priority`, repeated members, half a surrogate pair, bad UTF-8, 30-digit exponents, 60,000-digit numbers, and each side of the limits on a line, on nesting and on a number's range.
- A flood of 400,000 publishes beside a 50 ms deadline, which was met within 2 ms. And 15,000 mods that came and went, with no growth in memory.
- Memory full of open events whose editor then crashes or is late, a slow reader, a mod that's silent for 75 s, one that's partway through a line while another is cut off, and a shutdown with an event open.
