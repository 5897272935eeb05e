# Reviews

Bugs 1 to 4 below have been fixed, and so has the cap that a following mod could undo. The scripts in test/ have their inputs.

## 2027-01-08, at b14cf1f

Two bugs, both seen on the built program. I found none in ordering, priorities, late answers, arithmetic, trails or conflict counts.

### Bug 1. Mods that stop reading can freeze deadlines for 30 s, and get healthy mods disconnected

**Input.** Start with `STET_MEMORY=128M`. Every request is within README.md's limits.

1. 100 mods observe `hit`, and then read nothing more. `e0` to `e7` edit `hit`, and read and answer at once.
2. `haggler` edits `price`, and never answers.
3. `shop` publishes `{"price":1}` to `price`, with `"deadline_ms":500`.
4. `game` publishes one field of 60,000 characters to `hit`, with `"deadline_ms":1000`. Each editor sets it to another 60,000 characters, so the outcome is about 1 MB.
5. Once `game` has its outcome, do steps 3 and 4 again.

**Right answer.** `e7` gets `ok`, `game` gets its outcome at once, and `shop` gets its own after 500 ms. If memory is short, observers get `too_slow`, or a request is refused as `out_of_memory`. Rules 6 and 8 in NOTES.md say that a mod that stops reading never stops the timer, or costs a mod that's up to date its connection.

**What it did,** in three runs of three. At the second event, `e7`'s connection was reset, with no reply and no goodbye. `game` and `shop` each waited 30.1 s for an outcome. The log had `task stopped: Memory` 20 times.

Other sizes show it too:

| `STET_MEMORY` | Input | What it did |
|-|-|-|
| 64M | As above, with 20 observers | `e7` was reset at the 18th event. With 10 observers, 30 events went well. |
| 1G | As above, with 800 observers | `e7` and `game` were both reset at the second event. |
| 64M | 120 editors that don't read. `game` publishes 60,000 characters with `"deadline_ms":1`, and waits for each outcome. | The 13th outcome took 27 s, where the deadlines add up to 0.12 s. The timer logged `couldn't do background work` 30 times. With 250 editors at 128M, it took 29 s. |
| 64M | 120 observers that don't read, no editors, and the same `game` | `game`, which had read everything, lost its connection after 274 events. |

### Bug 2. When a mod closes its connection, requests that it had already sent are silently dropped

**Input.** `ward` edits `hit`. `game` publishes `{"damage":40}` three times, with `"deadline_ms":60000`. `ward` reads all three turns, sends these lines, and closes its socket in the ordinary way, as a mod does when it exits:

    {"type":"amend","event":1,"adjust":{"damage":{"max":30}}}
    {"type":"amend","event":2,"adjust":{"damage":{"max":30}}}
    {"type":"amend","event":3,"adjust":{"damage":{"max":30}}}

**Right answer.** All three end at 30, as `amended`. Each answer was in turn, in time, and sent before `ward` left, and `strace` shows the broker receiving all three in one read. README.md lets such an answer be refused only for its size, its adjustment or memory.

**What it did,** in 30 runs of 30, whether the lines went in one write or in three. Events 1 and 2 ended at 30. Event 3 ended at **40**, with an empty trail and the verdict `left`. Nothing was logged.

Cancels and publishes are lost in the same way. Of 20 cancels, 18 were ignored and their events went ahead. Of 200 publishes, an observer saw 2. Nothing is lost if the mod waits for its replies, or shuts only its sending side and reads to the end.

### For the owner to decide

Each of these is allowed by README.md or NOTES.md. I tried them, and they could hurt a user.

- **One unrelated mod can undo a cap's priority.** `ward` at -100 and `zeal` run as `zeal`, `ward`. Then `audit` subscribes with `"after":["ward"]` and no priority, and they run as `ward`, `audit`, `zeal`. That's the order that the ticket set out to prevent, and `ward` isn't told. If the newcomer is named `zz-audit`, they run as `zeal`, `ward`, `zz-audit`, so names still decide. This is the open question in NOTES.md. Moving `audit` down would honor its declaration and keep the cap behind `zeal`.
- **The largest topic pauses the others.** With 256 editors that each name 128 mods, a `subscribe` took 47 ms. When they all sent one at once, a `publish` to another topic waited 7.7 s. The default deadline is 100 ms.
- **Too many fights hide each other.** With 4096 pairs fighting in rotation, the report listed all of them. With 4097 it was empty, and gave no sign that it had forgotten any.
- **A stranger can take a departed publisher's name,** and is then sent the outcomes of its open events.

### What else I tried

- 30,000 random steps against a model written for this review: subscribes with priorities and declarations, circles, departures, amendments, cancels, conflicts and the report. They all agreed.
- Odd text and numbers: spellings of `priority`, repeated members, half a surrogate pair, bad UTF-8, 30-digit exponents, 60,000-digit numbers, and each side of the limits on a line, on nesting and on a number's range.
- A flood of 400,000 publishes beside a 50 ms deadline, which was met within 2 ms. And 15,000 mods that came and went, with no growth in memory.
- Memory full of open events whose editor then crashes or is late, a slow reader, a mod that's silent for 75 s, one that's partway through a line while another is cut off, and a shutdown with an event open.

## 2027-01-08, second review, at 0f7d770

Two more bugs, both seen on the built program. Unlike bug 1, neither needs a mod that stops reading. Both need memory to be short: I set `STET_MEMORY`, and didn't try to fill a machine without it. The code hasn't changed since the review above, so bugs 1 and 2 still stand.

### Bug 3. An editor that crashes while many small events are open stops the broker until it's restarted

**Input.** Start with `STET_MEMORY=64M`. Every mod reads all that it's sent, and every request is within README.md's limits.

1. `ward` edits `hit` with priority 1, and doesn't answer. `z0` edits `hit`, and passes each turn at once.
2. `haggler` edits `price`, and doesn't answer. `shop` publishes `{"price":1}` to `price`, with `"deadline_ms":10000`.
3. One publisher after another connects, and sends 1024 of the line below, until one is refused as `out_of_memory`. That takes 62 publishers, about 62,700 events and under 2 s.

       {"type":"publish","topic":"hit","fields":{"damage":40},"deadline_ms":60000}

4. `ward` closes its connection.

**Right answer.** `ward` loses its turns at once, every event gets its outcome, and `shop` gets its own after 10 s. The broker then has its memory back. Rule 6 in NOTES.md says that a mod that crashes holds an event up for no longer than its deadline. With 45 publishers, that's what happens.

**What it did,** in six runs of six:

- `z0`'s connection was reset within a second, with no goodbye.
- About 9,000 events got an outcome. The other 53,000 and `shop`'s still had none when I stopped waiting, after 130 to 150 s.
- The log had `task stopped: Memory`, and then `couldn't do background work` over and over.
- It didn't recover. In three of those runs, I then disconnected every mod and waited 20 s. A new mod's `subscribe` and `publish` were both refused as `out_of_memory`.

Other inputs show it too:

| Change to the input | What it did |
|-|-|
| Stop at 55 publishers, so that nothing is refused | 48,000 events were left with no outcome. After every mod had gone, a `publish` to a new topic was accepted. Its editor had 100 ms and didn't answer, and there was no outcome in 10 s. |
| `z0` reads, but doesn't answer | No `hit` had an outcome in 200 s (three runs of three). A new mod's `hello` was met with a reset, and so was a bystander's `unsubscribe`. The log had `task stopped: Panic` about once a second. |
| The same at 1G, with 1025 publishers | No `hit` had an outcome in 100 s, and a new mod's `hello` was met with a reset. |
| 128M, or 256M | 112,000 events were left with no outcome, or 190,000. |

It recovered with events of 1,000 characters, and when `ward` was the only editor.

### Bug 4. One large message disconnects mods that are up to date, and they lose it

**Input.** Start with `STET_MEMORY=128M`. 200 mods observe `hit`, and all are waiting to read. `e0` to `e7` edit `hit`. `game` publishes one field of 60,000 characters, with `"deadline_ms":5000`, and each editor at once sets it to another 60,000. That makes one outcome of about 1 MB, on a broker that's otherwise idle.

**Right answer.** All 200 get the outcome, as rule 5 in NOTES.md says. The event is within every limit, and nothing was refused. README.md's only other answer to short memory is a `too_slow` goodbye.

**What it did,** in three runs of three. 89 observers got the outcome. The other 111 had their connections reset, with no outcome and no goodbye. With 100 observers and three such events, 1 to 8 were reset. At 1G with 1500 observers, 741 were.

A large `report` does the same. At 128M, have 4096 pairs fight over 16 fields each, with 64-character names, so that the report is 5.5 MB. Then have 20 mods ask for it at once. Each should get the report, or be refused as `out_of_memory`. In three runs of three, 9 or 10 were reset with no reply.

The log had `task stopped: Memory` for both. This may share a cause with bug 1, so try these inputs when that's fixed.

### For the owner to decide

- **A cap doesn't stop the largest hits.** `zeal` sets `damage` to 999999999999999, and `ward`'s `{"max":30}` makes it 30. If `zeal` sets `1e15`, or the largest float, as a one-hit-kill mod might, the same cap is refused as `out_of_range`. The hit then goes out uncapped, unless `ward` answers again with a `set`. README.md allows this.
- **Many topics with many editors are slow to join and to leave.** 256 editors that each name two mods took 22 s to join 200 topics. With no declarations and 1024 topics, they took 56 s. When those all disconnected, another mod's request waited 6 s. The known limit in NOTES.md mentions only `subscribe` and `publish`, on the largest topic.
- **A last request with no newline is dropped without a word,** even if the mod shuts only its sending side and reads to the end. A `publish` sent that way got no reply and no `bad_request`.

### What else I tried

- Deadlines on a busy broker: 1000 events waiting on up to 8 hung editors, beside up to 200 mods that publish flat out. No outcome was more than 0.3 s late. An observer beside up to 1000 such publishers was never cut off.
- Memory full of subscriptions, at six sizes from 32M to 256M, and then all of those mods leaving. It recovered each time.
- A minute of new topics, circles, refused adjustments and conflicts, with 23,000 events. The broker ended at 8 MB.
- 35 odd requests, such as members of the wrong type, extra members, a name that's repeated by an escape, and a byte-order mark. Also a request sent a byte at a time, and a bad line in the middle of 700 good ones.
