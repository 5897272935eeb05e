# Notes

## Open questions
None.

## Rules that must always hold
1. My mod runs before the mods that it said it precedes, and after those that it said it follows.
2. A declaration that closes a circle is refused and changes nothing. No other is refused as circular.
3. An answer that comes late, or out of turn, changes nothing.
4. Replaying the trail on the original event gives exactly the event that observers received, and each change names the mod that made it.
5. Every observer gets the same outcome for an event, once.
6. A mod that hangs, crashes or stops reading holds an event up for no longer than its deadline.
7. Mods are reported as fighting if, and only if, one has repeatedly overwritten the other. No pair is forgotten until more than 4096 have clashed.
8. What one mod leaves unread never stops the timer, or costs a mod that's up to date its connection.
9. A mod that only builds on a number is never reported as overwriting. In an event that isn't canceled, every mod whose change is discarded is counted as overwritten.
10. An adjusted change's `to` is exactly what its `by` gives on its `from`.
11. A refused amendment changes no field, even one that it rightly set or adjusted.
12. A topic on which nobody gives a priority runs in the order that names and declarations alone give.
13. A refused `subscribe` leaves the mod's priority as it was.
14. Every whole request that reaches the broker before my mod closes its connection is handled, in order, as if it had stayed.
15. My editor's priority gives way only to one that's at least as far from 0.
16. When memory is short, deadlines still fire, every accepted event gets its outcome, and a mod that's up to date keeps its connection and gets its messages.

## Other rules
- Declarations belong to one topic, and may name mods that are absent. If one editor precedes an absent mod and another follows it, they run in that order, and a circle through it is refused.
- When an editor leaves, the rest keep their order until an editor next subscribes. But if it ran behind a lower priority or ahead of a higher one, they're placed afresh at the topic's next `publish` or `subscribe`, so that nobody stays moved for a declaration that's gone.
- A `priority` with an exponent, such as `1e2`, is a bad request, as a `deadline_ms` is. So is `null`.
- An event keeps the order that stood when it was published. An editor that leaves loses its turn at once, even if it comes back. If it leaves just as its deadline passes, its verdict may be `left` or `late`.
- An outcome goes to whoever is observing when the event settles, and to whoever then has its publisher's name. An event outlives its publisher.
- Events don't wait for each other, so an editor may publish during its turn, and outcomes may arrive out of order.
- A turn's time runs from when the broker queues it until the broker reads the answer. An answer exactly at the deadline is late, and so is any answer to a settled event.
- `too_late` and `not_your_turn` come before `not_a_number` and `out_of_range`, and the refusals for size come after. After one of those last three kinds, the editor may answer again within the same deadline.
- A field's value is replaced whole, and null is a value like any other. Numbers are passed on with their digits as written.
- An adjustment's numbers are judged by value, so `2.0` is a right `places`, and `0e99` is in range and is a `times` of zero.
- A `by` has its numbers as they were written, and its members in the order that they apply. All of its JSON counts toward the trail's 1 MiB.
- Setting or adjusting a field to an equal value, such as 1 for 1.0, or removing an absent one, isn't a change, and so discards nothing. An amendment with no changes is a pass.
- A change that discards overwrites each earlier change to that field in the event, back to and including the last that discarded. Their conflicts are sent in the order that those changes were made. Canceled events don't count.
- A cancel is final: no later editor can undo it.
- `out_of_memory` comes before any other reason for a refusal.
- A mod that's dropped as `too_slow`, or at a shutdown, may have requests that are never carried out.
- Conflict counts outlast the mods' connections. The broker remembers the 4096 pairs that clashed most recently, and 16 fields for each.
- An unknown member in a request is a bad request.
- A mod may be silent forever once it has said hello. It's dropped if a write to it is blocked for 30 s, or if it's silent for 60 s before its hello or partway through a line.
- A mod is out of its topics as soon as the broker stops reading from it. It keeps its name for up to 5 s more, while its last messages are written. If it doesn't read them by then, its last line may be cut short, with no goodbye.
- A shutdown drops unsettled events, and event numbers start again from 1.
- Known limit: if more than 4096 pairs fight in rotation, each is forgotten before its third event, and none is reported.
- Known limit: the largest topic pauses the others. With 256 editors that each name 128 mods, a `subscribe` stops the broker for about 40 ms, and for 11 s if they all send one at once. It can take twice that if one has a negative priority. A `publish` that places the editors afresh costs as much as a `subscribe`. Deadlines run meanwhile.
