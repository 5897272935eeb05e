# Notes

## Open questions
None.

## Rules that must always hold
1. My mod runs before the mods that it said it precedes, and after those that it said it follows.
2. A declaration that closes a circle is refused. No other is refused as circular.
3. My editor's priority gives way only to one that's at least as far from 0.
4. A refused request changes nothing: no order, no priority, and no field, even one that it rightly set or adjusted.
5. An answer that comes late, or out of turn, changes nothing.
6. Replaying the trail on the original event gives exactly the event that observers received, and each change names the mod that made it.
7. An adjusted change's `to` is exactly what its `by` gives on its `from`.
8. Every observer gets the same outcome for an event, once.
9. Mods are reported as fighting if, and only if, one has repeatedly overwritten the other. Building on a number never counts as that, and discarding another mod's change always does, unless the event is canceled. No pair is forgotten until more than 4096 have clashed.
10. Even when mods hang, crash or stop reading, or memory is short, no mod holds an event up past its deadline, every accepted event gets its outcome, and a mod that's up to date keeps its connection and gets its messages.
11. Every whole request that reaches the broker before my mod closes its connection is handled, in order, as if it had stayed.

## Other rules
### Order
- Declarations belong to one topic. A circle is refused even if it goes through a mod that's absent.
- When an editor leaves, the rest keep their order until an editor next subscribes. But if it ran behind a lower priority or ahead of a higher one, they're placed afresh at the topic's next `publish` or `subscribe`.

### Events and turns
- An editor that leaves loses its turn at once, even if it comes back. If it leaves just as its deadline passes, its verdict may be `left` or `late`.
- An outcome goes to whoever is observing when the event settles.
- Events don't wait for each other, so an editor may publish during its turn, and outcomes may arrive out of order.
- A turn's time runs from when the broker queues it until the broker reads the answer. An answer exactly at the deadline is late, and so is any answer to a settled event.

### Changes and conflicts
- A field's value is replaced whole, and null is a value like any other. Numbers are passed on with their digits as written.
- An adjustment's numbers are judged by value, so `2.0` is a right `places`, and `0e99` is in range and is a `times` of zero.
- A `by` has its numbers as they were written, and its members in the order that they apply. All of its JSON counts toward the trail's 1 MiB.
- Setting or adjusting a field to an equal value, such as 1 for 1.0, or removing an absent one, isn't a change, and so discards nothing. An amendment with no changes is a pass.
- When one change overwrites several, their conflicts are sent in the order that those changes were made.
- Conflict counts outlast the mods' connections. The broker remembers 16 fields for each pair.

### Refusals and bad requests
- `out_of_memory` comes before any other reason for a refusal. Next come `too_late` and `not_your_turn`, then `not_a_number` and `out_of_range`, and last the refusals for size. After a refusal for size, the editor may answer again within the same deadline.
- A `priority` or a `deadline_ms` with an exponent, such as `1e2`, is a bad request. So is a `priority` of `null`, and an unknown member in any request.

### Connections
- A mod may be silent forever once it has said hello. It's dropped if a write to it is blocked for 30 s, or if it's silent for 60 s before its hello or partway through a line.
- A mod is out of its topics as soon as the broker stops reading from it. It keeps its name for up to 5 s more, while its last messages are written. If it doesn't read them by then, its last line may be cut short, with no goodbye.
- A mod that's dropped as `too_slow`, or at a shutdown, may have requests that are never carried out.
- A shutdown drops unsettled events, and event numbers start again from 1.
