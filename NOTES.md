# Notes

## Open questions
- **Should mods have to sign in?** The spec doesn't say, so they don't. Anyone who can reach the port can take any free name.
- **Is every second write to a field a fight?** The broker can't tell a mod that builds on another's value (damage times two) from one that discards it. It counts both as overwriting.
- **May a later editor undo a cancel?** Here it can't: a cancel ends the event at once.
- **Should conflict counts survive a restart?** Here nothing is saved.
- **When memory is full, who should pay?** Here it's the mod with the most unread, even if it's reading, so that deadlines hold. The alternative is to hold events up until it has caught up, or to take fewer events.
- **May a large topic pause the others?** With 256 editors that each name 128 mods, a `subscribe` stops the broker for about 40 ms, and for 11 s if they all send one at once. Deadlines run meanwhile. The alternatives are lower limits, or a faster ordering with a new proof.
- **Are 4096 pairs enough to remember?** If more than that fight in rotation, each is forgotten before its third event, and none is reported.

## Rules that must always hold
1. My mod runs before the mods that it said it precedes, and after those that it said it follows.
2. A declaration that closes a circle is refused and changes nothing. No other is refused as circular.
3. An answer that comes late, or out of turn, changes nothing.
4. Replaying the trail on the original event gives exactly the event that observers received, and each change names the mod that made it.
5. Every observer gets the same outcome for an event, once.
6. A mod that hangs, crashes or stops reading holds an event up for no longer than its deadline.
7. Mods are reported as fighting if, and only if, one has repeatedly overwritten the other while the pair was remembered.
8. What one mod leaves unread never stops the timer, or costs a mod that's up to date its connection.

## Other rules
- Declarations belong to one topic, and may name mods that are absent. If one editor precedes an absent mod and another follows it, they run in that order, and a circle through it is refused.
- Editors are placed in order of name, each after first placing those that must precede it. When one leaves, the rest keep their order until an editor next subscribes.
- An event keeps the order that stood when it was published. An editor that leaves loses its turn at once, even if it comes back. If it leaves just as its deadline passes, its verdict may be `left` or `late`.
- An outcome goes to whoever is observing when the event settles, and to whoever then has its publisher's name. An event outlives its publisher.
- Events don't wait for each other, so an editor may publish during its turn, and outcomes may arrive out of order.
- A turn's time runs from when the broker queues it until the broker reads the answer. An answer exactly at the deadline is late, and so is any answer to a settled event.
- After an amendment is refused for its size, the editor may answer again within the same deadline.
- A field's value is replaced whole, and null is a value like any other. Numbers are passed on with their digits as written.
- Setting a field to an equal value, such as 1 for 1.0, or removing an absent one, isn't a change. An amendment with no changes is a pass.
- A change overwrites only the last change to that field in the same event. Canceled events don't count.
- Conflict counts outlast the mods' connections. The broker remembers the 4096 pairs that clashed most recently, and 16 fields for each.
- An unknown member in a request is a bad request.
- A mod may be silent forever once it has said hello. It's dropped if a write to it is blocked for 30 s, or if it's silent for 60 s before its hello or partway through a line.
- A mod is out of its topics as soon as the broker stops reading from it. It keeps its name for up to 5 s more, while its last messages are written. If it doesn't read them by then, its last line may be cut short, with no goodbye.
- A shutdown drops unsettled events, and event numbers start again from 1.
