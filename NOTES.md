# Notes

## Open questions
- **Should mods have to sign in?** The spec doesn't say, so they don't. Anyone who can reach the port can take any free name.
- **Is every second write to a field a fight?** The broker can't tell a mod that builds on another's value (damage times two) from one that discards it. It counts both as overwriting.
- **May a later editor undo a cancel?** Here it can't: a cancel ends the event at once.
- **Should conflict counts survive a restart?** Here nothing is saved.

## Rules that must always hold
1. My mod runs before the mods that it said it precedes, and after those that it said it follows.
2. A declaration that closes a circle is refused and changes nothing. No other is refused as circular.
3. An answer that comes late, or out of turn, changes nothing.
4. Replaying the trail on the original event gives exactly the event that observers received, and each change names the mod that made it.
5. Every observer gets the same outcome for an event, once.
6. A mod that hangs, crashes or stops reading holds an event up for no longer than its deadline.
7. Mods are reported as fighting if, and only if, one has repeatedly overwritten the other.
