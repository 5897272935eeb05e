# Event Bus for Mods

A game event broker. It passes each event through the mods that edit it, in an order that they declare, and then shows every observer the outcome and who changed it. It also reports mods that keep overwriting each other.

    stet build
    tmp/main --listen 127.0.0.1:7400

Nobody signs in, so listen only where you trust every client. Nothing is saved across a restart.

## A sword hit

The game and its mods connect over TCP, and exchange one JSON object per line. To try it, open three connections, such as with `nc 127.0.0.1 7400`, and type the lines marked `>`.

    armor > {"type":"hello","name":"armor"}
    armor < {"type":"ok"}
    armor > {"type":"subscribe","topic":"hit","role":"editor","after":["sword"]}
    armor < {"type":"subscribed","topic":"hit","editors":["armor"]}
    sword > {"type":"hello","name":"sword"}
    sword < {"type":"ok"}
    sword > {"type":"subscribe","topic":"hit","role":"editor","after":["armor"]}
    sword < {"type":"refused","reason":"circular","circle":["sword","armor"]}
    sword > {"type":"subscribe","topic":"hit","role":"editor"}
    sword < {"type":"subscribed","topic":"hit","editors":["sword","armor"]}
    game  > {"type":"hello","name":"game"}
    game  < {"type":"ok"}
    game  > {"type":"publish","topic":"hit","fields":{"damage":10},"deadline_ms":60000}
    game  < {"type":"published","event":1}
    sword < {"type":"turn","event":1,"topic":"hit","publisher":"game","fields":{"damage":10},"deadline_ms":60000}
    sword > {"type":"amend","event":1,"set":{"damage":20}}
    sword < {"type":"ok"}
    armor < {"type":"turn","event":1,"topic":"hit","publisher":"game","fields":{"damage":20},"deadline_ms":60000}
    armor > {"type":"pass","event":1}
    armor < {"type":"ok"}
    game  < {"type":"outcome","event":1,"topic":"hit","publisher":"game","original":{"damage":10},"fields":{"damage":20},"trail":[{"editor":"sword","field":"damage","from":10,"to":20}],"turns":[{"editor":"sword","verdict":"amended"},{"editor":"armor","verdict":"passed"}]}

## Protocol

Each request gets one reply, in order. A member marked `?` may be left out.

| Request | Members | Reply | What it does |
|-|-|-|-|
| `hello` | `name` | `ok` | Names the mod. It has to come first. |
| `subscribe` | `topic`, `role`, `before?`, `after?`, `priority?` | `subscribed` | Joins a topic as an `editor` or an `observer`. A mod can be both. An editor lists the mods that it must run before and after, and may give a [priority](#giving-a-priority). Subscribing again replaces all three. |
| `unsubscribe` | `topic`, `role` | `ok` | Leaves it, as disconnecting does. |
| `publish` | `topic`, `fields`, `deadline_ms?` | `published` | Starts an event. Each editor gets `deadline_ms` to answer: 1 to 60000, and 100 by default. |
| `pass` | `event` | `ok` | Answers a turn with no change. |
| `amend` | `event`, `set?`, `adjust?`, `remove?` | `ok` | Answers with an object of fields to set, an object of [adjustments](#adjusting-a-number), and a list of fields to remove. A field can be in only one of them. |
| `cancel` | `event`, `reason?` | `ok` | Answers by canceling the event. Later editors don't see it. |
| `report` | | `report` | Lists the `conflicts`, most frequent first. |

These messages can arrive at any time, between replies:

- **`turn`** asks an editor to answer, and shows the event as the editors before it left it.
- **`outcome`** goes to the topic's observers and to the publisher.
  - `canceled`, if it's there, has the `editor` that canceled the event, and any `reason`.
  - `trail` lists the changes. To replay one on `original`, set its `field` to `to`, or remove the field if there's no `to`. An amendment's changes are listed as `set`, then `adjust`, then `remove`, each in the order written. An adjusted change also has its adjustment, as `by`.
  - `turns` gives each editor's verdict: `passed`, `amended`, `canceled`, `late` or `left`.
- **`conflict`** goes to both mods and to the topic's observers, the third time that an event of that topic has one mod overwrite the other's change. It has the `topic`, the `overwriter`, the `overwritten`, the number of `events` and the latest `fields`, as each entry of a report does.

A request that's **`refused`** changes nothing. Its `reason` is `circular` (with a `circle` of mods that each must precede the next), `too_late`, `not_your_turn`, `not_a_number` or `out_of_range` (with a `field`), `already_named`, or one of the limits below.

A **`goodbye`** ends the connection. Its `reason` is `bad_request` (with a `detail`), `name_taken`, `line_too_long`, `timed_out`, `too_slow`, `full` or `shutting_down`.

A mod that closes its connection has every whole request that reached the broker carried out first, in order, even though the replies can't be delivered. A `goodbye`, such as for a `bad_request`, still ends the connection there, and a last line with no newline isn't a request. But when a socket is closed with messages unread, the mod's own system drops whatever it hasn't sent yet. **To be sure that its requests arrived,** a mod has to read the reply to its last one before it closes, or else shut only its sending side and read to the end.

| Limit | Reason |
|-|-|
| A mod's or a topic's name is 1 to 64 of `a-z 0-9 _ - .`, and a field's is 1 to 64 bytes | `bad_request` |
| 64 names in `before` and in `after`, and 32 levels of nesting in a request | `bad_request` |
| 64 KiB in a request | `line_too_long` |
| 256 fields and 64 KiB of values in an event | `event_too_large` |
| 4096 changes and 1 MiB of `from`, `to` and `by` in a trail | `trail_too_long` |
| 256 editors of a topic | `too_many_editors` |
| 1024 subscriptions for a mod | `too_many_subscriptions` |
| 1024 unsettled events for a publisher | `too_many_events` |
| Unread messages that are both over 16 MiB and over 5 s old, checked every second | `too_slow` |
| Memory, as [below](#when-memory-is-short) | `out_of_memory` or `too_slow` |

## Known limits

- **A cap can be refused.** A `max` is refused on a value of 10^15 or more, so the hit goes out uncapped unless its editor answers again, such as with a `set`. The same goes for a cap that's refused as `out_of_memory`.
- **Open events go with a name.** A mod that takes a departed publisher's name inherits its open events, and their outcomes. They count toward its 1024 unsettled events.
- **Too many fights hide each other.** The broker remembers the 4096 pairs of mods that clashed most recently. If more than that fight in rotation, each is forgotten before its third event, and none is reported.
- **The largest topic pauses the others.** With 256 editors that each name 128 mods, a `subscribe` stops the broker for about 40 ms, and for 11 s if they all send one at once. It can take twice that if one has a negative priority. A `publish` costs as much if it has to place the editors afresh after one has left. Deadlines run meanwhile.
- **Many editors of many topics are slow to join, and pause the others when they leave.** 256 editors took 14 s to join 200 topics, and held up another mod's request for 0.5 s when they all left.

## When memory is short

The broker may use the machine's memory, or `STET_MEMORY` if that's set, as in `STET_MEMORY=1G`. It's tested down to 64M, which holds about 28,000 small open events and 128 connections.

It refuses new work early, so that it can finish what it has accepted. It counts as *used* all that it holds, 6 MiB of working room, and 128 bytes for each message that its open events may yet send. So an event takes more if its topic has many editors or observers.

| Used | What happens |
|-|-|
| Over 56% | A `publish`, a `subscribe` or a `report` is refused as `out_of_memory`. A report's own size counts, and it also needs four times that free below 64%. |
| Over 60% | So is an `amend`, or a `cancel` whose `reason` is over 256 bytes. The editor may answer again within the same deadline. |
| Over 64% | After a refusal or an `unsubscribe`, a mod that's behind isn't read from until it catches up. If it's stuck, it's dropped as `too_slow`. |

A mod is *behind* if over 64 KiB or 256 messages are waiting for it in the broker. It's *stuck* if its socket has also taken nothing for 1 s. Before a request is refused, the mod with the most unread is dropped as `too_slow` if it's stuck, and then the next, until there's room. So for a second after mods stop reading, or while a slow one catches up, new work may be refused.

Deadlines, outcomes, a `pass` and a short `cancel` never depend on there being room. As a last resort, if what the broker really holds passes 72%, it drops the mods that are behind, from the furthest, even if they're reading.

## Giving a priority

A mod that has to run first or last, whichever other mods there are, gives a `priority`.

    ward > {"type":"subscribe","topic":"hit","role":"editor","priority":-100}

It's a whole number from -1000 to 1000, written without a point, and 0 if it's left out. Any other value is a `bad_request`, and so is any but 0 from an observer. It belongs to one mod on one topic, and goes when the editor leaves. An event that's already published keeps its order.

Editors run from the highest priority to the lowest. Those of one priority go by their `before` and `after`, and then by name.

**A `before` or an `after` outranks a priority,** and the editor whose priority is nearer 0 gives way, for as long as that declaration stands.

1. The editors are taken by their priority's distance from 0, farthest first, and positive before negative on a tie.
2. Each *runs at* its own priority, or else at the nearest that's no higher than any editor already taken that must precede it runs at, and no lower than any that must follow it. That includes precedence through other mods, present or absent.
3. They're placed by the priority that they run at, then by their own, and then by name, each after those that must precede it.

If `ward` has -100, `zeal` has 0, and `hud` has 0 and `"after":["ward"]`, then `hud` moves down: `zeal`, `ward`, `hud`. If `a` has 10 and `"after":["z"]`, `m` has 5 and `z` has 0, then `z` moves up: `z`, `a`, `m`.

## Adjusting a number

A mod that scales or shifts a number should say so, and it then isn't reported as fighting with the mods before it.

    tax > {"type":"amend","event":1,"adjust":{"price":{"times":0.9,"plus":5,"min":1}}}

An adjustment has one or more of these members, which are numbers. They apply in this order, however they're written:

1. `times` multiplies the field's value.
2. `plus` is added.
3. `places` rounds to that many decimals, with halves away from zero. It's a whole number from 0 to 9, and 6 by default.
4. `min` replaces a result that's below it, and `max` one that's above it.

The arithmetic is decimal and exact. A result is written with no exponent, no trailing zeros after the point, and no minus on zero.

A change *discards* if it's a `set`, a `remove`, an adjustment whose `times` is zero, or one whose result `min` or `max` replaced. It then overwrites each earlier change to that field in the event, back to and including the last that discarded. Any other adjustment overwrites nothing. Rounding doesn't discard, even where it undoes an earlier mod's work, as `{"places":0}` does after `{"plus":0.4}`. Every adjustment rounds, so counting that would report harmless mods.

A refusal names the first adjusted field that fails, and the editor may answer again within the same deadline:

- **`not_a_number`** if the field is absent, or doesn't hold a JSON number.
- Otherwise **`out_of_range`** if `min` is above `max`, or if the field's value, a member or the final result is 10^15 or more in magnitude, or has a nonzero digit beyond its 40th decimal.

## What's proved, and what's tested

Proved, for every input:

- **Order.** A topic's order honors every `before` and `after` that its editors sent, even around a mod that's absent, and a new declaration neither loses nor repeats an editor. So no circle is ever accepted. A declaration is refused as circular only if there really is a circle among those editors, and the order then stays as it was.
- **Priorities.** A `subscribe` gives an editor the priority that it sent, on that topic alone, and one that's refused as circular changes none. An event's editors run from the highest priority to the lowest, so long as no `before` or `after` among them goes against a priority. If one does, the declarations still hold, and the priority that an editor is given to run at is its own, or another editor's that's at least as far from 0. The order that results is then only tested, for that whole topic.
- **Turns.** An event starts as it was published, with its topic's order, and moves along it one editor at a time. A `turn` is queued only for the editor whose turn it is, and shows the fields as the editors before it left them.
- **Late answers.** The broker takes an answer as coming from the name that its connection holds, and judges it by the clock. One that's late, out of turn or after a cancel is refused, and changes no event's fields or trail. Any other is refused only for its size, for an adjustment that can't be made, or because memory is short. No outcome shows a change by an editor whose verdict isn't `amended`.
- **What an answer does.** An amendment sets, adjusts and removes just the fields that it names, and is `passed` just if they were already so. If one of its adjustments can't be made, it changes nothing. A pass changes no field. A cancel ends the event, with its editor and reason. Nothing but an answer changes or cancels an event, and no turn is repeated or given more time.
- **Trails.** An outcome has all of its event's changes and verdicts, and replaying its trail on its original gives exactly its fields. Each change has the editor that made it, and the value that it replaced.
- **Adjustments.** A change's `by` is the adjustment that its editor sent for that field, and other changes have none. Its `to` is what that gives on its `from`: the exact product and sum, rounded and then capped as above. It discards just if its `times` is zero or a cap replaced its result, and any other change always does. Once its numbers have been read, an adjustment is refused just if `min` is above `max`, or its result is out of range. Reading and writing those numbers is only tested.
- **Outcomes.** An event is never dropped without an outcome while the broker runs, and never has two. The same line is handed once to the outbox of each observer on the topic's list, and of whoever then has the publisher's name. It goes to no other.
- **Conflicts.** An event is counted once when it settles, unless it was canceled. That adds one to each pair in which one mod overwrote the other, and to no other pair. A mod whose changes don't discard is never counted as overwriting. A mod is counted as overwritten if others discard its last change to a field. Counting finds a new conflict just when a pair reaches three, and forgets a pair only if 4096 others are remembered. Keeping the counts between events, and sending the `conflict`, are only tested.

The proofs begin once a request has been read and parsed, and end when a message is handed to a mod's outbox, where it waits to be sent. So they don't say that every request is read, or that every message arrives. Nor do they rule out a panic, or say that anything happens soon. They trust Stet's libraries to drop the changes of a request that's refused, and to tell whether two JSON values are equal.

Only tested:

- That JSON is read and written faithfully, that each request is carried out and gets one reply with the right reason, and that an outbox's messages reach its mod whole and in order.
- That a mod's last requests are carried out when it closes without waiting for the replies.
- That a number's digits are read as its exact value, that just those out of range are refused, and that a result is written exactly. Also which `field` a refusal names, and the order of an amendment's changes.
- The order among editors of one priority, and so that a topic with no priorities goes by name and declaration alone. Also which editors move when a declaration outranks a priority, that they move back when it's gone, and that the rest still go by priority.
- Who is on a topic's list of observers, and whether an editor has left since an event was published.
- That the timer runs, so that a late, departed or stuck mod holds nobody up past its deadline.
- Which pair is forgotten first, which fields are remembered, and the `report`.
- That when memory is short, deadlines still fire, every accepted event gets its outcome, and a mod that reads keeps its connection and its messages. The sizes that the broker allows for are measured estimates.
- The limits, the goodbyes, and that a request doesn't copy the state of other mods, topics and events.

The tests compare every message that the broker sends with those of a plain model, src/model.tests. They also run the server on a simulated network and clock, and run the built program at its largest sizes, and with drawn mixes of mods that fill its memory.

The scripts in slow/ take minutes, so `stet test --scripts` leaves them out. To run one after `stet build`:

    PROGRAM=tmp/main PORT=7400 stet run slow/random_mixes.stet
