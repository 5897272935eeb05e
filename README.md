# Event Bus for Mods

The mods of a game often fight over the same event, such as a sword hit or a shop price. This broker has them take turns. The game publishes an event to a *topic*, such as `hit`. The broker passes it through the mods that *edit* that topic, in an order that they declare, and each may change or cancel it before a deadline. The game, and every mod that *observes* the topic, then gets the outcome, with a trail of who changed what. The broker also reports mods that keep overwriting each other.

## Running it

Build the broker, and start it on a port of your choice.

    stet build
    tmp/main --listen 127.0.0.1:7400

Nobody signs in, so listen only where you trust every client. Nothing is saved across a restart.

## A sword hit

The game and its mods connect over TCP, and exchange one JSON object per line. To try it on a fresh broker, give each of `armor`, `sword` and `game` a connection, such as with `nc 127.0.0.1 7400`. Type what follows each `>`, and the broker sends what follows each `<`. You have 60 s to say hello on a new connection, and here 60 s to answer each turn.

    armor > {"type":"hello","name":"armor"}
    armor < {"type":"ok"}
    armor > {"type":"subscribe","topic":"hit","role":"editor","after":["sword"]}
    armor < {"type":"subscribed","topic":"hit","editors":["armor"]}
    sword > {"type":"hello","name":"sword"}
    sword < {"type":"ok"}
    sword > {"type":"subscribe","topic":"hit","role":"editor","after":["armor"]}
    sword < {"type":"refused","reason":"circular","circle":["sword","armor"]}
    sword > {"type":"subscribe","topic":"hit","role":"editor"}
    sword < {"type":"subscribed","topic":"hit","editors":["sword","armor"]}
    game  > {"type":"hello","name":"game"}
    game  < {"type":"ok"}
    game  > {"type":"publish","topic":"hit","fields":{"damage":10},"deadline_ms":60000}
    game  < {"type":"published","event":1}
    sword < {"type":"turn","event":1,"topic":"hit","publisher":"game","fields":{"damage":10},"deadline_ms":60000}
    sword > {"type":"amend","event":1,"set":{"damage":20}}
    sword < {"type":"ok"}
    armor < {"type":"turn","event":1,"topic":"hit","publisher":"game","fields":{"damage":20},"deadline_ms":60000}
    armor > {"type":"pass","event":1}
    armor < {"type":"ok"}
    game  < {"type":"outcome","event":1,"topic":"hit","publisher":"game","original":{"damage":10},"fields":{"damage":20},"trail":[{"editor":"sword","field":"damage","from":10,"to":20}],"turns":[{"editor":"sword","verdict":"amended"},{"editor":"armor","verdict":"passed"}]}

`armor` asked to run after `sword`, so `sword` was refused when it asked for the opposite. `sword` then doubled the damage, and `armor` let that stand.

## Choosing when your mod runs

An editor names the mods that it must run `before` and `after`, as `armor` did. That's its *declaration*. The mods that it names needn't be there: if one editor precedes an absent mod and another follows it, they run in that order.

A mod that has to run first or last, whichever other mods there are, gives a `priority`. Here `ward` joins the example on a fourth connection, to run last.

    ward  > {"type":"hello","name":"ward"}
    ward  < {"type":"ok"}
    ward  > {"type":"subscribe","topic":"hit","role":"editor","priority":-100}
    ward  < {"type":"subscribed","topic":"hit","editors":["sword","armor","ward"]}

A priority is a whole number from -1000 to 1000, written without a point, and 0 if it's left out. Any other value is a `bad_request`, and so is any but 0 from an observer. It belongs to one mod on one topic, and goes when the editor leaves. An event that's already published keeps its order.

Editors run from the highest priority to the lowest. Those of one priority go by their `before` and `after`, and then by name.

**A `before` or an `after` outranks a priority,** and the editor whose priority is nearer 0 gives way, for as long as that declaration stands.

1. The editors are taken by their priority's distance from 0, farthest first, and positive before negative on a tie.
2. Each *runs at* its own priority, or else at the nearest that's no higher than any editor already taken that must precede it runs at, and no lower than any that must follow it. That includes precedence through other mods, present or absent.
3. They're placed by the priority that they run at, then by their own, and then by name, each after those that must precede it.

If `ward` has -100, `zeal` has 0, and `hud` has 0 and `"after":["ward"]`, then `hud` moves down: `zeal`, `ward`, `hud`. If `a` has 10 and `"after":["z"]`, `m` has 5 and `z` has 0, then `z` moves up: `z`, `a`, `m`.

## Adjusting a number

A mod that scales or shifts a number should say so, and it then isn't reported as fighting with the mods before it. Here `tax` joins the example, and takes a tenth off a price before adding 5.

    tax   > {"type":"hello","name":"tax"}
    tax   < {"type":"ok"}
    tax   > {"type":"subscribe","topic":"sale","role":"editor"}
    tax   < {"type":"subscribed","topic":"sale","editors":["tax"]}
    game  > {"type":"publish","topic":"sale","fields":{"price":100},"deadline_ms":60000}
    game  < {"type":"published","event":2}
    tax   < {"type":"turn","event":2,"topic":"sale","publisher":"game","fields":{"price":100},"deadline_ms":60000}
    tax   > {"type":"amend","event":2,"adjust":{"price":{"times":0.9,"plus":5}}}
    tax   < {"type":"ok"}
    game  < {"type":"outcome","event":2,"topic":"sale","publisher":"game","original":{"price":100},"fields":{"price":95},"trail":[{"editor":"tax","field":"price","from":100,"to":95,"by":{"times":0.9,"plus":5}}],"turns":[{"editor":"tax","verdict":"amended"}]}

An adjustment has one or more of these members, which are numbers. They apply in this order, however they're written:

1. `times` multiplies the field's value.
2. `plus` is added.
3. `places` rounds to that many decimals, with halves away from zero. It's a whole number from 0 to 9, and 6 by default.
4. `min` replaces a result that's below it, and `max` one that's above it.

The arithmetic is decimal and exact. A result is written with no exponent, no trailing zeros after the point, and no minus on zero.

A change *discards* if it's a `set`, a `remove`, an adjustment whose `times` is zero, or one whose result `min` or `max` replaced. It then overwrites each earlier change to that field in the event, back to and including the last that discarded. Any other adjustment overwrites nothing. Rounding doesn't discard, even where it undoes an earlier mod's work, as `{"places":0}` does after `{"plus":0.4}`. Every adjustment rounds, so counting that would report harmless mods.

A refusal names the first adjusted field that fails, and the editor may answer again within the same deadline:

- **`not_a_number`** if the field is absent, or doesn't hold a JSON number.
- Otherwise **`out_of_range`** if `min` is above `max`, or if the field's value, a member or the final result is 10^15 or more in magnitude, or has a nonzero digit beyond its 40th decimal.

## Protocol

Each request gets one reply, in order. A member marked `?` may be left out.

| Request | Members | Reply | What it does |
|-|-|-|-|
| `hello` | `name` | `ok` | Names the mod. It has to come first. |
| `subscribe` | `topic`, `role`, `before?`, `after?`, `priority?` | `subscribed` | Joins a topic as an `editor` or an `observer`. A mod can be both. An editor lists the mods that it must run before and after, and may give a [priority](#choosing-when-your-mod-runs). Subscribing again replaces all three. |
| `unsubscribe` | `topic`, `role` | `ok` | Leaves it, as disconnecting does. |
| `publish` | `topic`, `fields`, `deadline_ms?` | `published` | Starts an event. Each editor gets `deadline_ms` to answer: 1 to 60000, and 100 by default. |
| `pass` | `event` | `ok` | Answers a turn with no change. |
| `amend` | `event`, `set?`, `adjust?`, `remove?` | `ok` | Answers with an object of fields to set, an object of [adjustments](#adjusting-a-number), and a list of fields to remove. A field can be in only one of them. |
| `cancel` | `event`, `reason?` | `ok` | Answers by canceling the event. Later editors don't see it, and can't undo that. |
| `report` | | `report` | Lists the `conflicts`, most frequent first. |

These messages can arrive at any time, between replies:

- **`turn`** asks an editor to answer, and shows the event as the editors before it left it.
- **`outcome`** goes to the topic's observers and to the publisher.
  - `canceled`, if it's there, has the `editor` that canceled the event, and any `reason`.
  - `trail` lists the changes. To replay one on `original`, set its `field` to `to`, or remove the field if there's no `to`. An amendment's changes are listed as `set`, then `adjust`, then `remove`, each in the order written. An adjusted change also has its adjustment, as `by`.
  - `turns` gives each editor's verdict: `passed`, `amended`, `canceled`, `late` or `left`.
- **`conflict`** goes to both mods and to the topic's observers, the third time that an event of that topic has one mod overwrite the other's change. Canceled events don't count. It has the `topic`, the `overwriter`, the `overwritten`, the number of `events` and the latest `fields`, as each entry of a report does.

A request that's **`refused`** changes nothing. Its `reason` is `circular` (with a `circle` of mods that each must precede the next), `too_late`, `not_your_turn`, `not_a_number` or `out_of_range` (with a `field`), `already_named`, or one of the limits below.

A **`goodbye`** ends the connection. Its `reason` is `bad_request` (with a `detail`), `name_taken`, `line_too_long`, `timed_out`, `too_slow`, `full` or `shutting_down`.

A mod that closes its connection has every whole request that reached the broker carried out first, in order, even though the replies can't be delivered. A `goodbye`, such as for a `bad_request`, still ends the connection there, and a last line with no newline isn't a request. But when a socket is closed with messages unread, the mod's own system drops whatever it hasn't sent yet. **To be sure that its requests arrived,** a mod has to read the reply to its last one before it closes, or else shut only its sending side and read to the end.

## Limits

Going past a limit gets a refusal or a goodbye, with this reason.

| Limit | Reason |
|-|-|
| A mod's or a topic's name is 1 to 64 of `a-z 0-9 _ - .`, and a field's is 1 to 64 bytes | `bad_request` |
| 64 names in `before` and in `after`, and 32 levels of nesting in a request | `bad_request` |
| 64 KiB in a request | `line_too_long` |
| 256 fields and 64 KiB of values in an event | `event_too_large` |
| 4096 changes and 1 MiB of `from`, `to` and `by` in a trail | `trail_too_long` |
| 256 editors of a topic | `too_many_editors` |
| 1024 subscriptions for a mod | `too_many_subscriptions` |
| 1024 unsettled events for a publisher | `too_many_events` |
| Unread messages that are both over 16 MiB and over 5 s old, checked every second | `too_slow` |
| Memory, as [below](#when-memory-is-short) | `out_of_memory` or `too_slow` |

## Known limits

- **A cap can be refused.** A `max` is refused on a value of 10^15 or more, so the hit goes out uncapped unless its editor answers again, such as with a `set`. The same goes for a cap that's refused as `out_of_memory`.
- **Open events go with a name.** A mod that takes a departed publisher's name inherits its open events, and their outcomes. They count toward its 1024 unsettled events.
- **Too many fights hide each other.** The broker remembers the 4096 pairs of mods that clashed most recently. If more than that fight in rotation, each is forgotten before its third event, and none is reported.
- **The largest topic pauses the others.** With 256 editors that each name 128 mods, a `subscribe` stops the broker for about 40 ms, and for 11 s if they all send one at once. It can take twice that if one has a negative priority. A `publish` costs as much if it has to place the editors afresh after one has left. Deadlines run meanwhile.
- **Many editors of many topics are slow to join, and pause the others when they leave.** 256 editors took 14 s to join 200 topics, and held up another mod's request for 0.5 s when they all left.

## When memory is short

The broker may use the machine's memory, or `STET_MEMORY` if that's set, as in `STET_MEMORY=1G`. It's tested down to 64M, which holds about 28,000 small open events and 128 connections.

It refuses new work early, so that it can finish what it has accepted. It counts as *used* all that it holds, 6 MiB of working room, and 128 bytes for each message that its open events may yet send. So an event takes more if its topic has many editors or observers.

| Used | What happens |
|-|-|
| Over 56% | A `publish`, a `subscribe` or a `report` is refused as `out_of_memory`. A report's own size counts, and it also needs four times that free below 64%. |
| Over 60% | So is an `amend`, or a `cancel` whose `reason` is over 256 bytes. The editor may answer again within the same deadline. |
| Over 64% | After a refusal or an `unsubscribe`, a mod that's behind isn't read from until it catches up. If it's stuck, it's dropped as `too_slow`. |

A mod is *behind* if over 64 KiB or 256 messages are waiting for it in the broker. It's *stuck* if its socket has also taken nothing for 1 s. Before a request is refused, the mod with the most unread is dropped as `too_slow` if it's stuck, and then the next, until there's room. So for a second after mods stop reading, or while a slow one catches up, new work may be refused.

Deadlines, outcomes, a `pass` and a short `cancel` never depend on there being room. As a last resort, if what the broker really holds passes 72%, it drops the mods that are behind, from the furthest, even if they're reading.

## What's proved, and what's tested

Stet's prover has checked these promises for every input.

- **Your mod runs where it asked to.** Every `before` and `after` is honored, even around a mod that's absent, and subscribing never loses or repeats an editor. A circle is never accepted. A declaration is refused as circular only if there really is a circle, and the order and the priorities then stay as they were.
- **Higher priorities run first,** so long as no declaration on that topic goes against a priority. If one does, the declarations still hold, and the broker always settles the priority that's farthest from 0 first. The exact order that comes of that is only tested.
- **Editors take turns.** An event starts as it was published, and goes to its editors one at a time, in order. Each sees the fields as the editors before it left them. No turn is repeated, or given more time.
- **A late answer changes nothing.** Nor does one that's out of turn, and no mod can answer in another's name. An answer that's in time is refused only for its size, for an adjustment that can't be made, or because memory is short.
- **An answer does what it says, and no more.** An amendment changes just the fields that it names, or none if one of its adjustments can't be made. A pass changes nothing, and a cancel ends the event. Nothing but an answer can change or cancel an event.
- **The trail tells the truth.** Replaying it on the original event gives exactly the outcome's fields. Each change names the editor that made it, and the value that it replaced.
- **Adjustments are exact.** Once their numbers have been read, they're worked out, rounded, capped or refused just as this page says. The trail shows the adjustment that the editor sent.
- **Everyone is sent the same outcome, once.** It goes to the publisher and to each observer on the topic's list, and to no other mod. No event is dropped without an outcome while the broker runs.
- **Overwriting is counted fairly.** A mod that only builds on a number is never counted as overwriting, and one whose last change to a field is discarded by others is counted as overwritten. An event counts once for each such pair, unless it was canceled, and a pair's third makes a conflict. A pair is forgotten only if 4096 others are remembered.

The proofs begin once a request has been read and parsed, and end when a message is queued for a mod. So they don't say that every request is read, or that every message arrives. Nor do they rule out a crash, or say that anything happens soon. They trust Stet's libraries to undo a request that's refused, and to tell whether two JSON values are equal.

The rest is only tested.

- JSON is read and written faithfully, and so are the digits of an adjustment's numbers. Just those that are out of range are refused.
- Each request is carried out and gets one reply, with the right reason and field, even if its mod closes without waiting. Messages arrive whole and in order.
- Editors of one priority go by declaration and then by name. The right editors move when a declaration outranks a priority, and they move back when it's gone.
- An amendment's changes are listed in the right order.
- The broker keeps track of who observes a topic, and of which editors have left.
- The timer runs, so a mod that's late, gone or stuck holds nobody up past its deadline.
- Counts of overwriting are kept between events, with their fields, and the stalest pair is forgotten first. Each `conflict` and `report` is sent as described.
- When memory is short, deadlines still fire, every accepted event gets its outcome, and a mod that reads keeps its connection and its messages. The sizes that the broker allows for are measured estimates.
- The limits and the goodbyes work as described, and a request doesn't copy the state of other mods, topics and events.

The tests compare every message that the broker sends with those of a plain model, src/model.tests. They also run the server on a simulated network and clock, and run the built program at its largest sizes and with its memory full. These two commands check the proofs and run the tests.

    stet prove --thorough
    stet test --thorough --scripts

They leave out the scripts in slow/, which take minutes. You can run one of those after `stet build`.

    PROGRAM=tmp/main PORT=7400 stet run slow/random_mixes.stet
