# Event Bus for Mods

A game event broker. It passes each event through the mods that edit it, in an order that they declare, and then shows every observer the outcome and who changed it. It also reports mods that keep overwriting each other.

    stet build
    tmp/main --listen 127.0.0.1:7400

Nobody signs in, so listen only where you trust every client. Nothing is saved across a restart.

## A sword hit

The game and its mods connect over TCP, and exchange one JSON object per line. To try it, open three connections, such as with `nc 127.0.0.1 7400`, and type the lines marked `>`.

    armor > {"type":"hello","name":"armor"}
    armor < {"type":"ok"}
    armor > {"type":"subscribe","topic":"hit","role":"editor","after":["sword"]}
    armor < {"type":"subscribed","topic":"hit","editors":["armor"]}
    sword > {"type":"hello","name":"sword"}
    sword < {"type":"ok"}
    sword > {"type":"subscribe","topic":"hit","role":"editor","after":["armor"]}
    sword < {"type":"refused","reason":"circular","circle":["sword","armor"]}
    sword > {"type":"subscribe","topic":"hit","role":"editor"}
    sword < {"type":"subscribed","topic":"hit","editors":["sword","armor"]}
    game  > {"type":"hello","name":"game"}
    game  < {"type":"ok"}
    game  > {"type":"publish","topic":"hit","fields":{"damage":10},"deadline_ms":60000}
    game  < {"type":"published","event":1}
    sword < {"type":"turn","event":1,"topic":"hit","publisher":"game","fields":{"damage":10},"deadline_ms":60000}
    sword > {"type":"amend","event":1,"set":{"damage":20}}
    sword < {"type":"ok"}
    armor < {"type":"turn","event":1,"topic":"hit","publisher":"game","fields":{"damage":20},"deadline_ms":60000}
    armor > {"type":"pass","event":1}
    armor < {"type":"ok"}
    game  < {"type":"outcome","event":1,"topic":"hit","publisher":"game","original":{"damage":10},"fields":{"damage":20},"trail":[{"editor":"sword","field":"damage","from":10,"to":20}],"turns":[{"editor":"sword","verdict":"amended"},{"editor":"armor","verdict":"passed"}]}

## Protocol

Each request gets one reply, in order. A member marked `?` may be left out.

| Request | Members | Reply | What it does |
|-|-|-|-|
| `hello` | `name` | `ok` | Names the mod. It has to come first. |
| `subscribe` | `topic`, `role`, `before?`, `after?` | `subscribed` | Joins a topic as an `editor` or an `observer`. A mod can be both. An editor lists the mods that it must run before and after, and replaces those lists by subscribing again. |
| `unsubscribe` | `topic`, `role` | `ok` | Leaves it, as disconnecting does. |
| `publish` | `topic`, `fields`, `deadline_ms?` | `published` | Starts an event. Each editor gets `deadline_ms` to answer: 1 to 60000, and 100 by default. |
| `pass` | `event` | `ok` | Answers a turn with no change. |
| `amend` | `event`, `set?`, `remove?` | `ok` | Answers with an object of fields to set, and a list of fields to remove. |
| `cancel` | `event`, `reason?` | `ok` | Answers by canceling the event. Later editors don't see it. |
| `report` | | `report` | Lists the `conflicts`, most frequent first. |

These messages can arrive at any time, between replies:

- **`turn`** asks an editor to answer, and shows the event as the editors before it left it.
- **`outcome`** goes to the topic's observers and to the publisher.
  - `canceled`, if it's there, has the `editor` that canceled the event, and any `reason`.
  - `trail` lists the changes. To replay one on `original`, set its `field` to `to`, or remove the field if there's no `to`.
  - `turns` gives each editor's verdict: `passed`, `amended`, `canceled`, `late` or `left`.
- **`conflict`** goes to both mods and to the topic's observers, the third time that an event of that topic has one mod overwrite the other's change. It has the `topic`, the `overwriter`, the `overwritten`, the number of `events` and the latest `fields`, as each entry of a report does.

A request that's **`refused`** changes nothing. Its `reason` is `circular` (with a `circle` of mods that each must precede the next), `too_late`, `not_your_turn`, `already_named`, or one of the limits below.

A **`goodbye`** ends the connection. Its `reason` is `bad_request` (with a `detail`), `name_taken`, `line_too_long`, `timed_out`, `too_slow`, `full` or `shutting_down`.

| Limit | Reason |
|-|-|
| A mod's or a topic's name is 1 to 64 of `a-z 0-9 _ - .`, and a field's is 1 to 64 bytes | `bad_request` |
| 64 names in `before` and in `after`, and 32 levels of nesting in a request | `bad_request` |
| 64 KiB in a request | `line_too_long` |
| 256 fields and 64 KiB of values in an event | `event_too_large` |
| 4096 changes and 1 MiB of values in a trail | `trail_too_long` |
| 256 editors of a topic | `too_many_editors` |
| 1024 subscriptions for a mod | `too_many_subscriptions` |
| 1024 unsettled events for a publisher | `too_many_events` |
| 70% of the machine's memory, or of `STET_MEMORY` if that's set, as in `STET_MEMORY=1G` | `out_of_memory` |
| Unread messages that are both over 16 MiB and over 5 s old, checked every second | `too_slow` |
| 72% of that memory, for the mod with the most unread, if that's over 64 KiB | `too_slow` |

## What's proved, and what's tested

Proved, for every input:

- **Order.** A topic's order honors every `before` and `after` that its editors sent, even around a mod that's absent, and a new declaration neither loses nor repeats an editor. So no circle is ever accepted. A declaration is refused as circular only if there really is a circle among those editors, and the order then stays as it was.
- **Turns.** An event starts as it was published, with its topic's order, and moves along it one editor at a time. A `turn` is queued only for the editor whose turn it is, and shows the fields as the editors before it left them.
- **Late answers.** The broker takes an answer as coming from the name that its connection holds, and judges it by the clock. One that's late, out of turn or after a cancel is refused, and changes no event's fields or trail. Any other is refused only for its size, or because memory is short. No outcome shows a change by an editor whose verdict isn't `amended`.
- **What an answer does.** An amendment sets and removes just the fields that it names, and is `passed` just if they were already so. A pass changes no field. A cancel ends the event, with its editor and reason. Nothing but an answer changes or cancels an event, and no turn is repeated or given more time.
- **Trails.** An outcome has all of its event's changes and verdicts, and replaying its trail on its original gives exactly its fields. Each change has the editor that made it, and the value that it replaced.
- **Outcomes.** An event is never dropped without an outcome while the broker runs, and never has two. The same line is handed once to the outbox of the publisher and of each observer on the topic's list, and to no other.
- **Conflicts.** Each event's trail is counted once, unless it was canceled. That adds one to each remembered pair in which one mod overwrote the other, and to no other pair. It gives a new conflict just when a pair's count reaches three. No pair is forgotten until the list of recent ones has 4096.

The proofs begin at a request that has been parsed, and end at a line that's handed to an outbox. They're about calls that return, so they don't rule out a panic, or say that anything happens soon. They trust Stet's libraries to drop the changes of a request that's refused, and to tell whether two JSON values are equal.

Only tested:

- That JSON is read and written faithfully, that each request is carried out and gets one reply with the right reason, and that an outbox's lines reach its mod whole and in order.
- Who is on a topic's list of observers, and whether an editor has left since an event was published.
- That the timer runs, so that a late, departed or stuck mod holds nobody up past its deadline.
- Which pairs are on that list, which fields are remembered, who is told of a conflict, and the `report`.
- That unread messages and ended turns can't use up the memory that other mods need.
- The limits, the goodbyes, and that a request doesn't copy the state of other mods, topics and events.

The tests compare every message that the broker sends with those of a plain model, src/model.tests. They also run the server on a simulated network and clock, and run the built program at its largest sizes.
