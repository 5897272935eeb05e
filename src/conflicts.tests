fn change(editor: Name, field: FieldName, discards: Bool = true) -> Change {
  Change { editor, field, from: none, to: none, discards }
}

fn fight(field: FieldName = "damage") -> List<Change> {
  [change("sword", field), change("armor", field)]
}

test "a conflict is reported from its third event, and is new only then" {
  var tally = Tally()
  expect tally.record("hit", fight("speed") + fight("sound") + fight()).is_empty()
  expect tally.record("price", fight()).is_empty()
  expect tally.record("hit", fight()).is_empty() and tally.report().is_empty()

  conflict = Conflict {
    topic: "hit",
    overwriter: "armor",
    overwritten: "sword",
    events: 3,
    fields: ["sound", "damage", "speed"],
  }

  expect tally.record("hit", fight("speed")) == [conflict]
  expect tally.record("hit", fight("speed")).is_empty()
  expect tally.report() == [Conflict { ..conflict, events: 4 }]
}

test "a conflict keeps its 16 latest fields" {
  var tally = Tally()
  for i in 0..20 { _ = tally.record("price", fight("item-{i}")) }
  expect tally.report()[0].fields == List.filled_by(16, i => "item-{i + 4}")
}

test "a full tally forgets the rivalry that has been quiet for longest" {
  var tally = Tally()
  for topic in ["busy", "busy", "quiet", "quiet", "quiet", "busy"] {
    _ = tally.record(topic, fight())
  }

  for i in 0..4094 { _ = tally.record("topic-{i}", fight()) }
  expect tally.report().size == 2

  _ = tally.record("one-more", fight())
  expect tally.report().map(conflict => conflict.topic) == ["busy"]
}

test "the most pairs that one event can have are all remembered, in the order that they lost" {
  var changes = List.filled_by(4095, i => change("mod-{i}", "price", discards: false))
  changes.push(change("fixed", "price"))
  var tally = Tally()
  for _ in 0..2 { expect tally.record("shop", changes).is_empty() }
  expect tally.record("shop", changes).map(conflict => conflict.overwritten)
    == changes[..4095].map(lost => lost.editor)
}

type Mod = armor | fire | sword
type Stat = damage | speed

// The Bool says whether a write discards.
type Writes = List<(Mod, Stat, Bool)> where it.size <= 6

fn has_overwrite(writes: Writes, first: Mod, second: Mod) -> Bool {
  Stat.all.any(stat => {
    // Going backward, each write is lost to the one that most recently discarded.
    var discarder: Mod? = none
    for _, (mod, written, discards) in reverse writes {
      if written != stat { continue }
      if mod == first and discarder == second { return first != second }
      if discards { discarder = mod }
    }

    false
  })
}

test "the report agrees with a count of each pair of mods" (events: List<Writes>) {
  var tally = Tally()
  for writes in events {
    _ = tally.record(
      "hit",
      writes.map(((mod, stat, discards)) => change(mod.name, stat.name, discards)),
    )
  }

  report = tally.report()
  expect report.map(conflict => -conflict.events).is_sorted()
  for first in Mod.all {
    for second in Mod.all {
      count = events.count(writes => has_overwrite(writes, first, second))
      reported =
        report.first_where(one => one.overwritten == first.name and one.overwriter == second.name)
      if count >= 3 { expect reported?.events == count } else { expect reported is none }
    }
  }
}
