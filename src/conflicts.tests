fn change(editor: Name, field: FieldName) -> Change {
  Change { editor, field, from: none, to: none }
}

fn fight(field: FieldName = "damage") -> List<Change> {
  [change("sword", field), change("armor", field)]
}

test "a conflict is reported from its third event, and is new only then" {
  var tally = Tally()
  expect tally.record("hit", fight("speed") + fight("sound") + fight()).is_empty()
  expect tally.record("price", fight()).is_empty()
  expect tally.record("hit", fight()).is_empty() and tally.report().is_empty()

  conflict = Conflict {
    topic: "hit",
    overwriter: "armor",
    overwritten: "sword",
    events: 3,
    fields: ["sound", "damage", "speed"],
  }

  expect tally.record("hit", fight("speed")) == [conflict]
  expect tally.record("hit", fight("speed")).is_empty()
  expect tally.report() == [Conflict { ..conflict, events: 4 }]
}

test "a conflict keeps its 16 latest fields" {
  var tally = Tally()
  for i in 0..20 { _ = tally.record("price", fight("item-{i}")) }
  expect tally.report()[0].fields == List.filled_by(16, i => "item-{i + 4}")
}

test "a full tally forgets the rivalry that has been quiet for longest" {
  var tally = Tally()
  for topic in ["busy", "busy", "quiet", "quiet", "quiet", "busy"] {
    _ = tally.record(topic, fight())
  }

  for i in 0..4094 { _ = tally.record("topic-{i}", fight()) }
  expect tally.report().size == 2

  _ = tally.record("one-more", fight())
  expect tally.report().map(conflict => conflict.topic) == ["busy"]
}

type Mod = armor | fire | sword
type Stat = damage | speed
type Writes = List<(Mod, Stat)> where it.size <= 6

fn has_overwrite(writes: Writes, first: Mod, second: Mod) -> Bool {
  Stat.all.any(stat => {
    writers = writes.filter(write => write.1 == stat).map(write => write.0.name).join(" ")
    first != second and writers.contains("{first.name} {second.name}")
  })
}

test "the report agrees with a count of each pair of mods" (events: List<Writes>) {
  var tally = Tally()
  for writes in events {
    _ = tally.record("hit", writes.map(((mod, stat)) => change(mod.name, stat.name)))
  }

  report = tally.report()
  expect report.map(conflict => -conflict.events).is_sorted()
  for first in Mod.all {
    for second in Mod.all {
      count = events.count(writes => has_overwrite(writes, first, second))
      reported =
        report.first_where(one => one.overwritten == first.name and one.overwriter == second.name)
      if count >= 3 { expect reported?.events == count } else { expect reported is none }
    }
  }
}
