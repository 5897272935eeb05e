import ./order { Editor, Lineup }
import ./passage { Passage }

fn event_with(editors: [Name]) -> Event {
  var lineup = Lineup()
  for name in editors {
    lineup.declare(Editor { name, before: Set(), after: Set(), priority: 0 })
  }

  passage = Passage(lineup, Map(), 1s, Clock.monotonic())
  Event { id: 1, topic: "hit", publisher: "game", passage: Box.of(passage) }
}

test "an event owes its later turns, and its outcome to whoever observes by then" {
  var debts = Debts()
  debts.record(event_with(["a", "b", "c"]), observers: 10)
  expect debts.messages == 2 + 10

  debts.add_observers("hit", 5)
  debts.add_observers("price", 7)
  expect debts.messages == 2 + 15

  debts.clear(1, "hit", observers: 15)
  expect debts.messages == 0 and debts.by_event.is_empty() and debts.notices_by_topic.is_empty()
}
