import ./lineup { Lineup }
import ./order { Editor }

test "an event owes its later turns, and its outcome to whoever observes by then" {
  var lineup = Lineup(), debts = Debts()
  editors: List<Name> = ["a", "b", "c"]
  for name in editors {
    lineup.declare(Editor { name, before: Set(), after: Set(), priority: 0 })
  }

  debt = debt_of(Passage(lineup, Map(), 1s, Clock.monotonic()))
  debts.update("hit", observers: 10, from: Debt {}, to: debt)
  expect debts.messages == 2 + 10

  debts.add_observers("hit", 5)
  debts.add_observers("price", 7)
  expect debts.messages == 2 + 15

  debts.update("hit", observers: 15, from: debt, to: Debt {})
  expect debts.messages == 0 and debts.notices_by_topic.is_empty()
}
