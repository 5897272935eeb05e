import json
import ./order { Editor }

fn at(elapsed: Duration) -> MonotonicTime { MonotonicTime.distant_past() + elapsed }

fn damage(amount: Int) -> Fields { Map.of_pairs([("damage", json.encode_raw(amount))]) }

// A hit for 10, which the editors a, b and c have 100 ms each to answer.
fn hit() -> Passage {
  var lineup = Lineup()
  for name in ["a", "b", "c"] {
    lineup.declare(Editor { name, before: Set(), after: Set(), priority: 0 })
  }

  Passage(lineup, damage(10), 100ms, at(0s))
}

expect Passage(Lineup(), damage(10), 100ms, at(0s)).current_editor() is none

test "each editor gets one turn, in order, with a deadline of its own" {
  var passage = hit()
  expect passage.answer(each("b", "stranger"), :pass, at(0s)) fails :not_your_turn
  passage.answer("a", :amend(damage(20), Map(), []), at(99ms))
  expect passage.answer("a", :pass, at(99ms)) fails :not_your_turn
  passage.answer("b", :amend(damage(20), Map(), []), at(198ms))
  passage.answer("c", :pass, at(297ms))

  expect passage.verdicts == [:amended, :passed, :passed]
  expect passage.trail.fields == damage(20)
  expect passage.current_editor() is none and not passage.expire(at(1h))
}

test "an answer at the deadline is late, before and after the turn expires" {
  var passage = hit()
  answer: Answer = each(:amend(damage(99), Map(), []), :cancel(none))
  expect not passage.expire(at(99ms))
  expect passage.answer("a", answer, at(100ms)) fails :too_late
  expect passage.expire(at(100ms))
  expect passage.answer("a", answer, at(101ms)) fails :too_late

  expect passage.trail.fields == damage(10)
  expect passage.current_editor() == "b"
}

test "a cancel is final" {
  var passage = hit()
  passage.answer("a", :cancel("parried"), at(0s))
  expect passage.answer("c", :pass, at(0s)) fails :not_your_turn
  expect passage.cancellation == Cancellation { editor: "a", reason: "parried" }
  expect passage.verdicts == [:canceled]
}

test "editors that have gone are skipped" {
  var passage = hit()
  for _ in 0..2 { passage.skip(at(20ms)) }
  expect passage.verdicts == [:left, :left]
  expect passage.current_editor() == "c" and passage.deadline == at(120ms)
}
