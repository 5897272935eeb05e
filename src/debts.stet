// The messages that open events have yet to send. Memory is set aside for them, so that an event
// that has been accepted can finish even if nobody reads.
import shared_state { Table, Visitor }
import ./event { Event }
import ./name { Name }

data Debt {
  direct: Int = 0,   // messages that go to one mod
  notices: Int = 0,  // messages that go to every observer
  last_turn: Frozen<Text>? = none,
}

pub type Debts {
  pub readonly messages: Int = 0,  // counting a notice once for each observer
  by_event: Table<Int, Debt> = Table(),
  notices_by_topic: Table<Name, Int> = Table(),
}

pub fn Debts.new() -> Debts { Debts {} }

pub fn Debts.visit_tables(edit self, edit visitor: Visitor) {
  @by_event.visit(edit visitor)
  @notices_by_topic.visit(edit visitor)
}

// Records what an event owes once its current turn has been sent. The outcome's text, and its place
// in the publisher's outbox, are left out, since they take less than the event gives back.
pub fn Debts.record(edit self, event: Event, observers: Int) {
  passage = event.passage
  later_turns = passage.editors.value.size - passage.verdicts.size - 1

  // Each change is overwritten once at most, and each conflict is between two of the amenders.
  amenders = passage.verdicts.count(verdict => verdict == :amended)
  conflicts = min(passage.trail.changes.size, amenders * (amenders - 1) / 2)

  edit debt = @by_event.get_or_insert(event.id, Debt {})
  more_direct = later_turns + 2 * conflicts - debt.direct
  more_notices = 1 + conflicts - debt.notices
  debt.direct += more_direct
  debt.notices += more_notices
  @add(event.topic, observers, more_direct, more_notices)
}

// Does nothing for an event that settled without sending a turn.
pub fn Debts.clear(edit self, id: Int, topic: Name, observers: Int) {
  Debt { direct, notices, .. } = @by_event.get(id) else return
  @add(topic, observers, -direct, -notices)
  @by_event.remove(id)
}

fn Debts.add(edit self, topic: Name, observers: Int, direct: Int, notices: Int) {
  @messages += direct + notices * observers
  if notices == 0 { return }

  edit total = @notices_by_topic.get_or_insert(topic, 0)
  total += notices
  if total == 0 { @notices_by_topic.remove(topic) }
}

// `count` is negative for observers that have left.
pub fn Debts.add_observers(edit self, topic: Name, count: Int) {
  @messages += count * (@notices_by_topic.get(topic) else 0)
}

// Editors that are shown the same fields share one line, so a turn that follows a late or departed
// editor's takes no more than its place in an outbox.
pub fn Debts.share_turn(edit self, id: Int, take line: Text) -> Frozen<Text> {
  claim result.value == old line

  edit debt = @by_event.get_or_insert(id, Debt {})
  if debt.last_turn is some(last) and last.value == line { return last }
  shared = Frozen.of(line)
  debt.last_turn = shared
  shared
}
