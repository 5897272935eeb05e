// The messages that open events have yet to send. Memory is set aside for them, so that an event
// that has been accepted can finish even if nobody reads.
import shared_state { Table, Visitor }
import ./name { Name }
import ./passage { Passage }

// What one event owes.
pub data Debt {
  direct: Int = 0,   // messages that go to one mod
  notices: Int = 0,  // messages that go to every observer
}

// What an event owes once its current turn has been sent. The outcome's text, and its place in the
// publisher's outbox, are left out, since they take less than the event gives back.
pub fn debt_of(passage: Passage) -> Debt {
  later_turns = passage.editors.value.size - passage.verdicts.size - 1

  // Each change is overwritten once at most, and each conflict is between two of the amenders.
  amenders = passage.verdicts.count(verdict => verdict == :amended)
  conflicts = min(passage.trail.changes.size, amenders * (amenders - 1) / 2)
  Debt { direct: later_turns + 2 * conflicts, notices: 1 + conflicts }
}

pub type Debts {
  pub readonly messages: Int = 0,  // counting a notice once for each observer
  notices_by_topic: Table<Name, Int> = Table(),
}

pub fn Debts.new() -> Debts { Debts {} }

pub fn Debts.visit_tables(edit self, edit visitor: Visitor) {
  @notices_by_topic.visit(edit visitor)
}

// Counts an event's new debt in place of its old one.
pub fn Debts.update(edit self, topic: Name, observers: Int, from: Debt, to: Debt) {
  more_notices = to.notices - from.notices
  @messages += to.direct - from.direct + more_notices * observers
  if more_notices == 0 { return }

  edit notices = @notices_by_topic.get_or_insert(topic, 0)
  notices += more_notices
  if notices == 0 { @notices_by_topic.remove(topic) }
}

// `count` is negative for observers that have left.
pub fn Debts.add_observers(edit self, topic: Name, count: Int) {
  @messages += count * (@notices_by_topic.get(topic) else 0)
}
