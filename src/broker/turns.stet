// Moves an open event on from one editor to the next, and at last settles it.
part of broker

// Whether an event is waiting for this mod's answer.
spec fn Broker.is_turn_of(self, mod: Name, id: Int) -> Bool {
  event = @open_events.get(id) else return false
  event.passage.current_editor() == mod and @is_editor_of(mod, event)
}

// Gives an event to its next editor that's still there, or settles it if there's none.
fn Broker.pass_on(edit self, edit tx: Tx, id: Int) {
  claim if @open_events.has(id) {
    any Broker.begin_turn(_, _, editor, begun) returned _ {
      begun == id and @is_turn_of(editor, id)
    }
  }

  // Only an editor that has left is skipped, and the outcome has all that the others did.
  claim before Passage.skip(passage, _) {
    passage.current_editor() is some(editor)
      and not (old self).is_editor_of(editor, (old @open_events).at(id))
  }

  claim before Broker.settle(broker, _, outcome) {
    outcome.event == id and broker.leaves_event_alone(old self, id)
  }

  while @is_abandoned(@open_events.at(id)) {
    invariant every other: Int {
      @open_events.has(other) == (old @open_events).has(other)
        and @leaves_event_alone(old self, other)
    }

    @open_events.at_to_edit(id).passage.skip(Clock.monotonic())
  }

  event = @open_events.at(id)
  editor = event.passage.current_editor() else return @settle(edit tx, event.outcome())
  @begin_turn(edit tx, editor, id)
}

// Sends an editor its turn. It records that line in the event, for later editors to share, and
// updates what the event owes and when it's due.
fn Broker.begin_turn(edit self, edit tx: Tx, editor: Name, id: Int) {
  // A turn goes only to the editor that has it.
  proved require @is_turn_of(editor, id)
  claim Outboxes.send.calls.size == 1
  claim before Outboxes.send(_, _, receiver, line) {
    receiver == editor and line.value == Message.turn((old @open_events).at(id).turn()).line()
  }

  edit event = @open_events.at_to_edit(id)
  debt = debts.debt_of(event.passage.value)
  line = event.share_turn(Message.turn(event.turn()).line())
  @outboxes.send(edit tx, editor, line)
  @set_debt(id, debt)
  @deadlines.update(edit tx, @open_events, id)
}

fn Broker.set_debt(edit self, id: Int, debt: Debt) {
  edit event = @open_events.at_to_edit(id)
  observers = @topics.get(event.topic)?.observers.size else 0
  @debts.update(event.topic, observers, from: event.debt, to: debt)
  event.debt = debt
}

// When `expire_turn` next has to be called.
pub fn Broker.next_deadline(self) -> MonotonicTime { @deadlines.next() }

// Ends the turn that is most overdue, if any is. It ends just one so that other tasks get to run.
pub fn Broker.expire_turn(edit self, edit tx: Tx) {
  id = @deadlines.skip_to_open_turn(@open_events) else return
  if @open_events.at_to_edit(id).passage.expire(Clock.monotonic()) { @pass_on(edit tx, id) }
}

fn Broker.is_abandoned(self, event: Event) -> Bool {
  event.passage.current_editor() is some(editor) and not @is_editor_of(editor, event)
}

// Returns the events that are waiting for an editor that has left, oldest first.
pub fn Broker.abandoned_events(self) -> List<Int> {
  @open_events.keys_where((_, event) => @is_abandoned(event)).sorted()
}

// Moves an event on, if it's still waiting for an editor that has left.
pub fn Broker.rescue(edit self, edit tx: Tx, id: Int) {
  if @open_events.get(id) is some(event) and @is_abandoned(event) { @pass_on(edit tx, id) }
}

fn Broker.settle(edit self, edit tx: Tx, outcome: Outcome) {
  // An event has one outcome, once it has been canceled or every editor has had its turn.
  proved require @open_events.get(outcome.event) is some(event)
    and event.passage.current_editor() is none
    and identical(outcome, event.outcome())
  claim not @open_events.has(outcome.event) and @last_event == old @last_event
  claim every id: Int {
    id == outcome.event or @open_events.has(id) == (old @open_events).has(id)
  }

  claim Broker.announce called
  claim before Broker.announce(broker, _, topic, others, message) {
    if Broker.announce called {
      message is :conflict(_)
    } else {
      identical(message, :outcome(outcome))
        and topic == outcome.topic
        and others == [outcome.publisher]
        and identical(broker.topics, old @topics)
    }
  }

  // Its trail is counted for conflicts once, unless it was canceled.
  claim Tally.record.calls.size == Int(outcome.canceled is none)
  claim before Tally.record(_, topic, changes) {
    topic == outcome.topic and changes == outcome.trail
  }

  @set_debt(outcome.event, Debt {})
  @open_events.remove(outcome.event)
  @deadlines.update(edit tx, @open_events, outcome.event)
  @open_counts.at_to_edit(outcome.publisher) -= 1
  if @open_counts.at(outcome.publisher) == 0 { @open_counts.remove(outcome.publisher) }

  @announce(edit tx, outcome.topic, [outcome.publisher], :outcome(outcome))

  // None of a canceled event's changes take effect, so nobody has lost out to another editor.
  if outcome.canceled is not none { return }
  for conflict in @tally.record(outcome.topic, outcome.trail) {
    @announce(
      edit tx,
      outcome.topic,
      [conflict.overwriter, conflict.overwritten],
      :conflict(conflict),
    )
  }
}
