// The state that all connections share. A change runs on a draft, so one that fails or panics
// leaves the broker as it was.
part broker/topics, broker/events, broker/turns

import shared_state { SharedState, Table, Tx, Visitor }
import tasks
import ./conflicts { Tally }
import ./deadlines { Deadlines }
import ./debts { Debt, Debts }
import ./event { Event }
import ./lineup { Lineup }
import ./name { Name }
import ./order { Editor }
import ./outbox { Batch, Outboxes }
import ./passage { Answer, AnswerError, Passage }
import ./protocol {
  Message, Outcome, Publish, Published, Refusal, Report, Request, Subscribe, Subscribed,
  Subscription,
}
import ./trail { AdjustError, Trail }

// Wakes when `departures` has gone up.
pub const editor_left: tasks.Notify = tasks.Notify.new()

pub shared port Bus = SharedState<Broker>

pub type Broker {
  pub readonly outboxes: Outboxes = Outboxes(),
  pub readonly debts: Debts = Debts(),
  pub readonly departures: Int = 0,  // how many times an editor has left a topic
  mods: Table<Name, Mod> = Table(),
  topics: Table<Name, Topic> = Table(),
  open_events: Table<Int, Event> = Table(),  // those that are waiting for an editor
  open_counts: Table<Name, Int> = Table(),   // by publisher, connected or not
  last_event: Int = 0,
  tally: Tally = Tally(),
  deadlines: Deadlines = Deadlines(),
}
  claim @last_event >= 0
  claim every id: Int {
    if @open_events.get(id) is some(event) { event.id == id and 1 <= id <= @last_event }
  }

  // Only an answer changes or cancels an event.
  claim every method except [handle, answer] {
    every id in 1..=old @last_event { @leaves_event_alone(old self, id) }
  }

  // An event is never dropped without its outcome, and its number is never used again.
  claim every method except [settle] {
    @last_event >= old @last_event and every id in 1..=@last_event {
      is_known = (old @open_events).has(id) or id > old @last_event
      not is_known
        or @open_events.has(id)
        or any Broker.settle(_, _, outcome) returned _ { outcome.event == id }
    }
  }

  // Every turn is timed by the clock.
  claim every method {
    before Passage.new(_, _, _, now) { last Clock.monotonic returned now }
  }
  claim every method {
    before Passage.expire(_, now) { last Clock.monotonic returned now }
  }
  claim every method {
    before Passage.skip(_, now) { last Clock.monotonic returned now }
  }

  // Only a mod's own request or departure changes a topic's order.
  claim every method except [handle, subscribe, publish, refresh, unsubscribe, unsubscribe_some] {
    every topic: Name { identical(@topics.get(topic), (old @topics).get(topic)) }
  }

// Whether an event that's still open has the trail that it had earlier, and no new cancel. It may
// have moved on to later editors, but never back, and no turn has been given more time.
spec fn Broker.leaves_event_alone(self, earlier: Broker, id: Int) -> Bool {
  event = @open_events.get(id) else return true
  was = earlier.open_events.get(id) else return false
  event.topic == was.topic
    and event.publisher == was.publisher
    and event.passage.editors == was.passage.editors
    and event.passage.cancellation == was.passage.cancellation
    and identical(event.passage.trail, was.passage.trail)
    and event.passage.turn_length == was.passage.turn_length
    and if event.passage.verdicts.size == was.passage.verdicts.size {
      event.passage.deadline == was.passage.deadline
    } else {
      event.passage.verdicts.size > was.passage.verdicts.size
    }
}

// A mod that is connected. Each subscription has the last event that was published before it began.
type Mod { subscriptions: Map<Subscription, Int> = Map() }

fn Broker.visit_tables(edit self, edit visitor: Visitor) {
  @outboxes.visit_tables(edit visitor)
  @debts.visit_tables(edit visitor)
  @mods.visit(edit visitor)
  @topics.visit(edit visitor)
  @open_events.visit(edit visitor)
  @open_counts.visit(edit visitor)
  @tally.visit_tables(edit visitor)
  @deadlines.visit_tables(edit visitor)
}

pub fn new() -> SharedState<Broker> { shared_state.new(Broker {}, Broker.visit_tables) }

// Returns false if a connected mod already has the name.
pub fn Broker.join(edit self, edit tx: Tx, mod: Name) -> Bool {
  if @mods.has(mod) { return false }
  @mods.put(mod, Mod {})
  @outboxes.open(mod)
  @tell(edit tx, mod, :ok)
  true
}

// Undoes `join`, once `unsubscribe_some` has taken the mod out of all of its topics. Both run as
// cleanups, which nothing retries, so they only remove rows.
pub fn Broker.leave(edit self, mod: Name) {
  require not @has_subscriptions(mod)
  claim if (old @mods).has(mod) { Outboxes.close(mod: mod) called }

  @mods.remove(mod)
  @outboxes.close(mod)
}

// Carries out a request, and queues its reply ahead of any other message that it causes. A
// refusal relies on the draft being dropped to undo what came before it.
pub fn Broker.handle(edit self, edit tx: Tx, mod: Name, request: Request) fails Refusal {
  // An answer counts as its sender's, and no other request changes an event.
  claim before Broker.answer(broker, _, editor, id, answer) {
    editor == mod
      and identical(request.answer(), some((id, answer)))
      and identical(broker, old self)
  }

  claim if request.answer() is none {
    every id in 1..=old @last_event { @leaves_event_alone(old self, id) }
  } else {
    Broker.answer.calls.size == 1 and succeeds == Broker.answer returned _
  }

  claim before Broker.subscribe(_, _, subscriber, asked) {
    subscriber == mod and request == :subscribe(asked)
  }

  claim before Broker.unsubscribe(_, _, leaver, asked) {
    leaver == mod and request == :unsubscribe(asked)
  }

  claim before Broker.publish(_, _, publisher, asked) {
    publisher == mod and identical(request, :publish(asked))
  }

  match request {
    :hello(_) => fail Refusal { reason: :already_named }
    :subscribe(subscribe) => @subscribe(edit tx, mod, subscribe)
    :unsubscribe(subscription) => {
      @tell(edit tx, mod, :ok)
      @unsubscribe(edit tx, mod, subscription)
    }
    :publish(publish) => @publish(edit tx, mod, publish)
    :pass(pass) => @answer(edit tx, mod, pass.event, :pass)
    :amend(amend) =>
      @answer(edit tx, mod, amend.event, :amend(amend.set, amend.adjust, amend.remove))
    :cancel(cancel) => @answer(edit tx, mod, cancel.event, :cancel(cancel.reason))
    :report => @tell(edit tx, mod, :report(Report { conflicts: @tally.report() }))
  }
}

pub fn Broker.report_size(self) -> Int { @tally.report_size() }

pub fn Broker.tell(edit self, edit tx: Tx, mod: Name, message: Message) {
  // A turn is sent by `begin_turn`, and an outcome never goes to one mod alone.
  proved require message is not :turn(_) | :outcome(_)
  claim Outboxes.send.calls.size == 1
  claim before Outboxes.send(_, _, receiver, line) {
    receiver == mod and line.value == message.line()
  }

  @outboxes.send(edit tx, mod, Frozen.of(message.line()))
}

// Sends one copy of a message to each mod that observes the topic or is among `others`.
fn Broker.announce(edit self, edit tx: Tx, topic: Name, others: [Name], message: Message) {
  claim before Outboxes.send(_, _, _, line) { line.value == message.line() }
  claim every mod: Name {
    is_observer = (old @topics).get(topic) is some(found) and found.observers.has(mod)
    Outboxes.send(mod: mod).calls.size == Int(is_observer or others.has(mod))
  }

  var receivers = Set.of(others)
  if @topics.get(topic) is some(found) { receivers.add_all(found.observers) }

  // With its spare capacity, an outcome could take more memory than its event gives back.
  var text = message.line()
  text.shrink_to_fit()
  line = Frozen.of(text)
  for mod in receivers { @outboxes.send(edit tx, mod, line) }
}

pub fn Broker.take_batch(edit self, mod: Name, size: Size) -> Batch {
  @outboxes.take_batch(mod, size)
}

pub fn Broker.mark_stuck(edit self, mod: Name) { @outboxes.mark_stuck(mod) }

pub fn Broker.cut_off(edit self, edit tx: Tx, mod: Name) { @outboxes.cut_off(edit tx, mod) }

pub fn Broker.cut_off_slow_mods(edit self, edit tx: Tx) { @outboxes.cut_off_slow_mods(edit tx) }
