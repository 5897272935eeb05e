// The state that all connections share. A change runs on a draft, so one that fails or panics
// leaves the broker as it was.
import shared_state { SharedState, Table, Tx, Visitor }
import tasks
import ./conflicts { Tally }
import ./deadlines { Deadlines }
import ./debts { Debt, Debts }
import ./event { Event }
import ./name { Name }
import ./order { Editor, Lineup }
import ./outbox { Batch, Outboxes }
import ./passage { Answer, AnswerError, Passage }
import ./protocol {
  Message, Outcome, Publish, Published, Refusal, Report, Request, Subscribe, Subscribed,
  Subscription,
}
import ./trail { AdjustError, Trail }

const max_subscriptions = 1024  // for each mod
const max_open_events = 1024    // for each publisher
const max_editors = 256         // for each topic
const max_fields = 256
const max_event_size = 64 << 10
const max_changes = 4096
const max_trail_size = 1 << 20

// A change copies each topic that it edits, and there may be no room to copy all of a mod's.
const topics_per_change = 64

// Wakes when `departures` has gone up.
pub const editor_left: tasks.Notify = tasks.Notify.new()

pub shared port Bus = SharedState<Broker>

pub type Broker {
  pub readonly outboxes: Outboxes = Outboxes(),
  pub readonly debts: Debts = Debts(),
  pub readonly departures: Int = 0,  // how many times an editor has left a topic
  mods: Table<Name, Mod> = Table(),
  topics: Table<Name, Topic> = Table(),
  open_events: Table<Int, Event> = Table(),  // those that are waiting for an editor
  open_counts: Table<Name, Int> = Table(),   // by publisher, connected or not
  last_event: Int = 0,
  tally: Tally = Tally(),
  deadlines: Deadlines = Deadlines(),
}
  claim @last_event >= 0
  claim every id: Int {
    if @open_events.get(id) is some(event) { event.id == id and 1 <= id <= @last_event }
  }

  // Only an answer changes or cancels an event.
  claim every method except [handle, answer] {
    every id in 1..=old @last_event { @leaves_event_alone(old self, id) }
  }

  // An event is never dropped without its outcome, and its number is never used again.
  claim every method except [settle] {
    @last_event >= old @last_event and every id in 1..=@last_event {
      is_known = (old @open_events).has(id) or id > old @last_event
      not is_known
        or @open_events.has(id)
        or any Broker.settle(_, _, outcome) returned _ { outcome.event == id }
    }
  }

  // Every turn is timed by the clock.
  claim every method {
    before Passage.new(_, _, _, now) { last Clock.monotonic returned now }
  }
  claim every method {
    before Passage.expire(_, now) { last Clock.monotonic returned now }
  }
  claim every method {
    before Passage.skip(_, now) { last Clock.monotonic returned now }
  }

  // Only a mod's own request or departure changes a topic's order.
  claim every method except [handle, subscribe, publish, refresh, unsubscribe, unsubscribe_some] {
    every topic: Name { identical(@topics.get(topic), (old @topics).get(topic)) }
  }

// Whether an event that's still open has the trail that it had earlier, and no new cancel. It may
// have moved on to later editors, but never back, and no turn has been given more time.
spec fn Broker.leaves_event_alone(self, earlier: Broker, id: Int) -> Bool {
  event = @open_events.get(id) else return true
  was = earlier.open_events.get(id) else return false
  event.topic == was.topic
    and event.publisher == was.publisher
    and event.passage.editors == was.passage.editors
    and event.passage.cancellation == was.passage.cancellation
    and identical(event.passage.trail, was.passage.trail)
    and event.passage.turn_length == was.passage.turn_length
    and if event.passage.verdicts.size == was.passage.verdicts.size {
      event.passage.deadline == was.passage.deadline
    } else {
      event.passage.verdicts.size > was.passage.verdicts.size
    }
}

spec fn Broker.editors_of(self, topic: Name) -> [Frozen<Editor>] {
  found = @topics.get(topic) else return []
  found.lineup.editors
}

// Whether an event is waiting for this mod's answer.
spec fn Broker.is_turn_of(self, mod: Name, id: Int) -> Bool {
  event = @open_events.get(id) else return false
  event.passage.current_editor() == mod and @is_editor_of(mod, event)
}

// A mod that is connected. Each subscription has the last event that was published before it began.
type Mod { subscriptions: Map<Subscription, Int> = Map() }

// A kind of event. It has a row only while it has subscribers.
type Topic { lineup: Lineup = Lineup(), observers: Set<Name> = Set() }

fn Broker.visit_tables(edit self, edit visitor: Visitor) {
  @outboxes.visit_tables(edit visitor)
  @debts.visit_tables(edit visitor)
  @mods.visit(edit visitor)
  @topics.visit(edit visitor)
  @open_events.visit(edit visitor)
  @open_counts.visit(edit visitor)
  @tally.visit_tables(edit visitor)
  @deadlines.visit_tables(edit visitor)
}

pub fn new() -> SharedState<Broker> { shared_state.new(Broker {}, Broker.visit_tables) }

// Returns false if a connected mod already has the name.
pub fn Broker.join(edit self, edit tx: Tx, mod: Name) -> Bool {
  if @mods.has(mod) { return false }
  @mods.put(mod, Mod {})
  @outboxes.open(mod)
  @tell(edit tx, mod, :ok)
  true
}

// Undoes `join`, once `unsubscribe_some` has taken the mod out of all of its topics. Both run as
// cleanups, which nothing retries, so they only remove rows.
pub fn Broker.leave(edit self, mod: Name) {
  require not @has_subscriptions(mod)
  claim if (old @mods).has(mod) { Outboxes.close(mod: mod) called }

  @mods.remove(mod)
  @outboxes.close(mod)
}

// Carries out a request, and queues its reply ahead of any other message that it causes. A
// refusal relies on the draft being dropped to undo what came before it.
pub fn Broker.handle(edit self, edit tx: Tx, mod: Name, request: Request) fails Refusal {
  // An answer counts as its sender's, and no other request changes an event.
  claim before Broker.answer(broker, _, editor, id, answer) {
    editor == mod
      and identical(request.answer(), some((id, answer)))
      and identical(broker, old self)
  }

  claim if request.answer() is none {
    every id in 1..=old @last_event { @leaves_event_alone(old self, id) }
  } else {
    Broker.answer.calls.size == 1 and succeeds == Broker.answer returned _
  }

  claim before Broker.subscribe(_, _, subscriber, asked) {
    subscriber == mod and request == :subscribe(asked)
  }

  claim before Broker.unsubscribe(_, _, leaver, asked) {
    leaver == mod and request == :unsubscribe(asked)
  }

  claim before Broker.publish(_, _, publisher, asked) {
    publisher == mod and identical(request, :publish(asked))
  }

  match request {
    :hello(_) => fail Refusal { reason: :already_named }
    :subscribe(subscribe) => @subscribe(edit tx, mod, subscribe)
    :unsubscribe(subscription) => {
      @tell(edit tx, mod, :ok)
      @unsubscribe(edit tx, mod, subscription)
    }
    :publish(publish) => @publish(edit tx, mod, publish)
    :pass(pass) => @answer(edit tx, mod, pass.event, :pass)
    :amend(amend) =>
      @answer(edit tx, mod, amend.event, :amend(amend.set, amend.adjust, amend.remove))
    :cancel(cancel) => @answer(edit tx, mod, cancel.event, :cancel(cancel.reason))
    :report => @tell(edit tx, mod, :report(Report { conflicts: @tally.report() }))
  }
}

pub fn Broker.tell(edit self, edit tx: Tx, mod: Name, message: Message) {
  // A turn is sent by `begin_turn`, and an outcome never goes to one mod alone.
  proved require message is not :turn(_) | :outcome(_)
  claim Outboxes.send.calls.size == 1
  claim before Outboxes.send(_, _, receiver, line) {
    receiver == mod and line.value == message.line()
  }

  @outboxes.send(edit tx, mod, Frozen.of(message.line()))
}

pub fn Broker.take_batch(edit self, mod: Name, size: Size) -> Batch {
  @outboxes.take_batch(mod, size)
}

pub fn Broker.cut_off_slow_mods(edit self, edit tx: Tx) { @outboxes.cut_off_slow_mods(edit tx) }

pub fn Broker.cut_off(edit self, edit tx: Tx, mod: Name) { @outboxes.cut_off(edit tx, mod) }

pub fn Broker.report_size(self) -> Int { @tally.report_size() }

pub fn Broker.mark_stuck(edit self, mod: Name) { @outboxes.mark_stuck(mod) }

fn Broker.is_stale(self, topic: Name) -> Bool { @topics.get(topic)?.lineup.is_stale == true }

// Places a topic's editors afresh, if a departure has called for that. Call it before their order
// is shown to a mod, or given to an event.
fn Broker.refresh(edit self, topic: Name) {
  claim @has_only_refreshed(old self, topic)

  if @is_stale(topic) { @topics.at_to_edit(topic).lineup.refresh() }
}

// Whether the topics are as they were earlier, except that this one is no longer stale.
spec fn Broker.has_only_refreshed(self, earlier: Broker, topic: Name) -> Bool {
  not @is_stale(topic)
    and is_permutation(@editors_of(topic), earlier.editors_of(topic))
    and every other: Name {
      is_refreshed = other == topic and earlier.is_stale(topic)
      is_refreshed or identical(@topics.get(other), earlier.topics.get(other))
    }
}

fn Broker.subscribe(edit self, edit tx: Tx, mod: Name, request: Subscribe) {
  // What a mod declares is what its topic's order honors, and no other editor is lost.
  claim if succeeds and request.role == :editor {
    others = (old self).editors_of(request.topic).filter(other => other.name != mod)
    is_permutation(@editors_of(request.topic), others + [Frozen.of(declared_by(mod, request))])
  }

  claim if fails Refusal { reason: :circular, .. } { Lineup.declare failed _ }
  claim before Lineup.declare(lineup, editor) {
    identical(lineup.editors, (old self).editors_of(request.topic))
      and identical(editor, declared_by(mod, request))
  }

  // An observer changes no order, unless that was due to be refreshed.
  claim if succeeds { not @is_stale(request.topic) }
  claim if request.role == :observer {
    is_permutation(@editors_of(request.topic), (old self).editors_of(request.topic))
  }

  claim every topic: Name {
    is_placed = topic == request.topic and (request.role == :editor or (old self).is_stale(topic))
    is_placed or identical(@editors_of(topic), (old self).editors_of(topic))
  }

  edit subscriptions = @mods.at_to_edit(mod).subscriptions
  _ = subscriptions.get_or_insert(
    Subscription { topic: request.topic, role: request.role },
    @last_event,
  )
  if subscriptions.size > max_subscriptions { fail Refusal { reason: :too_many_subscriptions } }

  edit topic = @topics.get_or_insert(request.topic, Topic {})
  match request.role {
    :observer => if topic.observers.add(mod) { @debts.add_observers(request.topic, 1) }
    :editor => {
      editor = Editor {
        name: mod,
        before: Set.of(request.before),
        after: Set.of(request.after),
        priority: request.priority,
      }

      topic.lineup.declare(editor) catch circle {
        fail Refusal { reason: :circular, circle: circle.editors.map(one => one.name) }
      }
    }
  }

  @refresh(request.topic)
  editors = @topics.at(request.topic).lineup.names()
  if editors.size > max_editors { fail Refusal { reason: :too_many_editors } }
  @tell(edit tx, mod, :subscribed(Subscribed { topic: request.topic, editors }))
}

spec fn declared_by(mod: Name, request: Subscribe) -> Editor {
  Editor {
    name: mod,
    before: Set.of(request.before),
    after: Set.of(request.after),
    priority: request.priority,
  }
}

fn Broker.unsubscribe(edit self, edit tx: Tx, mod: Name, subscription: Subscription) {
  // Every other editor keeps its place.
  claim every topic: Name {
    editors = (old self).editors_of(topic)
    is_withdrawn = subscription == Subscription { topic, role: :editor }
      and (old @mods).at(mod).subscriptions.has(subscription)
    identical(
      @editors_of(topic),
      if is_withdrawn { editors.filter(editor => editor.name != mod) } else { editors },
    )
  }

  if @mods.at_to_edit(mod).subscriptions.swap_remove(subscription) is none { return }

  edit topic = @topics.at_to_edit(subscription.topic)
  match subscription.role {
    :observer => {
      topic.observers.swap_remove(mod)
      @debts.add_observers(subscription.topic, -1)
    }
    :editor => {
      topic.lineup.withdraw(mod)
      @departures += 1
      tx.wake_all(editor_left)
    }
  }

  if topic.observers.is_empty() and topic.lineup.editors.is_empty() {
    @topics.remove(subscription.topic)
  }
}

pub fn Broker.has_subscriptions(self, mod: Name) -> Bool {
  @mods.get(mod) is some(found) and not found.subscriptions.is_empty()
}

// Takes a departing mod out of as many topics as one change has room for. The events that were
// waiting for it are left to `rescue`.
pub fn Broker.unsubscribe_some(edit self, edit tx: Tx, mod: Name) {
  claim before Broker.unsubscribe(_, _, leaver, _) { leaver == mod }

  subscriptions = @mods.at(mod).subscriptions.keys()
  for subscription in subscriptions.first_items(topics_per_change) {
    @unsubscribe(edit tx, mod, subscription)
  }
}

// Whether a mod still has the editor's subscription that it had when an event was published.
fn Broker.is_editor_of(self, mod: Name, event: Event) -> Bool {
  subscription = Subscription { topic: event.topic, role: :editor }
  @mods.get(mod)?.subscriptions.get(subscription) is some(since) and since < event.id
}

fn Broker.publish(edit self, edit tx: Tx, mod: Name, request: Publish) {
  claim @has_only_refreshed(old self, request.topic)

  // An event starts as it was published, with all of its topic's editors ahead of it, in order.
  claim if succeeds { Broker.pass_on(id: @last_event) called }
  claim before Broker.pass_on(broker, _, id) {
    event = broker.open_events.at(id)
    broker.has_only_refreshed(old self, request.topic)
      and event.topic == request.topic
      and event.publisher == mod
      and event.passage.editors.value == broker.editors_of(request.topic).map(editor => editor.name)
      and event.passage.verdicts.is_empty()
      and event.passage.cancellation is none
      and identical(event.passage.trail.original, request.fields)
      and event.passage.turn_length == Duration.from_ms(request.deadline_ms)
  }

  @refresh(request.topic)
  lineup = @topics.get(request.topic)?.lineup else Lineup()
  passage =
    Passage(lineup, request.fields, Duration.from_ms(request.deadline_ms), Clock.monotonic())
  check_size(passage.trail)

  edit open_count = @open_counts.get_or_insert(mod, 0)
  if open_count >= max_open_events { fail Refusal { reason: :too_many_events } }
  open_count += 1

  @last_event += 1
  id = @last_event
  @open_events.put(id, Event { id, topic: request.topic, publisher: mod, passage: Box.of(passage) })
  @tell(edit tx, mod, :published(Published { event: id }))
  @pass_on(edit tx, id)
}

fn Broker.answer(edit self, edit tx: Tx, mod: Name, id: Int, answer: Answer) {
  // An answer that's out of turn, or late by the clock, is refused and changes no event.
  claim if succeeds or not @leaves_event_alone(old self, id) {
    (old self).is_turn_of(mod, id)
      and any Clock.monotonic() returned now { now < (old @open_events).at(id).passage.deadline }
  }

  claim every other in 1..=old @last_event { other == id or @leaves_event_alone(old self, other) }

  // Any other is refused only for its size, or for an adjustment that can't be made.
  claim if fails Refusal(refusal) and (old self).is_turn_of(mod, id) {
    refusal.reason is :event_too_large | :trail_too_long
      or not answer.fits((old @open_events).at(id).passage.trail)
      or any Clock.monotonic() returned now { now >= (old @open_events).at(id).passage.deadline }
  }

  // Once it's taken, the event moves on with what it asked for.
  claim if succeeds { Broker.pass_on(id: id) called }
  claim before Broker.pass_on(broker, _, _) {
    any Clock.monotonic() returned now {
      broker.open_events.at(id).passage
        .has_taken((old @open_events).at(id).passage, mod, answer, now)
    }
  }

  if @open_events.get(id) is some(open) and not @is_editor_of(mod, open) {
    fail Refusal { reason: :not_your_turn }
  }

  was_published = 1 <= id <= @last_event
  edit event = @open_events.get_to_edit(id)
    else fail Refusal { reason: if was_published { :too_late } else { :not_your_turn } }
  event.passage.answer(mod, answer, Clock.monotonic()) catch error {
    fail match error {
      AnswerError(:too_late) => Refusal { reason: :too_late }
      AnswerError(:not_your_turn) => Refusal { reason: :not_your_turn }
      AdjustError { field, misfit: :not_a_number } => Refusal { reason: :not_a_number, field }
      AdjustError { field, misfit: :out_of_range } => Refusal { reason: :out_of_range, field }
    }
  }

  check_size(event.passage.trail)
  @tell(edit tx, mod, :ok)
  @pass_on(edit tx, id)
}

fn check_size(trail: Trail) {
  if trail.fields.size > max_fields or trail.size_of_fields() > max_event_size {
    fail Refusal { reason: :event_too_large }
  }

  if trail.changes.size > max_changes or trail.size_of_changes() > max_trail_size {
    fail Refusal { reason: :trail_too_long }
  }
}

// Gives an event to its next editor that's still there, or settles it if there's none.
fn Broker.pass_on(edit self, edit tx: Tx, id: Int) {
  claim if @open_events.has(id) {
    any Broker.begin_turn(_, _, editor, begun) returned _ {
      begun == id and @is_turn_of(editor, id)
    }
  }

  // Only an editor that has left is skipped, and the outcome has all that the others did.
  claim before Passage.skip(passage, _) {
    passage.current_editor() is some(editor)
      and not (old self).is_editor_of(editor, (old @open_events).at(id))
  }

  claim before Broker.settle(broker, _, outcome) {
    outcome.event == id and broker.leaves_event_alone(old self, id)
  }

  while @is_abandoned(@open_events.at(id)) {
    invariant identical(@mods, old @mods)
    invariant every other: Int {
      @open_events.has(other) == (old @open_events).has(other)
        and @leaves_event_alone(old self, other)
    }

    @open_events.at_to_edit(id).passage.skip(Clock.monotonic())
  }

  event = @open_events.at(id)
  editor = event.passage.current_editor() else return @settle(edit tx, event.outcome())
  @begin_turn(edit tx, editor, id)
}

// Sends an editor its turn. It records that line in the event, for later editors to share, and
// updates what the event owes and when it's due.
fn Broker.begin_turn(edit self, edit tx: Tx, editor: Name, id: Int) {
  // A turn goes only to the editor that has it.
  proved require @is_turn_of(editor, id)
  claim Outboxes.send.calls.size == 1
  claim before Outboxes.send(_, _, receiver, line) {
    receiver == editor and line.value == Message.turn((old @open_events).at(id).turn()).line()
  }

  edit event = @open_events.at_to_edit(id)
  debt = debts.debt_of(event.passage.value)
  line = event.share_turn(Message.turn(event.turn()).line())
  @outboxes.send(edit tx, editor, line)
  @set_debt(id, debt)
  @deadlines.update(edit tx, @open_events, id)
}

fn Broker.set_debt(edit self, id: Int, debt: Debt) {
  edit event = @open_events.at_to_edit(id)
  observers = @topics.get(event.topic)?.observers.size else 0
  @debts.update(event.topic, observers, from: event.debt, to: debt)
  event.debt = debt
}

fn Broker.is_abandoned(self, event: Event) -> Bool {
  event.passage.current_editor() is some(editor) and not @is_editor_of(editor, event)
}

// Returns the events that are waiting for an editor that has left, oldest first.
pub fn Broker.abandoned_events(self) -> List<Int> {
  @open_events.keys_where((_, event) => @is_abandoned(event)).sorted()
}

// Moves an event on, if it's still waiting for an editor that has left.
pub fn Broker.rescue(edit self, edit tx: Tx, id: Int) {
  if @open_events.get(id) is some(event) and @is_abandoned(event) { @pass_on(edit tx, id) }
}

// When `expire_turn` next has to be called.
pub fn Broker.next_deadline(self) -> MonotonicTime { @deadlines.next() }

// Ends the turn that is most overdue, if any is. It ends just one so that other tasks get to run.
pub fn Broker.expire_turn(edit self, edit tx: Tx) {
  id = @deadlines.skip_to_open_turn(@open_events) else return
  if @open_events.at_to_edit(id).passage.expire(Clock.monotonic()) { @pass_on(edit tx, id) }
}

fn Broker.settle(edit self, edit tx: Tx, outcome: Outcome) {
  // An event has one outcome, once it has been canceled or every editor has had its turn.
  proved require @open_events.get(outcome.event) is some(event)
    and event.passage.current_editor() is none
    and identical(outcome, event.outcome())
  claim not @open_events.has(outcome.event) and @last_event == old @last_event
  claim every id: Int {
    id == outcome.event or @open_events.has(id) == (old @open_events).has(id)
  }

  claim Broker.announce called
  claim before Broker.announce(broker, _, topic, others, message) {
    if Broker.announce called {
      message is :conflict(_)
    } else {
      identical(message, :outcome(outcome))
        and topic == outcome.topic
        and others == [outcome.publisher]
        and identical(broker.topics, old @topics)
    }
  }

  // Its trail is counted for conflicts once, unless it was canceled.
  claim Tally.record.calls.size == Int(outcome.canceled is none)
  claim before Tally.record(_, topic, changes) {
    topic == outcome.topic and changes == outcome.trail
  }

  @set_debt(outcome.event, Debt {})
  @open_events.remove(outcome.event)
  @deadlines.update(edit tx, @open_events, outcome.event)
  @open_counts.at_to_edit(outcome.publisher) -= 1
  if @open_counts.at(outcome.publisher) == 0 { @open_counts.remove(outcome.publisher) }

  @announce(edit tx, outcome.topic, [outcome.publisher], :outcome(outcome))

  // None of a canceled event's changes take effect, so nobody has lost out to another editor.
  if outcome.canceled is not none { return }
  for conflict in @tally.record(outcome.topic, outcome.trail) {
    @announce(
      edit tx,
      outcome.topic,
      [conflict.overwriter, conflict.overwritten],
      :conflict(conflict),
    )
  }
}

// Sends one copy of a message to each mod that observes the topic or is among `others`.
fn Broker.announce(edit self, edit tx: Tx, topic: Name, others: [Name], message: Message) {
  claim before Outboxes.send(_, _, _, line) { line.value == message.line() }
  claim every mod: Name {
    is_observer = (old @topics).get(topic) is some(found) and found.observers.has(mod)
    Outboxes.send(mod: mod).calls.size == Int(is_observer or others.has(mod))
  }

  var receivers = Set.of(others)
  if @topics.get(topic) is some(found) { receivers.add_all(found.observers) }

  // With its spare capacity, an outcome could take more memory than its event gives back.
  var text = message.line()
  text.shrink_to_fit()
  line = Frozen.of(text)
  for mod in receivers { @outboxes.send(edit tx, mod, line) }
}
