// A slow, plain broker, written from README.md and NOTES.md, for broker.tests to compare with. It
// has no limits, and shares only the types of the messages with the real one.
import json { Number, RawJson }
import ./adjustment { Adjustment }
import ./conflicts { Conflict }
import ./name { Name }
import ./passage { Cancellation, Verdict }
import ./protocol {
  Message, Outcome, PastTurn, Publish, Published, Refusal, RefusalReason, Report, Request, Role,
  Subscribe, Subscribed, Turn,
}
import ./trail { Adjustments, Change, FieldName }

pub data Member { mod: Name, asked: Subscribe }

// `so_far` is what observers would be sent if the event settled now.
data OpenEvent {
  so_far: Outcome,
  waiting: List<Name>,
  departed: List<Name> = [],
  turn_ms: Int,
  due_ms: Int = 0,
}

pub type Model {
  pub now_ms: Int = 0,
  pub readonly inboxes: Map<Name, List<Message>> = Map(),  // one for each connected mod
  pub readonly last_event: Int = 0,
  members: List<Member> = [],  // with each topic's editors in the order that they run
  stale: Set<Name> = Set(),    // the topics whose editors are to be placed afresh
  events: Map<Int, OpenEvent> = Map(),
  clashes: List<Conflict> = [],
}

pub fn Model.new() -> Model { Model {} }

pub fn Model.join(edit self, mod: Name) { @inboxes[mod] = [:ok] }

pub fn Model.leave(edit self, mod: Name) {
  for member in @members.filter(member => member.mod == mod) {
    @unsubscribe(mod, member.asked.topic, member.asked.role)
  }

  @inboxes.swap_remove(mod)
}

pub fn Model.receive(edit self, mod: Name) -> List<Message> { replace(edit @inboxes[mod], []) }

pub fn Model.topics(self) -> Set<Name> { Set.of(@members.map(member => member.asked.topic)) }

pub fn Model.open_events(self) -> List<Int> { @events.keys().sorted() }

pub fn Model.current_editor(self, id: Int) -> Name? { @events.get(id)?.waiting.first() }

pub fn Model.handle(edit self, mod: Name, request: Request) {
  match request {
    :hello(_) => @refuse(mod, :already_named)
    :subscribe(asked) => @subscribe(Member { mod, asked })
    :unsubscribe(asked) => {
      @send(mod, :ok)
      @unsubscribe(mod, asked.topic, asked.role)
    }
    :publish(asked) => @publish(mod, asked)
    :pass(asked) => if @accept_answer(mod, asked.event) { @end_turn(asked.event, :passed) }
    :amend(asked) => if @accept_answer(mod, asked.event, asked.adjust) { @amend(mod, asked) }
    :cancel(asked) => if @accept_answer(mod, asked.event) {
      @events[asked.event].so_far.canceled = Cancellation { editor: mod, reason: asked.reason }
      @end_turn(asked.event, :canceled)
    }
    :report => {
      conflicts = @clashes
        .filter(one => one.events >= 3)
        .sorted_by(one => (-one.events, "{one.topic} {one.overwriter} {one.overwritten}"))
      @send(mod, :report(Report { conflicts }))
    }
  }
}

pub fn Model.skip_departed_editors(edit self) {
  for id in @open_events() {
    if @events[id].departed.has(@events[id].waiting[0]) { @end_turn(id, :left) }
  }
}

pub fn Model.enforce_deadlines(edit self) {
  for id in @open_events().sorted_by(id => @events[id].due_ms) {
    if @events[id].due_ms <= @now_ms { @end_turn(id, :late) }
  }
}

fn Model.send(edit self, mod: Name, message: Message) {
  if edit @inboxes.get(mod) is some(inbox) { inbox.push(message) }
}

fn Model.refuse(edit self, mod: Name, reason: RefusalReason) {
  @send(mod, :refused(Refusal { reason }))
}

fn Member.is_in(self, topic: Name, role: Role) -> Bool {
  @asked.topic == topic and @asked.role == role
}

fn Model.names(self, topic: Name, role: Role) -> List<Name> {
  @members.filter(member => member.is_in(topic, role)).map(member => member.mod)
}

fn Member.precedes(self, other: Member) -> Bool {
  other.asked.after.has(@mod)
    or @asked.before.any(name => name == other.mod or other.asked.after.has(name))
}

// Returns false if `editor` is in a circle, or follows one.
fn place(editor: Member, editors: [Member], edit order: List<Member>, depth: Int) -> Bool {
  if order.has(editor) { return true }
  if depth > editors.size { return false }
  for other in editors {
    if other.precedes(editor) and not place(other, editors, edit order, depth + 1) { return false }
  }

  order.push(editor)
  true
}

// The editors that must follow one, directly or through others.
fn followers(editor: Member, editors: [Member]) -> List<Member> {
  var found = List<Member>()
  for _ in editors {
    found = editors.filter(other => editor.precedes(other) or found.any(one => one.precedes(other)))
  }

  found
}

fn running_priorities(editors: [Member]) -> Map<Name, Int> {
  var runs_at = Map<Name, Int>()
  for editor in editors.sorted_by(one => (-one.asked.priority.abs(), one.asked.priority < 0)) {
    var priority: Int = editor.asked.priority
    for other in editors {
      taken = runs_at.get(other.mod) else continue
      if followers(other, editors).has(editor) { priority = min(priority, taken) }
      if followers(editor, editors).has(other) { priority = max(priority, taken) }
    }

    runs_at[editor.mod] = priority
  }

  runs_at
}

// Returns none if there's a circle.
pub fn placed(editors: [Member]) -> List<Member>? {
  runs_at = running_priorities(editors)
  ranked = editors
    .sorted_by(member => member.mod)
    .sorted_by(member => -member.asked.priority)
    .sorted_by(member => -runs_at[member.mod])
  var order = List<Member>()
  for member in ranked {
    if not place(member, ranked, edit order, 0) { return none }
  }

  order
}

fn Model.subscribe(edit self, new: Member) {
  Subscribe { topic, role, .. } = new.asked
  peers = @members.filter(member => member.is_in(topic, role) and member.mod != new.mod)
  order = placed(peers + [new]) else return @refuse(new.mod, :circular)
  @members = @members.filter(member => not member.is_in(topic, role)) + order
  @refresh(topic)
  @send(new.mod, :subscribed(Subscribed { topic, editors: @names(topic, :editor) }))
}

fn Model.refresh(edit self, topic: Name) {
  if not @stale.has(topic) { return }
  @stale.swap_remove(topic)
  order = placed(@members.filter(member => member.is_in(topic, :editor)))
    else panic("leaving made a circle")
  @members = @members.filter(member => not member.is_in(topic, :editor)) + order
}

fn is_out_of_rank(mod: Name, editors: [Member]) -> Bool {
  for at, later in editors {
    for earlier in editors[..at] {
      if earlier.asked.priority < later.asked.priority and [earlier.mod, later.mod].has(mod) {
        return true
      }
    }
  }

  false
}

fn Model.unsubscribe(edit self, mod: Name, topic: Name, role: Role) {
  if is_out_of_rank(mod, @members.filter(member => member.is_in(topic, role))) { @stale.add(topic) }
  @members.retain(member => not (member.mod == mod and member.is_in(topic, role)))
  for id in @open_events() {
    if role == :editor and @events[id].so_far.topic == topic { @events[id].departed.push(mod) }
  }
}

fn Model.publish(edit self, publisher: Name, asked: Publish) {
  @refresh(asked.topic)
  @last_event += 1
  so_far = Outcome {
    event: @last_event,
    topic: asked.topic,
    publisher,
    canceled: none,
    original: asked.fields,
    fields: asked.fields,
    trail: [],
    turns: [],
  }

  waiting = @names(asked.topic, :editor)
  @events[@last_event] = OpenEvent { so_far, waiting, turn_ms: asked.deadline_ms }
  @send(publisher, :published(Published { event: @last_event }))
  @begin_turn(@last_event)
}

// Replies to an answer, and returns whether it counts.
fn Model.accept_answer(edit self, mod: Name, id: Int, adjust: Adjustments = Map()) -> Bool {
  refusal = @refusal_of_answer(mod, id).map(reason => Refusal { reason })
    else @refusal_of_adjustments(id, adjust)
  @send(mod, if refusal is some(why) { :refused(why) } else { :ok })
  refusal is none
}

fn Model.refusal_of_adjustments(self, id: Int, adjust: Adjustments) -> Refusal? {
  for field, by in adjust {
    from = @events[id].so_far.fields.get(field)?.text().to_float()
      else return Refusal { reason: :not_a_number, field }
    numbers = [by.times, by.plus, by.min, by.max].filter_map(float) + [from, adjusted(from, by)]
    is_crossed = float(by.min) is some(min) and float(by.max) is some(max) and min > max
    if is_crossed or numbers.any(number => number.abs() >= 1e15) {
      return Refusal { reason: :out_of_range, field }
    }
  }

  none
}

// Floats are exact for the whole numbers and halves that broker.tests uses.
fn float(number: Number?) -> F64? { number?.float() }

fn rounded(from: F64, by: Adjustment) -> F64 {
  exact = from * (float(by.times) else 1.0) + (float(by.plus) else 0.0)
  if float(by.places) == 0.0 { exact.round() } else { exact }
}

fn adjusted(from: F64, by: Adjustment) -> F64 {
  result = rounded(from, by)
  min(max(result, float(by.min) else -F64.infinity()), float(by.max) else F64.infinity())
}

fn Model.refusal_of_answer(self, mod: Name, id: Int) -> RefusalReason? {
  if id < 1 or id > @last_event { return :not_your_turn }
  event = @events.get(id) else return :too_late
  if event.departed.has(mod) { return :not_your_turn }
  if event.so_far.turns.has(PastTurn { editor: mod, verdict: :late }) { return :too_late }
  if event.waiting[0] != mod { return :not_your_turn }
  if @now_ms >= event.due_ms { :too_late } else { none }
}

// A Change's own `discards` isn't sent to mods, so the model neither sets nor reads it.
fn discards(change: Change) -> Bool {
  by = change.by else return true
  from = change.from?.text().to_float() else panic("only a number is adjusted")
  float(by.times) == 0.0 or adjusted(from, by.value) != rounded(from, by.value)
}

fn Model.amend(edit self, editor: Name, asked: protocol.Amend) {
  edit so_far = @events[asked.event].so_far
  for field, to in asked.set {
    from: RawJson? = so_far.fields.get(field)
    if from?.text().trim_suffix(".0") == to.text().trim_suffix(".0") { continue }
    so_far.trail.push(Change { editor, field, from, to })
    so_far.fields[field] = to
  }

  for field, by in asked.adjust {
    from = so_far.fields[field]
    value = from.decode<F64>()
    if adjusted(value, by) == value { continue }
    to = json.decode<RawJson>("{adjusted(value, by)}")
    so_far.trail.push(Change { editor, field, from, to, by: Frozen.of(by) })
    so_far.fields[field] = to
  }

  for field in asked.remove {
    from = so_far.fields.swap_remove(field) else continue
    so_far.trail.push(Change { editor, field, from, to: none })
  }

  has_changed = so_far.trail.any(change => change.editor == editor)
  @end_turn(asked.event, if has_changed { :amended } else { :passed })
}

fn Model.end_turn(edit self, id: Int, verdict: Verdict) {
  edit event = @events[id]
  event.so_far.turns.push(PastTurn { editor: event.waiting.remove(0), verdict })
  if verdict == :canceled { event.waiting.clear() }
  @begin_turn(id)
}

fn Model.begin_turn(edit self, id: Int) {
  @events[id].due_ms = @now_ms + @events[id].turn_ms
  event = @events[id]
  editor = event.waiting.first() else return @settle(event.so_far)
  if event.departed.has(editor) { return @end_turn(id, :left) }

  Outcome { topic, publisher, fields, .. } = event.so_far
  @send(editor, :turn(Turn { event: id, topic, publisher, fields, deadline_ms: event.turn_ms }))
}

fn Model.settle(edit self, outcome: Outcome) {
  @events.swap_remove(outcome.event)
  @announce(outcome.topic, [outcome.publisher], :outcome(outcome))
  if outcome.canceled is not none { return }

  var overwrites = Map<(Name, Name), List<FieldName>>()
  for at, change in outcome.trail {
    if not discards(change) { continue }
    earlier = outcome.trail[..at].filter(other => other.field == change.field)
    for lost in earlier[(earlier.find_last_where(discards) else 0)..] {
      overwrites.get_or_insert((change.editor, lost.editor), []).push(change.field)
    }
  }

  for (overwriter, overwritten), fields in overwrites {
    @count_clash(Conflict { topic: outcome.topic, overwriter, overwritten, events: 1, fields })
  }
}

fn Model.count_clash(edit self, new: Conflict) {
  at = @clashes.find_where(one => Conflict { ..one, events: 1, fields: new.fields } == new)
    else return @clashes.push(new)
  @clashes[at].events += 1
  @clashes[at].fields = @clashes[at].fields.filter(field => not new.fields.has(field)) + new.fields
  if @clashes[at].events == 3 {
    @announce(new.topic, [new.overwriter, new.overwritten], :conflict(@clashes[at]))
  }
}

fn Model.announce(edit self, topic: Name, others: [Name], message: Message) {
  for mod in @inboxes.keys() {
    if others.has(mod) or @names(topic, :observer).has(mod) { @send(mod, message) }
  }
}
