// These tests call the broker with no network, and otherwise as a connection does.
import json
import sim
import ./adjustment { Adjustment }
import ./model { Model }

with Bus = new()

fn join(mod: Name) {
  expect shared_state.change(Bus, (bus, tx) => bus.join(edit tx, mod))
  expect receive(mod) == [:ok]
}

fn leave(mod: Name) {
  while shared_state.change(Bus, (bus, tx) => bus.unsubscribe_some(edit tx, mod)) {}
  shared_state.change(Bus, (bus, _) => bus.leave(mod))
}

fn receive(mod: Name) -> List<Message> {
  batch = shared_state.change(Bus, (bus, _) => bus.take_batch(mod, 1 << 30))
  batch.bytes().utf8_lossy().lines().map(line => json.decode<Message>(line))
}

fn send(mod: Name, request: Request) {
  shared_state.change(Bus, (bus, tx) => bus.handle(edit tx, mod, request))
}

fn join_editors(count: Int) -> List<Name> {
  mods: List<Name> = List.filled_by(count, i => "mod-{i.zero_pad(3)}")
  for mod in mods {
    join(mod)
    send(mod, :subscribe(Subscribe { topic: "hit", role: :editor }))
  }

  mods
}

fn filled(count: Int, value: Text) -> trail.Fields {
  Map.of(List.filled_by(count, i => i), i => ("field-{i}", json.encode_raw(value)))
}

fn hit(fields: trail.Fields = Map()) -> Request { :publish(Publish { topic: "hit", fields }) }

fn amend_first(set: trail.Fields) -> Request { :amend(protocol.Amend { event: 1, set }) }

test "a topic takes 256 editors, which can still change their declarations" {
  mods = join_editors(256)
  join("extra")
  request = Request.subscribe(Subscribe { topic: "hit", role: :editor, after: [mods[1]] })
  expect send("extra", request) fails Refusal { reason: :too_many_editors, .. }
  send(mods[0], request)
}

test "a mod can have 1024 subscriptions" {
  join("hud")
  for i in 0..1024 {
    send("hud", :subscribe(Subscribe { topic: "topic-{i}", role: :observer }))
  }

  expect send("hud", :subscribe(Subscribe { topic: "hit", role: :observer })) fails Refusal {
    reason: :too_many_subscriptions,
    ..,
  }
}

test "a mod with 1024 subscriptions can repeat one, and can add another once it gives one up" {
  join("hud")
  join("log")
  for i in 0..1024 {
    send("hud", :subscribe(Subscribe { topic: "t{i}", role: :observer }))
  }

  _ = receive("hud")

  observe = Request.subscribe(Subscribe { topic: "t0", role: :observer })
  no_editors = Message.subscribed(Subscribed { topic: "t0", editors: [] })
  send("hud", observe)
  expect receive("hud") == [no_editors]

  become_editor = Request.subscribe(Subscribe { topic: "t0", role: :editor })
  expect send("hud", become_editor) fails Refusal { reason: :too_many_subscriptions, .. }
  send("log", observe)
  expect receive("log") == [no_editors]

  send("hud", :unsubscribe(Subscription { topic: "t1", role: :observer }))
  send("hud", become_editor)
  expect receive("hud") == [:ok, :subscribed(Subscribed { topic: "t0", editors: ["hud"] })]
}

test "a publisher can have 1024 open events, and another once one settles" {
  mods = join_editors(1)
  join("game")
  for _ in 0..1024 { send("game", hit()) }
  expect send("game", hit()) fails Refusal { reason: :too_many_events, .. }
  send(mods[0], hit())

  send(mods[0], :pass(protocol.Pass { event: 1 }))
  send("game", hit())
}

test "an amendment that makes an event too large changes nothing, and can be tried again" {
  mods = join_editors(1)
  join("game")
  expect send("game", hit(filled(257, ""))) fails Refusal { reason: :event_too_large, .. }

  largest = filled(256, "x".repeat(254))
  send("game", hit(largest))
  too_much = each(filled(257, ""), filled(1, "x".repeat(255)))
  expect send(mods[0], amend_first(too_much)) fails Refusal { reason: :event_too_large, .. }

  send(mods[0], amend_first(Map()))
  expect receive("game") is [:published(_), :outcome(outcome)]
    and outcome.fields == largest
    and outcome.trail.is_empty()
}

test "a trail holds 4096 changes, or 1 MiB" {
  (field_count, value_size) = each((256, 8), (1, 32_766))
  mods = join_editors(17)
  join("game")
  send("game", hit(filled(field_count, "x".repeat(value_size))))
  for mod in mods[..16] {
    send(mod, amend_first(filled(field_count, mod.pad_end(value_size))))
  }

  expect send(mods[16], amend_first(filled(1, ""))) fails Refusal { reason: :trail_too_long, .. }
}

// Adds 1 to a field of the first event, with a `by` of this many bytes.
fn add_one(size: Int) -> Request {
  by = `{"plus":1.` + "0".repeat(size - `{"plus":1.}`.size) + `}`
  protocol.parse_request(`{"type":"amend","event":1,"adjust":{"hp":` + by + `}}`)
}

test "a change's `by` counts toward the trail's 1 MiB, and an amendment over that changes nothing" {
  mods = join_editors(17)
  join("game")
  send("game", hit(json.decode<trail.Fields>(`{"hp":10}`)))
  for mod in mods[..16] { send(mod, add_one(65_000)) }

  // Each `from` and `to` has two digits.
  room = (1 << 20) - 16 * 65_000 - 17 * 4
  expect send(mods[16], add_one(room + 1)) fails Refusal {
    reason: :trail_too_long,
    field: none,
    ..,
  }

  send(mods[16], add_one(room))
  expect receive("game") is [:published(_), :outcome(outcome)]
    and json.encode(outcome.fields) == `{"hp":27}`
}

test "an adjustment can make an event too large, which is checked after the adjustment itself" {
  mods = join_editors(1)
  join("game")
  var fields = filled(1, "x".repeat(65_533))
  fields["hp"] = json.encode_raw(9)
  send("game", hit(fields))
  expect send(mods[0], add_one(12)) fails Refusal { reason: :event_too_large, field: none, .. }

  both = `{"type":"amend","event":1,"set":{"more":1},"adjust":{"mana":{"plus":1}}}`
  expect send(mods[0], protocol.parse_request(both)) fails Refusal { reason: :not_a_number, .. }
}

test "an editor that comes back before its event has moved on doesn't get its turn back" {
  mods = join_editors(1)
  join("game")
  send("game", hit())
  leave(mods[0])
  _ = join_editors(1)
  expect send(mods[0], amend_first(Map())) fails Refusal { reason: :not_your_turn, .. }

  rescue_events()
  expect receive("game") is [:published(_), :outcome(outcome)] and outcome.turns[0].verdict == :left
}

// Other tasks run between finding the abandoned events and rescuing each.
test "rescuing an event that has moved on or settled in the meantime does nothing" {
  mods = join_editors(each(1, 2))
  join("game")
  send("game", hit())
  leave(mods[0])
  expect shared_state.read(Bus, bus => bus.abandoned_events()) == [1]

  _ = tasks.sleep(100ms)
  enforce_deadlines()
  still_here = mods[1..] + ["game"]
  for mod in still_here { _ = receive(mod) }
  shared_state.change(Bus, (bus, tx) => bus.rescue(edit tx, 1))
  for mod in still_here { expect receive(mod).is_empty() }
}

// Adds a row to each of the broker's tables and queues, by way of a new mod with its own topic.
fn add_rows(number: Int) {
  mod: Name = "mod-{number.zero_pad(4)}"
  join(mod)
  for editor in [mod, "rival"] {
    send(editor, :subscribe(Subscribe { topic: mod, role: :editor }))
  }

  // The first event ends in an overwrite, and the second stays open.
  for _ in 0..2 { send(mod, :publish(Publish { topic: mod, fields: Map() })) }
  for editor in [mod, "rival"] {
    send(editor, :amend(protocol.Amend { event: 2 * number + 1, set: filled(1, editor) }))
  }

  send("rival", :unsubscribe(Subscription { topic: mod, role: :editor }))
}

// The least that it took in a few tries, since a table sometimes has to grow.
fn cost_of_adding_rows(first: Int) -> Int {
  List.filled_by(8, i => sim.bytes_allocated(() => add_rows(first + i))).min() else 0
}

// A table that `visit_tables` leaves out gives the right answers, but every change copies it.
test "a change costs no more in a busy broker than in a quiet one" {
  join("rival")
  quiet = cost_of_adding_rows(0)
  for number in 8..500 { add_rows(number) }
  expect 0 < cost_of_adding_rows(500) <= quiet
}

// What the timer allocates when it next runs, after some events that were all answered at once.
fn cost_of_timer_after(editor: Name, event_count: Int) -> Int {
  for _ in 0..event_count {
    send(editor, :publish(Publish { topic: "hit", fields: Map(), deadline_ms: 60_000 }))
    event = shared_state.read(Bus, bus => bus.last_event)
    send(editor, :pass(protocol.Pass { event }))
  }

  _ = receive(editor)
  _ = tasks.sleep(60s)
  sim.bytes_allocated(enforce_deadlines)
}

test "turns that were answered in time leave the timer nothing to catch up on" {
  mods = join_editors(1)
  quiet = cost_of_timer_after(mods[0], 1)
  expect cost_of_timer_after(mods[0], 1000) <= quiet
}

fn rescue_events() {
  for id in shared_state.read(Bus, bus => bus.abandoned_events()) {
    shared_state.change(Bus, (bus, tx) => bus.rescue(edit tx, id))
  }
}

fn enforce_deadlines() {
  while shared_state.read(Bus, bus => bus.next_deadline()) <= Clock.monotonic() {
    shared_state.change(Bus, (bus, tx) => bus.expire_turn(edit tx))
  }
}

// The rest compares the broker with model.tests. There are few of everything, so that steps
// overlap.
type Player = a | b | c
type Kind = hit | price
type Stat = damage | speed
type Known = a | b | c | absent
type Declaration = before(Known) | after(Known)
type Declarations = List<Declaration> where it.size <= 2
type SmallPriority = Int where -1 <= it <= 1
type Age = Int where 0 <= it <= 2
type Ticks = Int where 1 <= it <= 3

const tick_ms = 50

table Value     | text: Str {
  one           | "1"
  one_respelled | "1.0"
  two           | "2"
  null          | "null"
}

table Tweak | text: Str {
  double    | `{"times":2}`
  halve     | `{"times":0.5,"places":0}`
  raise     | `{"plus":1.5}`
  reset     | `{"times":0,"plus":2}`
  cap       | `{"plus":1,"max":3}`
  floor     | `{"plus":-1,"min":1}`
  huge      | `{"plus":1e15}`
  crossed   | `{"min":2,"max":1}`
}

type Tweaks = List<(Stat, Tweak)> where it.size <= 2

// A write with no value removes its field, and one to a field that's tweaked is left out.
type Writes = List<(Stat, Value?)> where it.size <= 3
type Move = pass | cancel(has_reason: Bool) | amend(Writes, Tweaks)

// An answer is to the event that's `age` before the latest, and by default from whoever has its
// turn. In a fight, each editor of a new event overwrites the one before it, unless it tweaks.
type Step =
  | edit_topic(Player, Kind, Declarations, SmallPriority)
  | observe(Player, Kind)
  | unsubscribe(Player, Kind, protocol.Role)
  | connect_or_leave(Player)
  | publish(Player, Kind, Writes, deadline: Ticks)
  | answer(age: Age, move: Move, player: Player?)
  | answer_unpublished(Player, is_zero: Bool)
  | fight(Kind, Stat, second_tweak: Tweak?, last_move: Move?)
  | report(Player)
  | wait(Ticks)
  | run_timer
  | run_rescue

fn fields_set_by(writes: Writes) -> trail.Fields {
  var fields: trail.Fields = Map()
  for (stat, value) in writes {
    if value is some(written) { fields[stat.name] = json.decode<json.RawJson>(written.text) }
  }

  fields
}

fn Move.request(self, event: Int) -> Request {
  match self {
    :pass => :pass(protocol.Pass { event })
    :cancel(has_reason) =>
      :cancel(protocol.Cancel { event, reason: if has_reason { "parried" } else { none } })
    :amend(all_writes, tweaks) => {
      adjust: trail.Adjustments =
        Map.of(tweaks, ((stat, tweak)) => (stat.name, json.decode<Adjustment>(tweak.text)))
      writes = all_writes.filter(write => not adjust.has(write.0.name))
      set = fields_set_by(writes)
      named: List<trail.FieldName> = writes.map(write => write.0.name)
      :amend(protocol.Amend {
        event,
        set,
        adjust,
        remove: named.filter(field => not set.has(field)),
      })
    }
  }
}

fn editor_subscription(kind: Kind, declarations: Declarations, priority: SmallPriority) -> Request {
  var before = List<Name>(), after = List<Name>()
  for declaration in declarations {
    match declaration {
      :before(mod) => before.push(mod.name)
      :after(mod) => after.push(mod.name)
    }
  }

  :subscribe(Subscribe { topic: kind.name, role: :editor, before, after, priority })
}

// The model doesn't say which circle a refusal names, so that's left out.
fn send_to_both(edit model: Model, mod: Name, request: Request) {
  if not model.inboxes.has(mod) { return }
  model.handle(mod, request)
  send(mod, request) catch refusal {
    reply = Message.refused(Refusal { ..refusal, circle: none })
    shared_state.change(Bus, (bus, tx) => bus.tell(edit tx, mod, reply))
  }
}

fn fight(edit model: Model, kind: Kind, stat: Stat, second_tweak: Tweak?, last_move: Move?) {
  publisher = model.inboxes.keys().first() else return
  send_to_both(edit model, publisher, :publish(Publish { topic: kind.name, fields: Map() }))
  id = model.last_event
  moves: List<Move> = [
    :amend([(stat, :one)], []),
    if second_tweak is some(tweak) {
      :amend([], [(stat, tweak)])
    } else {
      :amend([(stat, :two)], [])
    },
    last_move else :amend([(stat, none)], []),
  ]
  for move in moves {
    editor = model.current_editor(id) else return
    send_to_both(edit model, editor, move.request(id))
  }
}

fn take_step(edit model: Model, step: Step) {
  match step {
    :edit_topic(player, kind, declarations, priority) =>
      send_to_both(edit model, player.name, editor_subscription(kind, declarations, priority))
    :observe(player, kind) => send_to_both(edit model, player.name, :subscribe(Subscribe {
      topic: kind.name,
      role: :observer,
    }))
    :unsubscribe(player, kind, role) =>
      send_to_both(edit model, player.name, :unsubscribe(Subscription { topic: kind.name, role }))
    :connect_or_leave(player) => if model.inboxes.has(player.name) {
      leave(player.name)
      model.leave(player.name)
    } else {
      expect shared_state.change(Bus, (bus, tx) => bus.join(edit tx, player.name))
      model.join(player.name)
    }
    :publish(player, kind, writes, deadline) => {
      publish = Publish {
        topic: kind.name,
        fields: fields_set_by(writes),
        deadline_ms: deadline * tick_ms,
      }

      send_to_both(edit model, player.name, :publish(publish))
    }
    :answer(age, move, player) => {
      id = model.last_event - age
      mod: Name = player?.name else model.current_editor(id) else "a"
      send_to_both(edit model, mod, move.request(id))
    }
    :answer_unpublished(player, is_zero) => send_to_both(
      edit model,
      player.name,
      Move.pass.request(if is_zero { 0 } else { model.last_event + 1 }),
    )
    :fight(kind, stat, second_tweak, last_move) =>
      fight(edit model, kind, stat, second_tweak, last_move)
    :report(player) => send_to_both(edit model, player.name, :report)
    :wait(ticks) => {
      _ = tasks.sleep(Duration.from_ms(ticks * tick_ms))
      model.now_ms += ticks * tick_ms
    }
    :run_timer => {
      enforce_deadlines()
      model.enforce_deadlines()
    }
    :run_rescue => {
      rescue_events()
      model.skip_departed_editors()
    }
  }
}

// What the broker holds depends on who is there and what's open, and not on what came before.
fn check_for_leftovers(model: Model) {
  (mods, topics, open_events, open_counts, deadlines) = shared_state.read(
    Bus,
    bus => (
      bus.mods.size(),
      bus.topics.size(),
      bus.open_events.size(),
      bus.open_counts.size(),
      bus.deadlines.size(),
    ),
  )

  expect mods == model.inboxes.size and topics == model.topics().size
  expect open_events == model.open_events().size and open_counts <= open_events
  expect open_events <= deadlines <= 2 * open_events
  expect open_events > 0 or messages_allowed_for() == 0
}

// The messages that are owed, with an outcome for each open event's publisher.
fn messages_allowed_for() -> Int {
  shared_state.read(Bus, bus => bus.debts.messages + bus.open_events.size())
}

fn compare(edit model: Model, steps: [Step]) {
  for step in steps {
    allowed = messages_allowed_for()
    take_step(edit model, step)

    // What nobody asked for, and so can't be refused, was all allowed for beforehand.
    if step is :run_timer | :run_rescue {
      expect model.inboxes.values().sum(inbox => inbox.size) <= allowed - messages_allowed_for()
    }

    for mod in model.inboxes.keys() { expect receive(mod) == model.receive(mod) }
    check_for_leftovers(model)
  }
}

// Every player edits both topics, two events are open, and one more fight would make a conflict.
fn busy_start() -> List<Step> {
  var steps = List<Step>()
  for player in Player.all {
    steps.push(:connect_or_leave(player))
    for kind in Kind.all { steps.push(:edit_topic(player, kind, [], 0)) }
  }

  for kind in Kind.all {
    for stat in Stat.all { steps.push(:fight(kind, stat, none, none)) }
  }

  steps
    + [:observe(:c, :hit), :publish(:a, :hit, [(:damage, :one)], 2), :publish(:b, :price, [], 1)]
}

test "any two tweaks of a number give the conflicts that the model says" {
  last_move: Move? = if each(true, false) { :amend([], [(:damage, each(Tweak.all))]) } else { none }
  step = Step.fight(:hit, :damage, each(Tweak.all), last_move)
  var model = Model()
  compare(edit model, busy_start() + [step, step, step, :report(:a)])
}

test "every mod is sent just the messages that the model says, in order" (
  steps: List<Step>,
  ends_by_waiting: Bool,
) {
  var model = Model()
  compare(edit model, busy_start() + steps + [:report(:a)])

  // Every event settles, whether its editors hang or leave.
  if ends_by_waiting {
    for _ in Player.all { compare(edit model, [:wait(3), :run_timer]) }
    expect model.open_events().is_empty()
  }

  for player in Player.all {
    if model.inboxes.has(player.name) {
      compare(edit model, [:connect_or_leave(player), :run_rescue])
    }
  }

  // Nothing is left behind once everyone has gone.
  compare(edit model, [:run_rescue, :wait(3), :run_timer])
  expect shared_state.read(
    Bus,
    bus => bus.mods.size()
      + bus.topics.size()
      + bus.open_events.size()
      + bus.open_counts.size()
      + bus.deadlines.size(),
  ) == 0
}
