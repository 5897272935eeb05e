// These tests call the broker with no network, and otherwise as a connection does.
import json

with Bus = new()

fn join(mod: Name) {
  expect shared_state.change(Bus, (bus, tx) => bus.join(edit tx, mod))
  expect receive(mod) == [:ok]
}

fn receive(mod: Name) -> List<Message> {
  batch = shared_state.change(Bus, (bus, _) => bus.take_batch(mod, 1 << 30))
  batch.lines().map(line => json.decode<Message>(line))
}

fn send(mod: Name, request: Request) {
  shared_state.change(Bus, (bus, tx) => bus.handle(edit tx, mod, request))
}

fn join_editors(count: Int) -> List<Name> {
  mods: List<Name> = List.filled_by(count, i => "mod-{i.zero_pad(3)}")
  for mod in mods {
    join(mod)
    send(mod, :subscribe(Subscribe { topic: "hit", role: :editor }))
  }

  mods
}

fn filled(count: Int, value: Text) -> trail.Fields {
  Map.of(List.filled_by(count, i => i), i => ("field-{i}", json.encode_raw(value)))
}

fn hit(fields: trail.Fields = Map()) -> Request { :publish(Publish { topic: "hit", fields }) }

fn amend_first(set: trail.Fields) -> Request { :amend(protocol.Amend { event: 1, set }) }

test "a topic takes 256 editors, which can still change their declarations" {
  mods = join_editors(256)
  join("extra")
  request = Request.subscribe(Subscribe { topic: "hit", role: :editor, after: [mods[1]] })
  expect send("extra", request) fails Refusal { reason: :too_many_editors, .. }
  send(mods[0], request)
}

test "a mod can have 1024 subscriptions" {
  join("hud")
  for i in 0..1024 {
    send("hud", :subscribe(Subscribe { topic: "topic-{i}", role: :observer }))
  }

  expect send("hud", :subscribe(Subscribe { topic: "hit", role: :observer })) fails Refusal {
    reason: :too_many_subscriptions,
    ..,
  }
}

test "a publisher can have 1024 open events, and another once one settles" {
  mods = join_editors(1)
  join("game")
  for _ in 0..1024 { send("game", hit()) }
  expect send("game", hit()) fails Refusal { reason: :too_many_events, .. }
  send(mods[0], hit())

  send(mods[0], :pass(protocol.Pass { event: 1 }))
  send("game", hit())
}

test "an amendment that makes an event too large changes nothing, and can be tried again" {
  mods = join_editors(1)
  join("game")
  expect send("game", hit(filled(257, ""))) fails Refusal { reason: :event_too_large, .. }

  largest = filled(256, "x".repeat(254))
  send("game", hit(largest))
  too_much = each(filled(257, ""), filled(1, "x".repeat(255)))
  expect send(mods[0], amend_first(too_much)) fails Refusal { reason: :event_too_large, .. }

  send(mods[0], amend_first(Map()))
  expect receive("game") is [:published(_), :outcome(outcome)]
    and outcome.fields == largest
    and outcome.trail.is_empty()
}

test "a trail holds 4096 changes, or 1 MiB" {
  (field_count, value_size) = each((256, 8), (1, 32_766))
  mods = join_editors(17)
  join("game")
  send("game", hit(filled(field_count, "x".repeat(value_size))))
  for mod in mods[..16] {
    send(mod, amend_first(filled(field_count, mod.pad_end(value_size))))
  }

  expect send(mods[16], amend_first(filled(1, ""))) fails Refusal { reason: :trail_too_long, .. }
}

test "an editor that comes back before its event has moved on doesn't get its turn back" {
  mods = join_editors(1)
  join("game")
  send("game", hit())
  shared_state.change(Bus, (bus, tx) => bus.leave(edit tx, mods[0]))
  _ = join_editors(1)
  expect send(mods[0], amend_first(Map())) fails Refusal { reason: :not_your_turn, .. }

  rescue_events()
  expect receive("game") is [:published(_), :outcome(outcome)] and outcome.turns[0].verdict == :left
}

// The rest is a plain model of one topic, whose editors declare nothing and so run in order of
// name.
type Player = a | b | c
type Move = pass | cancel | set(Damage)
type Damage = Int where 0 <= it <= 2
type Age = Int where 0 <= it <= 2

// An answer is to the event that's `age` before the latest, and by default from whoever has its
// turn.
type Step =
  | subscribe(Player, protocol.Role)
  | unsubscribe(Player, protocol.Role)
  | reconnect(Player)
  | publish(Player)
  | answer(age: Age, move: Move, player: Player?)
  | wait_half_a_turn
  | run_timer

data ModelEvent {
  id: Int,
  publisher: Player,
  waiting: List<Player>,
  damage: Int = 0,
  half_turns_waited: Int = 0,
  turns: List<Text> = [],
}

data Model {
  subscriptions: Set<(Player, protocol.Role)> = Set(),
  events: List<ModelEvent> = [],
  sent: List<(Player, Text)> = [],
}

fn Model.show(edit self, at: Int) {
  event = @events[at]
  for player in Player.all {
    if event.waiting.first() == player { @sent.push((player, "turn {event.id} {event.damage}")) }
    is_told = player == event.publisher or @subscriptions.has((player, :observer))
    if event.waiting.is_empty() and is_told {
      @sent.push((player, "outcome {event.id} {event.damage} {event.turns}"))
    }
  }
}

fn Model.end_turn(edit self, at: Int, verdict: Str) {
  edit event = @events[at]
  player = event.waiting.remove(0)
  if verdict != "left" { event.turns.push("{player.name} {verdict}") }
  if verdict == "canceled" { event.waiting.clear() }
  event.half_turns_waited = 0
  @show(at)
}

fn Model.unsubscribe(edit self, player: Player, role: protocol.Role) {
  @subscriptions.swap_remove((player, role))
  if role == :observer { return }
  for at in 0..@events.size {
    if @events[at].waiting.first() == player { @end_turn(at, "left") }
    @events[at].waiting.retain(other => other != player)
  }
}

fn damage(amount: Int) -> trail.Fields { Map.of_pairs([("damage", json.encode_raw(amount))]) }

fn Model.answer_in_both(edit self, at: Int, move: Move, player: Player) {
  event = @events[at]
  request: Request = match move {
    :pass => :pass(protocol.Pass { event: event.id })
    :cancel => :cancel(protocol.Cancel { event: event.id, reason: none })
    :set(amount) => :amend(protocol.Amend { event: event.id, set: damage(amount) })
  }

  if event.waiting.first() != player or event.half_turns_waited >= 2 {
    expect send(player.name, request) fails Refusal { .. }
    return
  }

  send(player.name, request)
  if move is :set(amount) and amount != event.damage {
    @events[at].damage = amount
    @end_turn(at, "amended")
  } else {
    @end_turn(at, if move == :cancel { "canceled" } else { "passed" })
  }
}

// Takes a step in both the broker and the model.
fn Model.step(edit self, step: Step) {
  match step {
    :subscribe(player, role) => {
      send(player.name, :subscribe(Subscribe { topic: "hit", role }))
      @subscriptions.add((player, role))
    }
    :unsubscribe(player, role) => {
      send(player.name, :unsubscribe(Subscription { topic: "hit", role }))
      @unsubscribe(player, role)
    }
    :reconnect(player) => {
      shared_state.change(Bus, (bus, tx) => bus.leave(edit tx, player.name))
      rescue_events()
      join(player.name)
      for role in protocol.Role.all { @unsubscribe(player, role) }
      @sent.retain(sent => sent.0 != player)  // It misses what settled while it was away.
    }
    :publish(publisher) => {
      send(publisher.name, hit(damage(0)))
      waiting = Player.all.filter(player => @subscriptions.has((player, :editor)))
      @events.push(ModelEvent { id: @events.size + 1, publisher, waiting })
      @show(@events.size - 1)
    }
    :answer(age, move, player) => if @events.size > age {
      at = @events.size - 1 - age
      @answer_in_both(at, move, player else @events[at].waiting.first() else :a)
    }
    :wait_half_a_turn => {
      _ = tasks.sleep(50ms)
      for edit event in @events { event.half_turns_waited += 1 }
    }
    :run_timer => for at in 0..@events.size {
      shared_state.change(Bus, (bus, tx) => bus.expire_turn(edit tx))
      if @events[at].half_turns_waited >= 2 and not @events[at].waiting.is_empty() {
        @end_turn(at, "late")
      }
    }
  }
}

fn rescue_events() {
  for id in shared_state.read(Bus, bus => bus.abandoned_events()) {
    shared_state.change(Bus, (bus, tx) => bus.rescue(edit tx, id))
  }
}

// The model forgets an editor that has left, so this leaves those turns out.
fn summarize(message: Message) -> Text? {
  if message is :turn(turn) { return "turn {turn.event} {turn.fields["damage"].text()}" }
  :outcome(outcome) = message else return none
  turns = outcome.turns
    .filter(past => past.verdict != :left)
    .map(past => "{past.editor} {past.verdict.name}")
  "outcome {outcome.event} {outcome.fields["damage"].text()} {turns}"
}

test "every mod is sent just the turns and outcomes that the model says" (steps: List<Step>) {
  var model = Model {}
  for player in Player.all {
    join(player.name)
    model.step(:subscribe(player, :editor))
  }

  for step in [Step.publish(:a), :publish(:b)] + steps {
    model.step(step)
    rescue_events()
    for player in Player.all {
      wanted = model.sent.filter(sent => sent.0 == player).map(sent => sent.1)
      expect receive(player.name).filter_map(message => summarize(message)).sorted()
        == wanted.sorted()
    }

    model.sent.clear()
  }

  // Nothing is left behind once everyone has gone.
  for player in Player.all {
    shared_state.change(Bus, (bus, tx) => bus.leave(edit tx, player.name))
  }

  rescue_events()
  expect shared_state.read(
    Bus,
    bus => bus.topics.size() + bus.open_events.size() + bus.open_counts.size(),
  ) == 0
}
