// These tests call the broker with no network, and otherwise as a connection does.
import json

with Bus = new()

fn join(mod: Name) {
  expect shared_state.change(Bus, (bus, tx) => bus.join(edit tx, mod))
  expect receive(mod) == [:ok]
}

fn receive(mod: Name) -> List<Message> {
  batch = shared_state.change(Bus, (bus, _) => bus.outboxes.take_batch(mod, 1 << 30))
  (batch else panic("the mod was cut off")).lines().map(line => json.decode<Message>(line))
}

fn send(mod: Name, request: Request) {
  shared_state.change(Bus, (bus, tx) => bus.handle(edit tx, mod, request))
}

fn join_editors(count: Int) -> List<Name> {
  mods: List<Name> = List.filled_by(count, i => "mod-{i.zero_pad(3)}")
  for mod in mods {
    join(mod)
    send(mod, :subscribe(Subscribe { topic: "hit", role: :editor }))
  }

  mods
}

fn filled(count: Int, value: Text) -> trail.Fields {
  Map.of(List.filled_by(count, i => i), i => ("field-{i}", json.encode_raw(value)))
}

fn hit(fields: trail.Fields = Map()) -> Request { :publish(Publish { topic: "hit", fields }) }

fn amend_first(set: trail.Fields) -> Request { :amend(protocol.Amend { event: 1, set }) }

test "a topic takes 256 editors, which can still change their declarations" {
  mods = join_editors(256)
  join("extra")
  request = Request.subscribe(Subscribe { topic: "hit", role: :editor, after: [mods[1]] })
  expect send("extra", request) fails Refusal { reason: :too_many_editors, .. }
  send(mods[0], request)
}

test "a mod can have 1024 subscriptions" {
  join("hud")
  for i in 0..1024 {
    send("hud", :subscribe(Subscribe { topic: "topic-{i}", role: :observer }))
  }

  expect send("hud", :subscribe(Subscribe { topic: "hit", role: :observer })) fails Refusal {
    reason: :too_many_subscriptions,
    ..,
  }
}

test "a publisher can have 1024 open events, and another once one settles" {
  mods = join_editors(1)
  join("game")
  for _ in 0..1024 { send("game", hit()) }
  expect send("game", hit()) fails Refusal { reason: :too_many_events, .. }
  send(mods[0], hit())

  send(mods[0], :pass(protocol.Pass { event: 1 }))
  send("game", hit())
}

test "an amendment that makes an event too large changes nothing, and can be tried again" {
  mods = join_editors(1)
  join("game")
  expect send("game", hit(filled(257, ""))) fails Refusal { reason: :event_too_large, .. }

  largest = filled(256, "x".repeat(254))
  send("game", hit(largest))
  too_much = each(filled(257, ""), filled(1, "x".repeat(255)))
  expect send(mods[0], amend_first(too_much)) fails Refusal { reason: :event_too_large, .. }

  send(mods[0], amend_first(Map()))
  expect receive("game") is [:published(_), :outcome(outcome)]
    and outcome.fields == largest
    and outcome.trail.is_empty()
}

test "a trail holds 4096 changes, or 1 MiB" {
  (field_count, value_size) = each((256, 8), (1, 32_766))
  mods = join_editors(17)
  join("game")
  send("game", hit(filled(field_count, "x".repeat(value_size))))
  for mod in mods[..16] {
    send(mod, amend_first(filled(field_count, mod.pad_end(value_size))))
  }

  expect send(mods[16], amend_first(filled(1, ""))) fails Refusal { reason: :trail_too_long, .. }
}
