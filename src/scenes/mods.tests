// What the scenes have their mods do. Each connection is named after the mod that uses it.
import json
import server/scenarios { write_bytes, write_bytes_until }
import ../protocol { Message, Outcome }
import ./wire { amend, edit_hits, hello, observe_hits, ok, publish, published, report }

// Sending and receiving

// Returns the lines that arrive after writing `text`. It takes about 100 ms of simulated time.
pub fn exchange(mod: Str, text: Str) -> List<Text> {
  received = write_bytes(mod, text, 100ms).bytes().utf8_lossy()
  received.lines().map(line => copy line)
}

pub fn send(mod: Str, line: Str) -> List<Text> { exchange(mod, "{line}\n") }

// Sends the lines in one write.
pub fn send_all(mod: Str, lines: [Text]) -> List<Text> { send(mod, lines.join("\n")) }

pub fn receive(mod: Str) -> List<Text> { exchange(mod, "") }

// It reads just the 64 KiB that have already arrived, so a longer backlog stays blocked.
pub fn write_without_waiting(mod: Str, text: Str) {
  _ = write_bytes_until(mod, text, 0s, _ => true)
}

// Sends a line, which has to close the connection with an explanation that mentions `detail`.
pub fn expect_bad_request(mod: Str, line: Str, detail: Str = "") {
  reply = write_bytes(mod, "{line}\n", 1s)
  received = reply.bytes().utf8_lossy()
  expect received.starts_with(`{"type":"goodbye","reason":"bad_request","detail":"`)
  expect received.contains(detail) and received.lines().size == 1 and reply.is_closed()
}

// Joining

pub fn join(mod: Str) { expect send(mod, hello(mod)) == [ok] }

pub fn join_editor(mod: Str, members: Str = "") {
  join(mod)
  expect send(mod, edit_hits(members)) is [reply] and reply.contains("subscribed")
}

pub fn join_observer(mod: Str) {
  join(mod)
  expect send(mod, observe_hits()) is [reply] and reply.contains("subscribed")
}

// Playing events, which the mod "game" publishes

// Has "game" join, and publish event 1, a hit for 10 that each editor has 5 s to answer.
pub fn start_hit() {
  join("game")
  expect send("game", publish()) == [published()]
}

// Publishes an event, and has these editors amend it in turn.
pub fn start_event(fields: Str, amendments: [(Str, Str)]) {
  :published(started) = json.decode<Message>(send("game", publish(fields)).last() else "")
    else panic("the event wasn't published")
  for (mod, members) in amendments { expect send(mod, amend(members, started.event)).has(ok) }
}

pub fn play(fields: Str, amendments: [(Str, Str)]) -> Outcome {
  start_event(fields, amendments)
  only_outcome(receive("game"))
}

// Reading the results

pub fn only_outcome(received: [Text]) -> Outcome {
  expect received.size == 1
  :outcome(outcome) = json.decode<Message>(received[0]) else panic("that isn't an outcome")
  outcome
}

// Returns the fields and the turns of the outcome that a mod has been sent.
pub fn result_seen_by(mod: Str) -> Text {
  outcome = only_outcome(receive(mod))
  turns = outcome.turns.map(past => "{past.editor} {past.verdict.name}").join(", ")
  "{json.encode(outcome.fields)} {turns}"
}

// What each change in an outcome's trail left its field at.
pub fn steps_of(outcome: Outcome) -> Text {
  outcome.trail.map(change => change.to?.json() else "absent").join(" ")
}

pub fn conflicts_in_report() -> List<Text> {
  :report(reply) =
    json.decode<Message>(send("game", report).join("")) else panic("that isn't a report")
  reply.conflicts.map(one => "{one.overwriter} over {one.overwritten} in {one.events}")
}

pub fn conflicts_sent_to(mod: Str) -> List<Text> {
  receive(mod).filter(line => line.starts_with(`{"type":"conflict"`))
}
