// The lines that the scenes send and expect. They're spelled out here, and not built with
// protocol.stet, so that a slip there can't change both sides.
import json

// Requests

pub const report = `{"type":"report"}`

pub fn hello(mod: Str) -> Text { `{"type":"hello","name":"` + mod + `"}` }

// A declaration or a priority is written as more members, such as `,"before":["armor"]`.
pub fn subscribe(topic: Str, role: Str, members: Str = "") -> Text {
  `{"type":"subscribe","topic":"` + topic + `","role":"` + role + `"` + members + `}`
}

pub fn edit_hits(members: Str = "") -> Text { subscribe("hit", "editor", members) }

pub fn observe_hits() -> Text { subscribe("hit", "observer") }

pub fn priority(value: Int) -> Text { ",\"priority\":{value}" }

pub fn unsubscribe(topic: Str, role: Str) -> Text {
  `{"type":"unsubscribe","topic":"` + topic + `","role":"` + role + `"}`
}

// By default it's a hit for 10, which each editor has 5 s to answer.
pub fn publish(fields: Str = `{"damage":10}`, deadline_ms: Int = 5000, topic: Str = "hit") -> Text {
  `{"type":"publish","topic":"` + topic + `","fields":` + fields + ",\"deadline_ms\":{deadline_ms}}"
}

// The fields of a hit whose damage is a text of this many bytes.
pub fn large_hit(size: Int) -> Text { `{"damage":"` + "x".repeat(size) + `"}` }

pub fn pass(event: Int = 1) -> Text { "\{\"type\":\"pass\",\"event\":{event}}" }

pub fn cancel(event: Int = 1, reason: Str? = none) -> Text {
  member = if reason is some(text) { ",\"reason\":{json.quote(text)}" } else { "" }
  "\{\"type\":\"cancel\",\"event\":{event}{member}}"
}

// An amendment is written as more members, such as `"set":{"hp":1}`.
pub fn amend(members: Str, event: Int = 1) -> Text {
  "\{\"type\":\"amend\",\"event\":{event},{members}}"
}

pub fn set_damage(damage: Int, event: Int = 1) -> Text {
  amend("\"set\":\{\"damage\":{damage}}", event)
}

// What the broker sends

pub const ok = `{"type":"ok"}`

pub fn subscribed(editors: List<Text>, topic: Str = "hit") -> Text {
  `{"type":"subscribed","topic":"` + topic + `","editors":` + json.encode(editors) + `}`
}

pub fn published(event: Int = 1) -> Text { "\{\"type\":\"published\",\"event\":{event}}" }

// A turn in event 1, which has one field.
pub fn turn(value: Int, field: Str = "damage") -> Text {
  `{"type":"turn","event":1,"topic":"hit","publisher":"game","fields":`
    + "\{\"{field}\":{value}}"
    + `,"deadline_ms":5000}`
}

pub fn refused(reason: Str) -> Text { `{"type":"refused","reason":"` + reason + `"}` }

pub fn refused_for(reason: Str, field: Str) -> Text {
  `{"type":"refused","reason":"` + reason + `","field":"` + field + `"}`
}

pub fn refused_as_circular(circle: List<Text>) -> Text {
  `{"type":"refused","reason":"circular","circle":` + json.encode(circle) + `}`
}

pub fn goodbye(reason: Str) -> Text { `{"type":"goodbye","reason":"` + reason + `"}` }
