// What goes over the wire: one JSON object per line, whose "type" says which message it is.
import json { Json }
import ./name { Name }

pub const max_line_size = 64 << 10

// What a mod sends.
pub type Request = hello(Hello) | subscribe(Subscribe) | unsubscribe(Subscription)
pub Request is Json { tag = :member("type") }

pub type Role = editor | observer
pub type Declared = List<Name> where it.size <= 64, "can't name more than 64 mods"

pub data Hello { name: Name }
pub data Subscription { topic: Name, role: Role }

pub data Subscribe { topic: Name, role: Role, before: Declared = [], after: Declared = [] }
  where role == :editor or before.size + after.size == 0, "only an editor can declare an order"

// What the broker sends.
pub type Message = ok | subscribed(Subscribed) | refused(Refusal) | goodbye(Goodbye)
pub Message is Json { tag = :member("type") }

pub data Subscribed { topic: Name, editors: List<Name> }

pub data Refusal { reason: RefusalReason, circle: List<Name>? = none }
pub type RefusalReason = already_named | circular

pub data Goodbye { reason: GoodbyeReason, detail: Text? = none }

pub type GoodbyeReason =
  | bad_request
  | name_taken
  | line_too_long
  | timed_out
  | too_slow
  | full
  | shutting_down

// An unknown member is an error, or a mod that misspelled one would never find out.
pub fn parse_request(line: [u8]) -> Request { json.decode_strict<Request>(line) }

pub fn Message.line(self) -> Text { json.encode(self) + "\n" }
