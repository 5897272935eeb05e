// What goes over the wire: one JSON object per line, whose "type" says which message it is.
import json { Json }
import ./conflicts { Conflict }
import ./name { Name }
import ./order { Priority }
import ./passage { Answer, Cancellation, Verdict }
import ./trail { Adjustments, Change, FieldName, Fields }

pub const max_line_size = 64 << 10
const max_depth = 32

// What a mod sends.
pub type Request =
  | hello(Hello)
  | subscribe(Subscribe)
  | unsubscribe(Subscription)
  | publish(Publish)
  | pass(Pass)
  | amend(Amend)
  | cancel(Cancel)
  | report

pub Request is Json { tag = :member("type") }

pub type Role = editor | observer
pub type Declared = List<Name> where it.size <= 64, "can't name more than 64 mods"
pub type DeadlineMs = Int where 1 <= it <= 60_000

pub data Hello { name: Name }
pub data Subscription { topic: Name, role: Role }

pub data Subscribe {
  topic: Name,
  role: Role,
  before: Declared = [],
  after: Declared = [],
  priority: Priority = 0,
}
  where role == :editor or before.size + after.size == 0, "only an editor can declare an order",
    role == :editor or priority == 0, "only an editor can have a priority"

pub data Publish { topic: Name, fields: Fields, deadline_ms: DeadlineMs = 100 }
pub data Pass { event: Int }
pub data Cancel { event: Int, reason: Text? }

pub data Amend {
  event: Int,
  set: Fields = Map(),
  adjust: Adjustments = Map(),
  remove: List<FieldName> = [],
}
  where remove.all(field => not set.has(field)), "can't both set and remove a field",
    adjust.all((field, _) => not set.has(field)), "can't both set and adjust a field",
    remove.all(field => not adjust.has(field)), "can't both adjust and remove a field"

// The event that a request answers, and what it asks for.
pub spec fn Request.answer(self) -> (Int, Answer)? {
  match self {
    :pass(pass) => (pass.event, :pass)
    :amend(amend) => (amend.event, :amend(amend.set, amend.adjust, amend.remove))
    :cancel(cancel) => (cancel.event, :cancel(cancel.reason))
    :hello(_) | :subscribe(_) | :unsubscribe(_) | :publish(_) | :report => none
  }
}

// What the broker sends.
pub type Message =
  | ok
  | subscribed(Subscribed)
  | published(Published)
  | report(Report)
  | refused(Refusal)
  | turn(Turn)
  | outcome(Outcome)
  | conflict(Conflict)
  | goodbye(Goodbye)

pub Message is Json { tag = :member("type") }

pub data Subscribed { topic: Name, editors: List<Name> }
pub data Published { event: Int }
pub data Report { conflicts: List<Conflict> }
pub data Turn { event: Int, topic: Name, publisher: Name, fields: Fields, deadline_ms: Int }

pub data Outcome {
  event: Int,
  topic: Name,
  publisher: Name,
  canceled: Cancellation?,
  original: Fields,
  fields: Fields,
  trail: List<Change>,
  turns: List<PastTurn>,
}

pub data PastTurn { editor: Name, verdict: Verdict }

pub data Refusal { reason: RefusalReason, circle: List<Name>? = none, field: FieldName? = none }

pub type RefusalReason =
  | already_named
  | circular
  | not_your_turn
  | too_late
  | not_a_number
  | out_of_range
  | event_too_large
  | trail_too_long
  | too_many_editors
  | too_many_subscriptions
  | too_many_events
  | out_of_memory

pub data Goodbye { reason: GoodbyeReason, detail: Text? = none }

pub type GoodbyeReason =
  | bad_request
  | name_taken
  | line_too_long
  | timed_out
  | too_slow
  | full
  | shutting_down

// An unknown member is an error, or a mod that misspelled one would never find out.
pub fn parse_request(line: [u8]) -> Request {
  // Values are passed on as they're written, so drop their whitespace first. Some readers end a
  // line at a carriage return, and one inside a value would let a mod forge a message to them.
  compact = json.parse_with(line, json.Options { max_depth }).json()
  json.decode_strict<Request>(compact)
}

pub fn Message.line(self) -> Text { json.encode(self) + "\n" }
