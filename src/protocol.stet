// What goes over the wire: one JSON object per line, whose "type" says which message it is.
import json { Json }
import ./name { Name }

pub const max_line_size = 64 << 10

// What a mod sends.
pub type Request = hello(Hello)
pub Request is Json { tag = :member("type") }

pub data Hello { name: Name }

// What the broker sends.
pub type Message = ok | goodbye(Goodbye)
pub Message is Json { tag = :member("type") }

pub data Goodbye { reason: GoodbyeReason, detail: Text? = none }
pub type GoodbyeReason = bad_request | name_taken | line_too_long | timed_out | full | shutting_down

// An unknown member is an error, or a mod that misspelled one would never find out.
pub fn parse_request(line: [u8]) -> Request { json.decode_strict<Request>(line) }

pub fn Message.line(self) -> Text { json.encode(self) + "\n" }
