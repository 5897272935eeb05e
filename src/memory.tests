// Memory is never short in a test, so what happens when it is belongs to the scripts in test/.

fn need_of_line(line: Str) -> Need { need_of(protocol.parse_request(line)) }

test need_of_line {
  `{"type":"publish","topic":"hit","fields":{}}`       => :new_work
  `{"type":"subscribe","topic":"hit","role":"editor"}` => :new_work
  `{"type":"report"}`                                  => :report
  `{"type":"amend","event":1}`                         => :answer
}

test "when memory is short, a mod can still join, leave and end its turn" {
  expect need_of_line(`{"type":"hello","name":"armor"}`) == :reply
  expect need_of_line(`{"type":"unsubscribe","topic":"hit","role":"editor"}`) == :reply
  expect need_of_line(`{"type":"pass","event":1}`) == :nothing
  expect need_of_line(`{"type":"cancel","event":1}`) == :nothing
}

test "a cancel needs memory only if its reason is over 256 bytes" {
  size = each(256, 257)
  line = `{"type":"cancel","event":1,"reason":"` + "x".repeat(size) + `"}`
  expect need_of_line(line) == if size > 256 { :answer } else { :nothing }
}
