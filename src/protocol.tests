fn publish(fields: Str, more: Str = "") -> Publish {
  line = `{"type":"publish","topic":"hit","fields":` + fields + more + `}`
  :publish(parsed) = parse_request(line) else panic("that isn't a publish")
  parsed
}

test "a deadline is 1 to 60000 ms, and 100 by default" {
  expect publish(`{}`).deadline_ms == 100
  ms = each(1, 60_000)
  expect publish(`{}`, ",\"deadline_ms\":{ms}").deadline_ms == ms
}

test "a field's name has up to 64 bytes" {
  longest = "é".repeat(32)
  expect publish(json.object().put(longest, 1).finish()).fields.has(longest)
  expect publish(json.object().put(longest + "x", 1).finish()) fails json.Error(_)
}

test "a request has up to 32 levels of nesting" {
  expect publish(`{"path":` + "[".repeat(30) + "]".repeat(30) + `}`) succeeds
  expect publish(`{"path":` + "[".repeat(31) + "]".repeat(31) + `}`) fails json.Error(_)
}

test "any JSON value goes out as it came in, on one line" (sample: json.Sample) {
  value = json.encode(sample.tree())
  request = publish(`{"value":` + " \r\t{value}\r }")
  turn = Turn { event: 1, topic: "hit", publisher: "game", fields: request.fields, deadline_ms: 1 }
  line = Message.turn(turn).line()
  expect line.count("\n") == 1 and line.ends_with("\n") and not line.contains("\r")
  expect json.normalize(json.parse(line).at("fields").at("value").json()) == json.normalize(value)
}
