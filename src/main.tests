// These tests run the real main on a simulated network and clock. Each connection is named after
// the mod that uses it.
import json
import tasks
import server/scenarios { checkpoint, close, send_sigterm, wait, write_bytes }

const ok = `{"type":"ok"}`
const observe_hits = `{"type":"subscribe","topic":"hit","role":"observer"}`

fn with_server(scenario: fn()) {
  scenarios.run(main, settings: ["--listen", "127.0.0.1:8090"], scenario)
}

// Returns the lines that arrive after writing `text`. It takes about 100 ms of simulated time.
fn exchange(mod: Str, text: Str) -> List<Text> {
  received = write_bytes(mod, text, 100ms).bytes().utf8_lossy()
  received.lines().map(line => copy line)
}

fn send(mod: Str, line: Str) -> List<Text> { exchange(mod, "{line}\n") }

fn receive(mod: Str) -> List<Text> { exchange(mod, "") }

fn hello(mod: Str) -> Text { `{"type":"hello","name":"` + mod + `"}` }

fn join(mod: Str) { expect send(mod, hello(mod)) == [ok] }

// A declaration is written as more members, such as `,"before":["armor"]`.
fn edit_hits(declaration: Str = "") -> Text {
  `{"type":"subscribe","topic":"hit","role":"editor"` + declaration + `}`
}

fn subscribed(editors: List<Text>) -> Text {
  `{"type":"subscribed","topic":"hit","editors":` + json.encode(editors) + `}`
}

fn refused(reason: Str) -> Text { `{"type":"refused","reason":"` + reason + `"}` }

test "a name is held until its connection ends" with scenarios {
  with_server(() => {
    join("armor")
    wait(5m)
    expect send("armor", hello("sword")) == [refused("already_named")]
    expect send("other", hello("armor")) == [`{"type":"goodbye","reason":"name_taken"}`]
    expect send("third", hello("armor")) == [`{"type":"goodbye","reason":"name_taken"}`]

    close("armor")
    wait(1s)
    join("armor")
  })
}

test "of mods that ask for one name at once, one gets it" with scenarios {
  with_server(() => {
    replies = simulate(only: [], () => tasks.map_index(3, i => send("mod-{i}", hello("armor"))))
    expect replies.count(reply => reply == [ok]) == 1
  })
}

test "a bad line is explained, and closes the connection" with scenarios {
  with_server(() => {
    line = each("hello", "", "[]", `{"type":"dance"}`, hello("Armor"), observe_hits)
    reply = write_bytes("armor", "{line}\n", 1s)
    expect reply.bytes().starts_with(`{"type":"goodbye","reason":"bad_request","detail":"`)
    expect reply.is_closed()
  })
}

test "a line over 64 KiB closes the connection" with scenarios {
  with_server(() => {
    expect send("armor", hello("armor").pad_end(65_536)) == [ok]
    expect send("sword", hello("sword").pad_end(65_537))
      == [`{"type":"goodbye","reason":"line_too_long"}`]
  })
}

test "a shutdown says goodbye, and doesn't wait for an idle mod" with scenarios {
  with_server(() => {
    join("armor")
    since = checkpoint()
    send_sigterm()
    expect since.exit_codes() == [0]
    expect checkpoint().at - since.at < 1000
    expect receive("armor") == [`{"type":"goodbye","reason":"shutting_down"}`]
  })
}

test "a circular declaration is refused, and the one before it still stands" with scenarios {
  with_server(() => {
    for mod in ["armor", "fire", "sword"] { join(mod) }
    expect send("armor", edit_hits(`,"after":["fire"]`)) == [subscribed(["armor"])]
    expect send("sword", edit_hits(`,"before":["fire"]`)) == [subscribed(["sword", "armor"])]
    expect send("sword", edit_hits(`,"before":["fire"],"after":["armor"]`))
      == [`{"type":"refused","reason":"circular","circle":["sword","armor"]}`]
    expect send("fire", edit_hits()) == [subscribed(["sword", "fire", "armor"])]
  })
}

test "of two mods that each ask at once to precede the other, one is refused" with scenarios {
  with_server(() => {
    for i in 0..2 { join("mod-{i}") }
    replies = simulate(only: [], () => {
      tasks.map_index(2, i => send("mod-{i}", edit_hits(",\"before\":[\"mod-{1 - i}\"]")).join(""))
    })

    expect replies.count(reply => reply.contains("subscribed")) == 1
    expect replies.count(reply => reply.contains("circular")) == 1
  })
}

test "a declaration ends when its mod unsubscribes or disconnects" with scenarios {
  with_server(() => {
    for mod in ["armor", "sword"] { join(mod) }
    _ = send("armor", edit_hits(`,"before":["sword"]`))
    if each(true, false) {
      close("armor")
      wait(1s)
    } else {
      unsubscribe = `{"type":"unsubscribe","topic":"hit","role":"editor"}`
      for _ in 0..2 { expect send("armor", unsubscribe) == [ok] }
    }

    expect send("sword", edit_hits(`,"before":["armor"]`)) == [subscribed(["sword"])]
  })
}

test "a declaration that would have no effect is a bad request" with scenarios {
  with_server(() => {
    join("armor")
    line = each(
      edit_hits(`,"befor":["sword"]`),
      edit_hits(`,"before":["Sword"]`),
      edit_hits(`,"before":["sword"]`).replace("editor", "observer"),
    )

    expect send("armor", line) is [reply] and reply.contains("bad_request")
  })
}
