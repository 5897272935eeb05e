// These tests run the real main on a simulated network and clock. Each connection is named after
// the mod that uses it.
import tasks
import server/scenarios { checkpoint, close, send_sigterm, wait, write_bytes }

const ok = `{"type":"ok"}`

fn with_server(scenario: fn()) {
  scenarios.run(main, settings: ["--listen", "127.0.0.1:8090"], scenario)
}

// Returns the lines that arrive after writing `text`. It takes about 100 ms of simulated time.
fn exchange(mod: Str, text: Str) -> List<Text> {
  received = write_bytes(mod, text, 100ms).bytes().utf8_lossy()
  received.lines().map(line => copy line)
}

fn send(mod: Str, line: Str) -> List<Text> { exchange(mod, "{line}\n") }

fn receive(mod: Str) -> List<Text> { exchange(mod, "") }

fn hello(mod: Str) -> Text { `{"type":"hello","name":"` + mod + `"}` }

fn join(mod: Str) { expect send(mod, hello(mod)) == [ok] }

test "a name is held until its connection ends" with scenarios {
  with_server(() => {
    join("armor")
    wait(5m)
    expect send("other", hello("armor")) == [`{"type":"goodbye","reason":"name_taken"}`]
    expect send("third", hello("armor")) == [`{"type":"goodbye","reason":"name_taken"}`]

    close("armor")
    wait(1s)
    join("armor")
  })
}

test "of mods that ask for one name at once, one gets it" with scenarios {
  with_server(() => {
    replies = simulate(only: [], () => tasks.map_index(3, i => send("mod-{i}", hello("armor"))))
    expect replies.count(reply => reply == [ok]) == 1
  })
}

test "a bad line is explained, and closes the connection" with scenarios {
  with_server(() => {
    line = each("hello", "", "[]", `{"type":"dance"}`, hello("Armor"))
    reply = write_bytes("armor", "{line}\n", 1s)
    expect reply.bytes().starts_with(`{"type":"goodbye","reason":"bad_request","detail":"`)
    expect reply.is_closed()
  })
}

test "a line over 64 KiB closes the connection" with scenarios {
  with_server(() => {
    expect send("armor", hello("armor").pad_end(65_536)) == [ok]
    expect send("sword", hello("sword").pad_end(65_537))
      == [`{"type":"goodbye","reason":"line_too_long"}`]
  })
}

test "a shutdown says goodbye, and doesn't wait for an idle mod" with scenarios {
  with_server(() => {
    join("armor")
    since = checkpoint()
    send_sigterm()
    expect since.exit_codes() == [0]
    expect checkpoint().at - since.at < 1000
    expect receive("armor") == [`{"type":"goodbye","reason":"shutting_down"}`]
  })
}
