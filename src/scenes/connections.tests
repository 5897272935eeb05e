// Names, bad lines, timeouts and shutdowns.
import tasks
import server/scenarios { checkpoint, close, send_sigterm, wait, write_bytes }
import ../main { with_server }
import ./mods { exchange, expect_bad_request, join, receive, send }
import ./wire { goodbye, hello, observe_hits, ok, pass, refused, subscribed }

test "a name is held until its connection ends" with scenarios {
  with_server(() => {
    join("armor")
    wait(5m)
    expect send("armor", hello("sword")) == [refused("already_named")]
    expect send("other", hello("armor")) == [goodbye("name_taken")]
    expect send("third", hello("armor")) == [goodbye("name_taken")]

    close("armor")
    wait(1s)
    join("armor")
  })
}

test "of mods that ask for one name at once, one gets it" with scenarios {
  with_server(() => {
    replies = simulate(only: [], () => tasks.map_index(3, i => send("mod-{i}", hello("armor"))))
    expect replies.count(reply => reply == [ok]) == 1
  })
}

test "a bad line is explained, and closes the connection" with scenarios {
  with_server(() => {
    line = each("hello", "", "[]", `{"type":"dance"}`, hello("Armor"), observe_hits())
    expect_bad_request("armor", line)
  })
}

test "the requests before a bad line get their replies, in order" with scenarios {
  with_server(() => {
    lines = send("hud", [hello("hud"), observe_hits(), pass(), "nonsense", pass()].join("\n"))
    expect lines.size == 4 and lines[..3] == [ok, subscribed([]), refused("not_your_turn")]
    expect lines[3].contains("bad_request")
  })
}

test "a line over 64 KiB closes the connection" with scenarios {
  with_server(() => {
    expect send("armor", hello("armor").pad_end(65_536)) == [ok]
    expect send("sword", hello("sword").pad_end(65_537)) == [goodbye("line_too_long")]
  })
}

test "a mod that's silent for 60 s before its hello, or partway through a line, has timed out"
    with scenarios {
  with_server(() => {
    (text, replies): (Text, List<Text>) =
      each(("", []), (`{"type":`, []), (hello("armor") + "\n" + `{"type":`, [ok]))

    expect exchange("armor", text) == replies
    wait(59s)
    expect receive("armor").is_empty()
    wait(2s)
    reply = write_bytes("armor", "", 1s)
    expect reply.bytes().utf8_lossy() == goodbye("timed_out") + "\n" and reply.is_closed()
    join("armor")
  })
}

test "a shutdown says goodbye, and doesn't wait for an idle mod" with scenarios {
  with_server(() => {
    join("armor")
    since = checkpoint()
    send_sigterm()
    expect since.exit_codes() == [0]
    expect checkpoint().at - since.at < 1000
    expect receive("armor") == [goodbye("shutting_down")]
  })
}
