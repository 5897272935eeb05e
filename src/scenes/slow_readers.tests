// Mods that fall behind or stop reading, while there's memory to spare.
import server/scenarios { checkpoint, send_sigterm, wait, write_bytes }
import ../main { with_server }
import ./mods { exchange, join, join_editor, join_observer, only_outcome, receive, send }
import ./wire { goodbye, hello, large_hit, ok, publish }

// Publishes events of 60 KB, all at once.
fn publish_burst(count: Int) {
  line = publish(large_hit(60_000), deadline_ms: 60_000)
  join("game")
  _ = exchange("game", "{line}\n".repeat(count))
}

test "an observer that stops reading delays no other mod, and can't prevent a shutdown"
    with scenarios {
  with_server(() => {
    join_observer("stuck")
    join("game")
    for id in 1..=4 {
      expect only_outcome(send("game", publish(large_hit(20_000)))[1..]).event == id
    }

    since = checkpoint()
    send_sigterm()
    expect since.exit_codes() == [0]
    expect checkpoint().at - since.at <= 6000
  })
}

test "an editor that stops reading holds each event up for just its deadline" with scenarios {
  with_server(() => {
    join_editor("stuck")
    join("game")
    for id in 1..=4 {
      _ = send("game", publish(large_hit(30_000)))
      wait(4700ms)
      expect receive("game").is_empty()
      wait(100ms)
      outcome = only_outcome(receive("game"))
      expect outcome.event == id and outcome.turns.map(past => past.verdict) == [:late]
    }
  })
}

test "a mod is dropped once a write to it has been blocked for 30 s" with scenarios {
  with_server(() => {
    join_observer("stuck")
    join("game")
    for _ in 0..4 { _ = send("game", publish(large_hit(20_000))) }

    wait(25s)
    expect send("early", hello("stuck")) == [goodbye("name_taken")]
    wait(10s)
    expect send("later", hello("stuck")) == [ok]
  })
}

test "a mod that falls too far behind is told so, after whole lines with none missing"
    with scenarios {
  with_server(() => {
    join_observer("slow")
    join("game")

    // Each outcome has the value twice, so 150 of them are over 16 MiB.
    for _ in 0..150 { _ = send("game", publish(large_hit(60_000))) }

    lines = receive("slow")
    expect lines.last() == goodbye("too_slow")
    for i in 0..lines.size - 1 { expect only_outcome(lines[i..=i]).event == i + 1 }
    expect lines.size > 1
    join("slow")
  })
}

test "a mod that's cut off and stays stuck gets no goodbye in the middle of a line" with scenarios {
  with_server(() => {
    join_observer("slow")
    publish_burst(150)
    wait(15s)
    reply = write_bytes("slow", "", 1s)
    expect reply.is_closed() and not reply.bytes().contains("goodbye")
  })
}

test "a mod that a burst leaves too far behind is cut off, though nothing follows the burst"
    with scenarios {
  with_server(() => {
    join_observer("slow")
    publish_burst(150)
    wait(7s)
    expect receive("slow").last()?.first_bytes(100) == goodbye("too_slow")
  })
}

test "a mod is cut off just if it's past both limits, whatever it's sent and whatever follows"
    with scenarios {
  set_time_limit(120s)
  with_server(() => {
    is_editor = each(false, true)
    (megabytes, lag) = each((15, 7s), (18, 4s), (18, 7s))
    if is_editor { join_editor("slow") } else { join_observer("slow") }

    // A turn has the value once, and an outcome has it twice.
    publish_burst(megabytes * 1000 / if is_editor { 60 } else { 120 })
    wait(lag)
    if each(false, true) { _ = send("game", publish()) }

    is_cut_off = receive("slow").last() == goodbye("too_slow")
    expect is_cut_off == (megabytes > 16 and lag > 5s)
  })
}
