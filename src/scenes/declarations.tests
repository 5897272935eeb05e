// An editor's `before` and `after`, and the circles that they can make.
import json
import tasks
import server/scenarios { close, wait }
import ../main { with_server }
import ./mods { expect_bad_request, join, join_editor, result_seen_by, send, start_hit }
import ./wire { edit_hits, ok, pass, refused_as_circular, subscribe, subscribed, turn, unsubscribe }

test "a circular declaration is refused, and the one before it still stands" with scenarios {
  with_server(() => {
    for mod in ["armor", "fire", "sword"] { join(mod) }
    expect send("armor", edit_hits(`,"after":["fire"]`)) == [subscribed(["armor"])]
    expect send("sword", edit_hits(`,"before":["fire"]`)) == [subscribed(["sword", "armor"])]
    expect send("sword", edit_hits(`,"before":["fire"],"after":["armor"]`))
      == [refused_as_circular(["sword", "armor"])]
    expect send("fire", edit_hits()) == [subscribed(["sword", "fire", "armor"])]
  })
}

test "of two mods that each ask at once to precede the other, one is refused" with scenarios {
  with_server(() => {
    for i in 0..2 { join("mod-{i}") }
    replies = simulate(only: [], () => {
      tasks.map_index(2, i => send("mod-{i}", edit_hits(",\"before\":[\"mod-{1 - i}\"]")).join(""))
    })

    expect replies.count(reply => reply.contains("subscribed")) == 1
    expect replies.count(reply => reply.contains("circular")) == 1
  })
}

test "a declaration ends when its mod unsubscribes or disconnects" with scenarios {
  with_server(() => {
    for mod in ["armor", "sword"] { join(mod) }
    _ = send("armor", edit_hits(`,"before":["sword"]`))
    if each(true, false) {
      close("armor")
      wait(1s)
    } else {
      for _ in 0..2 { expect send("armor", unsubscribe("hit", "editor")) == [ok] }
    }

    expect send("sword", edit_hits(`,"before":["armor"]`)) == [subscribed(["sword"])]
  })
}

test "an event keeps the order that stood when it was published" with scenarios {
  with_server(() => {
    for mod in ["armor", "sword"] { join_editor(mod) }
    start_hit()
    join_editor("fire")
    expect send("sword", edit_hits(`,"before":["armor"]`))
      == [subscribed(["sword", "armor", "fire"])]
    for mod in ["armor", "sword"] { expect send(mod, pass()) == [turn(10), ok] }
    expect result_seen_by("game") == `{"damage":10} armor passed, sword passed`
  })
}

test "a declaration that would have no effect is a bad request" with scenarios {
  with_server(() => {
    join("armor")
    line = each(
      edit_hits(`,"befor":["sword"]`),
      edit_hits(`,"before":["Sword"]`),
      subscribe("hit", "observer", `,"before":["sword"]`),
    )

    expect_bad_request("armor", line)
  })
}

test "a declaration can name 64 mods on each side, and no more" with scenarios {
  with_server(() => {
    join("armor")
    (before_count, after_count) = each((64, 64), (65, 0), (0, 65))
    before = json.encode(List.filled_by(before_count, i => "later-{i}"))
    after = json.encode(List.filled_by(after_count, i => "earlier-{i}"))
    line = edit_hits(",\"before\":{before},\"after\":{after}")
    if before_count == 64 {
      expect send("armor", line) == [subscribed(["armor"])]
    } else {
      expect_bad_request("armor", line, detail: "more than 64")
    }
  })
}
