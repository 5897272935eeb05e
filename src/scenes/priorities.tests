// An editor's priority, and who gives way when a declaration goes against one.
import json
import tasks
import server/scenarios { close, wait }
import ../main { with_server }
import ./mods {
  conflicts_in_report, expect_bad_request, join, join_editor, only_outcome, play, receive,
  result_seen_by, send, start_event, start_hit, steps_of,
}
import ./wire {
  amend, edit_hits, observe_hits, ok, pass, priority, refused_as_circular, subscribe, subscribed,
  turn, unsubscribe,
}

test "a cap with a low priority goes last, and a new priority only affects later events"
    with scenarios {
  with_server(() => {
    join_editor("ward", priority(-100))
    for mod in ["zeal", "game"] { join(mod) }
    expect send("zeal", edit_hits()) == [subscribed(["zeal", "ward"])]
    zeal = ("zeal", `"adjust":{"damage":{"times":3}}`)
    ward = ("ward", `"adjust":{"damage":{"max":30}}`)
    expect steps_of(play(`{"damage":40}`, [zeal, ward])) == "120 30"

    start_event(`{"damage":40}`, [])
    expect send("ward", edit_hits()) == [subscribed(["ward", "zeal"])]
    for (mod, members) in [zeal, ward] { expect send(mod, amend(members, 2)).has(ok) }
    expect steps_of(only_outcome(receive("game"))) == "120 30"
    expect steps_of(play(`{"damage":40}`, [ward, zeal])) == "30 90"
  })
}

test "a base value with a high priority goes first, and overwrites nobody" with scenarios {
  with_server(() => {
    join_editor("axe")
    join_editor("bow", priority(0))
    for mod in ["rebalance", "game"] { join(mod) }
    expect send("rebalance", edit_hits(priority(100))) == [subscribed(["rebalance", "axe", "bow"])]
    for _ in 0..3 {
      outcome = play(`{"damage":10}`, [
        ("rebalance", `"set":{"damage":12}`),
        ("axe", `"adjust":{"damage":{"plus":5}}`),
        ("bow", `"adjust":{"damage":{"times":2}}`),
      ])

      expect json.encode(outcome.fields) == `{"damage":34}`
    }

    expect conflicts_in_report().is_empty()
  })
}

test "ties go by declaration and name, when mods subscribe at once in any order" with scenarios {
  with_server(() => {
    editors: List<(Text, Text)> = [
      ("a", priority(5) + `,"after":["c"]`),
      ("b", priority(5)),
      ("c", priority(5)),
      ("d", priority(1000)),
      ("e", priority(-1000)),
      ("f", ""),
    ]
    for (mod, _) in editors { join(mod) }
    replies = simulate(
      only: [],
      () => tasks.map(editors, ((mod, members)) => send(mod, edit_hits(members))),
    )
    expect replies.count(reply => reply == [subscribed(["d", "c", "a", "b", "f", "e"])]) == 1
  })
}

test "a priority belongs to one topic, and goes when its editor leaves" with scenarios {
  with_server(() => {
    edit_prices = subscribe("price", "editor")
    join_editor("b")
    _ = send("b", edit_prices)
    join("a")
    expect send("a", edit_hits(priority(-1))) == [subscribed(["b", "a"])]
    expect send("a", edit_prices) == [subscribed(["a", "b"], "price")]

    // Observing the topic as well doesn't put it back to 0.
    expect send("a", observe_hits()) == [subscribed(["b", "a"])]
    if each(true, false) {
      expect send("a", unsubscribe("hit", "editor")) == [ok]
    } else {
      close("a")
      wait(1s)
      join("a")
    }

    expect send("a", edit_hits()) == [subscribed(["a", "b"])]
  })
}

test "a declaration outranks a priority, for just as long as its editor stays" with scenarios {
  with_server(() => {
    join_editor("m", priority(5))
    join_editor("z")
    join("a")
    expect send("a", edit_hits(priority(10) + `,"after":["z"]`)) == [subscribed(["z", "a", "m"])]

    close("a")
    wait(1s)
    if each(false, true) { expect send("m", observe_hits()) == [subscribed(["m", "z"])] }
    start_hit()
    for mod in ["m", "z"] { expect send(mod, pass()) == [turn(10), ok] }
    expect result_seen_by("game") == `{"damage":10} m passed, z passed`
  })
}

test "a mod that follows a cap moves down with it, for just as long as the cap stays"
    with scenarios {
  with_server(() => {
    join_editor("ward", priority(-100))
    join_editor("zeal")
    for mod in ["hud", "game"] { join(mod) }
    expect send("hud", edit_hits(`,"after":["ward"]`)) == [subscribed(["zeal", "ward", "hud"])]
    start_event(`{"damage":40}`, [
      ("zeal", `"adjust":{"damage":{"times":3}}`),
      ("ward", `"adjust":{"damage":{"max":30}}`),
    ])
    expect send("hud", pass()).last() == ok
    expect result_seen_by("game") == `{"damage":30} zeal amended, ward amended, hud passed`

    close("ward")
    wait(1s)
    start_event(`{"damage":40}`, [("hud", `"set":{}`), ("zeal", `"set":{}`)])
    expect result_seen_by("game") == `{"damage":40} hud passed, zeal passed`
  })
}

test "a refused subscription leaves the mod's priority as it was" with scenarios {
  with_server(() => {
    (first_priority, order): (Text, List<Text>) =
      each(("", ["a", "b", "c"]), (priority(-1), ["a", "c", "b"]))
    join_editor("a")
    join_editor("b", first_priority)
    expect send("b", edit_hits(`,"priority":9,"before":["x"],"after":["x"]`))
      == [refused_as_circular(["b"])]
    join("c")
    expect send("c", edit_hits()) == [subscribed(order)]
  })
}

test "a priority is a whole number from -1000 to 1000, and an observer's is 0" with scenarios {
  with_server(() => {
    join("a")
    expect send("a", subscribe("hit", "observer", priority(0))) == [subscribed([])]

    (role, value) = each(
      ("editor", "1001"),
      ("editor", "-1001"),
      ("editor", "1.5"),
      ("editor", "1.0"),
      ("editor", "1e2"),
      ("editor", `"1"`),
      ("editor", "null"),
      ("observer", "1"),
      ("observer", "-1"),
    )

    expect_bad_request("a", subscribe("hit", role, `,"priority":` + value))
  })
}
