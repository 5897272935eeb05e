// An event's way from its publisher, through its editors, to its observers.
import server/scenarios
import ../main { with_server }
import ./mods {
  expect_bad_request, join, join_editor, join_observer, only_outcome, receive, send, start_hit,
}
import ./wire { amend, cancel, ok, publish, published, refused, set_damage, subscribe, turn }

test "a hit goes through its editors in order, and every observer sees who changed it"
    with scenarios {
  with_server(() => {
    join_editor("armor", `,"after":["sword"]`)
    join_editor("sword")
    for mod in ["hud", "log"] { join_observer(mod) }
    start_hit()

    expect send("armor", set_damage(0)) == [refused("not_your_turn")]
    expect send("hud", set_damage(0)) == [refused("not_your_turn")]
    expect send("sword", set_damage(20)) == [turn(10), ok]
    expect send("armor", set_damage(15)) == [turn(20), ok]

    outcome = [
      `{"type":"outcome","event":1,"topic":"hit","publisher":"game",`,
      `"original":{"damage":10},"fields":{"damage":15},"trail":[`,
      `{"editor":"sword","field":"damage","from":10,"to":20},`,
      `{"editor":"armor","field":"damage","from":20,"to":15}],`,
      `"turns":[{"editor":"sword","verdict":"amended"},{"editor":"armor","verdict":"amended"}]}`,
    ].join("")
    for mod in ["hud", "log", "game"] { expect receive(mod) == [outcome] }
    expect send("sword", set_damage(99)) == [refused("too_late")]
  })
}

test "a trail tells a field that's null from one that was added or removed" with scenarios {
  with_server(() => {
    for mod in ["armor", "sword"] { join_editor(mod) }
    start_hit()
    _ = send("armor", amend(`"set":{"fire":null,"damage":null}`))
    _ = send("sword", amend(`"remove":["damage"]`))

    trail = [
      `"original":{"damage":10},"fields":{"fire":null},"trail":[`,
      `{"editor":"armor","field":"fire","to":null},`,
      `{"editor":"armor","field":"damage","from":10,"to":null},`,
      `{"editor":"sword","field":"damage","from":null}],`,
    ].join("")
    expect receive("game") is [outcome] and outcome.contains(trail)
  })
}

test "a canceled event skips later editors, and observers see who canceled it" with scenarios {
  with_server(() => {
    for mod in ["armor", "parry", "sword"] { join_editor(mod) }
    join_observer("hud")
    start_hit()
    _ = send("armor", set_damage(5))
    expect send("parry", cancel(reason: "blocked")) == [turn(5), ok]

    outcome = only_outcome(receive("hud"))
    expect outcome.canceled?.editor == "parry" and outcome.canceled?.reason == "blocked"
    expect outcome.trail.map(change => change.editor) == ["armor"]
    expect receive("sword").is_empty()
  })
}

test "an event with no editors settles at once, and reaches only its own topic" with scenarios {
  with_server(() => {
    join_observer("game")
    join("shop")
    _ = send("shop", subscribe("price", "observer"))
    lines = send("game", publish())
    expect lines[0] == published() and only_outcome(lines[1..]).trail.is_empty()
    expect receive("shop").is_empty()
  })
}

test "values keep their digits, and can't break a line" with scenarios {
  with_server(() => {
    join("game")
    lines = send("game", publish("\{\"damage\":[\r1.0,\r9007199254740993, null]}"))
    expect lines[1].contains(`"fields":{"damage":[1.0,9007199254740993,null]}`)
  })
}

test "a request that is ambiguous or out of range is a bad request" with scenarios {
  with_server(() => {
    join("game")
    line = each(
      publish(deadline_ms: 0),
      publish(deadline_ms: 60_001),
      publish(`{"":10}`),
      publish(`{"damage":10,"damage":11}`),
      publish(`{"damage":` + "[".repeat(31) + "]".repeat(31) + `}`),
      amend(`"set":{"damage":1},"remove":["damage"]`),
    )

    expect_bad_request("game", line)
  })
}
