// Amendments that adjust a number.
import json
import server/scenarios { wait }
import ../main { with_server }
import ../trail
import ./mods { expect_bad_request, join, join_editor, only_outcome, receive, send }
import ./wire { amend, ok, publish, refused, refused_for, set_damage, turn }

test "adjustments stack, and the trail says what each did" with scenarios {
  with_server(() => {
    for mod in ["barter", "tax"] { join_editor(mod) }
    join("game")
    _ = send("game", publish(`{"price":100}`))
    expect send("barter", amend(`"adjust":{"price":{"times":0.9}}`)).last() == ok
    expect send("tax", amend(`"adjust":{"price":{"plus":5}}`)) == [turn(90, "price"), ok]

    outcome = [
      `{"type":"outcome","event":1,"topic":"hit","publisher":"game",`,
      `"original":{"price":100},"fields":{"price":95},"trail":[`,
      `{"editor":"barter","field":"price","from":100,"to":90,"by":{"times":0.9}},`,
      `{"editor":"tax","field":"price","from":90,"to":95,"by":{"plus":5}}],`,
      `"turns":[{"editor":"barter","verdict":"amended"},{"editor":"tax","verdict":"amended"}]}`,
    ].join("")
    expect receive("game") == [outcome]
  })
}

test "an amendment that adjusts nothing, or to the same value, is a pass" with scenarios {
  with_server(() => {
    join_editor("armor")
    join("game")
    _ = send("game", publish(`{"hp":10.0}`))
    expect send("armor", amend(each(`"adjust":{}`, `"adjust":{"hp":{"times":1}}`))).last() == ok
    expect receive("game") is [outcome]
      and outcome.ends_with(
        `"fields":{"hp":10.0},"trail":[],"turns":[{"editor":"armor","verdict":"passed"}]}`
      )
  })
}

test "a refused amendment names its first bad field, changes nothing, and can be tried again"
    with scenarios {
  with_server(() => {
    join_editor("armor")
    join("game")
    _ = send("game", publish(`{"hp":10,"name":"7"}`))
    _ = receive("armor")
    for (members, reply) in [
      (
        `"set":{"crit":true},"adjust":{"hp":{"plus":1},"name":{"plus":1}}`,
        refused_for("not_a_number", "name"),
      ),
      (`"adjust":{"mana":{"plus":1e15}}`, refused_for("not_a_number", "mana")),
      (`"adjust":{"hp":{"times":1e14},"name":{"plus":1}}`, refused_for("out_of_range", "hp")),
      (`"adjust":{"hp":{"plus":1e-41}}`, refused_for("out_of_range", "hp")),
      (`"adjust":{"hp":{"times":1e999999999}}`, refused_for("out_of_range", "hp")),
      (`"adjust":{"hp":{"min":2,"max":1}}`, refused_for("out_of_range", "hp")),
      (`"remove":["name"],"adjust":{"hp":{"plus":-4}},"set":{"crit":false}`, ok),
    ] {
      expect send("armor", amend(members)) == [reply]
    }

    outcome = only_outcome(receive("game"))
    expect outcome.fields == json.decode<trail.Fields>(`{"hp":6,"crit":false}`)
    expect outcome.trail.map(change => json.encode(change)) == [
      `{"editor":"armor","field":"crit","to":false}`,
      `{"editor":"armor","field":"hp","from":10,"to":6,"by":{"plus":-4}}`,
      `{"editor":"armor","field":"name","from":"7"}`,
    ]
  })
}

test "a bad adjustment that's late or out of turn is refused for that" with scenarios {
  with_server(() => {
    join_editor("armor")
    join("game")
    answer = amend(`"adjust":{"mana":{"plus":1}}`)
    expect send("game", publish(`{"hp":10}`, 50) + "\n" + answer) is [_, reply, outcome]
      and reply == refused("not_your_turn")
      and outcome.ends_with(`"trail":[],"turns":[{"editor":"armor","verdict":"late"}]}`)
    wait(100ms)
    expect send("armor", answer).last() == refused("too_late")
  })
}

test "a malformed adjustment, or a field that's amended in two ways, is a bad request"
    with scenarios {
  with_server(() => {
    join("armor")
    members = each(
      `"adjust":{"hp":{}}`,
      `"adjust":{"hp":{"minus":1}}`,
      `"adjust":{"hp":{"plus":"1"}}`,
      `"adjust":{"hp":{"places":10}}`,
      `"adjust":{"hp":{"plus":1,"plus":2}}`,
      `"adjust":{"":{"plus":1}}`,
      `"set":{"hp":1},"adjust":{"hp":{"plus":1}}`,
      `"remove":["hp"],"adjust":{"hp":{"plus":1}}`,
    )

    expect_bad_request("armor", amend(members))
  })
}

test "a cap is refused on a value of 10^15, and its editor can then set the field" with scenarios {
  with_server(() => {
    join_editor("ward")
    join("game")
    _ = send("game", publish(`{"damage":1e15}`, deadline_ms: 60_000))
    expect send("ward", amend(`"adjust":{"damage":{"max":30}}`)).last()
      == refused_for("out_of_range", "damage")
    expect send("ward", set_damage(30)) == [ok]
    expect receive("game") is [outcome]
      and outcome.contains(`"trail":[{"editor":"ward","field":"damage","from":1e15,"to":30}]`)
  })
}
