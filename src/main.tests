// These tests run the real main on a simulated network and clock.
import json
import tasks
import server/scenarios { checkpoint, close, send_sigterm, wait, write_bytes }
import ./trail
import ./scenes/mods {
  conflicts_in_report, conflicts_sent_to, exchange, expect_bad_request, join, join_editor,
  join_observer, only_outcome, play, receive, result_seen_by, send, start_event, start_hit,
  steps_of, write_without_waiting,
}
import ./scenes/wire {
  amend, cancel, edit_hits, goodbye, hello, large_hit, observe_hits, ok, pass, priority, publish,
  published, refused, refused_as_circular, refused_for, report, set_damage, subscribe, subscribed,
  turn, unsubscribe,
}

fn with_server(scenario: fn()) {
  scenarios.run(main, settings: ["--listen", "127.0.0.1:8090"], scenario)
}

type Ending = closes | bad_line | long_line | falls_behind

// Sends a mod outcomes of 120 KB each, which it leaves unread.
fn leave_unread(mod: Str, outcome_count: Int) {
  expect send(mod, subscribe("noise", "observer")).last()?.contains("subscribed") == true
  join("noisy")
  for _ in 0..outcome_count {
    _ = send("noisy", publish(large_hit(60_000), topic: "noise"))
  }
}

// Publishes events of 60 KB, all at once.
fn publish_burst(count: Int) {
  line = publish(large_hit(60_000), deadline_ms: 60_000)
  join("game")
  _ = exchange("game", "{line}\n".repeat(count))
}

test "a name is held until its connection ends" with scenarios {
  with_server(() => {
    join("armor")
    wait(5m)
    expect send("armor", hello("sword")) == [refused("already_named")]
    expect send("other", hello("armor")) == [goodbye("name_taken")]
    expect send("third", hello("armor")) == [goodbye("name_taken")]

    close("armor")
    wait(1s)
    join("armor")
  })
}

test "of mods that ask for one name at once, one gets it" with scenarios {
  with_server(() => {
    replies = simulate(only: [], () => tasks.map_index(3, i => send("mod-{i}", hello("armor"))))
    expect replies.count(reply => reply == [ok]) == 1
  })
}

test "a bad line is explained, and closes the connection" with scenarios {
  with_server(() => {
    line = each("hello", "", "[]", `{"type":"dance"}`, hello("Armor"), observe_hits())
    expect_bad_request("armor", line)
  })
}

test "a line over 64 KiB closes the connection" with scenarios {
  with_server(() => {
    expect send("armor", hello("armor").pad_end(65_536)) == [ok]
    expect send("sword", hello("sword").pad_end(65_537)) == [goodbye("line_too_long")]
  })
}

test "a mod that's silent for 60 s before its hello, or partway through a line, has timed out"
    with scenarios {
  with_server(() => {
    (text, replies): (Text, List<Text>) =
      each(("", []), (`{"type":`, []), (hello("armor") + "\n" + `{"type":`, [ok]))

    expect exchange("armor", text) == replies
    wait(59s)
    expect receive("armor").is_empty()
    wait(2s)
    reply = write_bytes("armor", "", 1s)
    expect reply.bytes().utf8_lossy() == goodbye("timed_out") + "\n" and reply.is_closed()
    join("armor")
  })
}

test "a shutdown says goodbye, and doesn't wait for an idle mod" with scenarios {
  with_server(() => {
    join("armor")
    since = checkpoint()
    send_sigterm()
    expect since.exit_codes() == [0]
    expect checkpoint().at - since.at < 1000
    expect receive("armor") == [goodbye("shutting_down")]
  })
}

test "a circular declaration is refused, and the one before it still stands" with scenarios {
  with_server(() => {
    for mod in ["armor", "fire", "sword"] { join(mod) }
    expect send("armor", edit_hits(`,"after":["fire"]`)) == [subscribed(["armor"])]
    expect send("sword", edit_hits(`,"before":["fire"]`)) == [subscribed(["sword", "armor"])]
    expect send("sword", edit_hits(`,"before":["fire"],"after":["armor"]`))
      == [refused_as_circular(["sword", "armor"])]
    expect send("fire", edit_hits()) == [subscribed(["sword", "fire", "armor"])]
  })
}

test "of two mods that each ask at once to precede the other, one is refused" with scenarios {
  with_server(() => {
    for i in 0..2 { join("mod-{i}") }
    replies = simulate(only: [], () => {
      tasks.map_index(2, i => send("mod-{i}", edit_hits(",\"before\":[\"mod-{1 - i}\"]")).join(""))
    })

    expect replies.count(reply => reply.contains("subscribed")) == 1
    expect replies.count(reply => reply.contains("circular")) == 1
  })
}

test "a declaration ends when its mod unsubscribes or disconnects" with scenarios {
  with_server(() => {
    for mod in ["armor", "sword"] { join(mod) }
    _ = send("armor", edit_hits(`,"before":["sword"]`))
    if each(true, false) {
      close("armor")
      wait(1s)
    } else {
      for _ in 0..2 { expect send("armor", unsubscribe("hit", "editor")) == [ok] }
    }

    expect send("sword", edit_hits(`,"before":["armor"]`)) == [subscribed(["sword"])]
  })
}

test "a declaration that would have no effect is a bad request" with scenarios {
  with_server(() => {
    join("armor")
    line = each(
      edit_hits(`,"befor":["sword"]`),
      edit_hits(`,"before":["Sword"]`),
      subscribe("hit", "observer", `,"before":["sword"]`),
    )

    expect_bad_request("armor", line)
  })
}

test "a declaration can name 64 mods on each side, and no more" with scenarios {
  with_server(() => {
    join("armor")
    (before_count, after_count) = each((64, 64), (65, 0), (0, 65))
    before = json.encode(List.filled_by(before_count, i => "later-{i}"))
    after = json.encode(List.filled_by(after_count, i => "earlier-{i}"))
    line = edit_hits(",\"before\":{before},\"after\":{after}")
    if before_count == 64 {
      expect send("armor", line) == [subscribed(["armor"])]
    } else {
      expect_bad_request("armor", line, detail: "more than 64")
    }
  })
}

test "a hit goes through its editors in order, and every observer sees who changed it"
    with scenarios {
  with_server(() => {
    join_editor("armor", `,"after":["sword"]`)
    join_editor("sword")
    for mod in ["hud", "log"] { join_observer(mod) }
    start_hit()

    expect send("armor", set_damage(0)) == [refused("not_your_turn")]
    expect send("hud", set_damage(0)) == [refused("not_your_turn")]
    expect send("sword", set_damage(20)) == [turn(10), ok]
    expect send("armor", set_damage(15)) == [turn(20), ok]

    outcome = [
      `{"type":"outcome","event":1,"topic":"hit","publisher":"game",`,
      `"original":{"damage":10},"fields":{"damage":15},"trail":[`,
      `{"editor":"sword","field":"damage","from":10,"to":20},`,
      `{"editor":"armor","field":"damage","from":20,"to":15}],`,
      `"turns":[{"editor":"sword","verdict":"amended"},{"editor":"armor","verdict":"amended"}]}`,
    ].join("")
    for mod in ["hud", "log", "game"] { expect receive(mod) == [outcome] }
    expect send("sword", set_damage(99)) == [refused("too_late")]
  })
}

test "a trail tells a field that's null from one that was added or removed" with scenarios {
  with_server(() => {
    for mod in ["armor", "sword"] { join_editor(mod) }
    start_hit()
    _ = send("armor", amend(`"set":{"fire":null,"damage":null}`))
    _ = send("sword", amend(`"remove":["damage"]`))

    trail = [
      `"original":{"damage":10},"fields":{"fire":null},"trail":[`,
      `{"editor":"armor","field":"fire","to":null},`,
      `{"editor":"armor","field":"damage","from":10,"to":null},`,
      `{"editor":"sword","field":"damage","from":null}],`,
    ].join("")
    expect receive("game") is [outcome] and outcome.contains(trail)
  })
}

test "a canceled event skips later editors, and observers see who canceled it" with scenarios {
  with_server(() => {
    for mod in ["armor", "parry", "sword"] { join_editor(mod) }
    join_observer("hud")
    start_hit()
    _ = send("armor", set_damage(5))
    expect send("parry", cancel(reason: "blocked")) == [turn(5), ok]

    outcome = only_outcome(receive("hud"))
    expect outcome.canceled?.editor == "parry" and outcome.canceled?.reason == "blocked"
    expect outcome.trail.map(change => change.editor) == ["armor"]
    expect receive("sword").is_empty()
  })
}

test "an event with no editors settles at once, and reaches only its own topic" with scenarios {
  with_server(() => {
    join_observer("game")
    join("shop")
    _ = send("shop", subscribe("price", "observer"))
    lines = send("game", publish())
    expect lines[0] == published() and only_outcome(lines[1..]).trail.is_empty()
    expect receive("shop").is_empty()
  })
}

test "an event keeps the order that stood when it was published" with scenarios {
  with_server(() => {
    for mod in ["armor", "sword"] { join_editor(mod) }
    start_hit()
    join_editor("fire")
    expect send("sword", edit_hits(`,"before":["armor"]`))
      == [subscribed(["sword", "armor", "fire"])]
    for mod in ["armor", "sword"] { expect send(mod, pass()) == [turn(10), ok] }
    expect result_seen_by("game") == `{"damage":10} armor passed, sword passed`
  })
}

test "values keep their digits, and can't break a line" with scenarios {
  with_server(() => {
    join("game")
    lines = send("game", publish("\{\"damage\":[\r1.0,\r9007199254740993, null]}"))
    expect lines[1].contains(`"fields":{"damage":[1.0,9007199254740993,null]}`)
  })
}

test "a request that is ambiguous or out of range is a bad request" with scenarios {
  with_server(() => {
    join("game")
    line = each(
      publish(deadline_ms: 0),
      publish(deadline_ms: 60_001),
      publish(`{"":10}`),
      publish(`{"damage":10,"damage":11}`),
      publish(`{"damage":` + "[".repeat(31) + "]".repeat(31) + `}`),
      amend(`"set":{"damage":1},"remove":["damage"]`),
    )

    expect_bad_request("game", line)
  })
}

test "adjustments stack, and the trail says what each did" with scenarios {
  with_server(() => {
    for mod in ["barter", "tax"] { join_editor(mod) }
    join("game")
    _ = send("game", publish(`{"price":100}`))
    expect send("barter", amend(`"adjust":{"price":{"times":0.9}}`)).last() == ok
    expect send("tax", amend(`"adjust":{"price":{"plus":5}}`)) == [turn(90, "price"), ok]

    outcome = [
      `{"type":"outcome","event":1,"topic":"hit","publisher":"game",`,
      `"original":{"price":100},"fields":{"price":95},"trail":[`,
      `{"editor":"barter","field":"price","from":100,"to":90,"by":{"times":0.9}},`,
      `{"editor":"tax","field":"price","from":90,"to":95,"by":{"plus":5}}],`,
      `"turns":[{"editor":"barter","verdict":"amended"},{"editor":"tax","verdict":"amended"}]}`,
    ].join("")
    expect receive("game") == [outcome]
  })
}

test "an amendment that adjusts nothing, or to the same value, is a pass" with scenarios {
  with_server(() => {
    join_editor("armor")
    join("game")
    _ = send("game", publish(`{"hp":10.0}`))
    expect send("armor", amend(each(`"adjust":{}`, `"adjust":{"hp":{"times":1}}`))).last() == ok
    expect receive("game") is [outcome]
      and outcome.ends_with(
        `"fields":{"hp":10.0},"trail":[],"turns":[{"editor":"armor","verdict":"passed"}]}`
      )
  })
}

test "a refused amendment names its first bad field, changes nothing, and can be tried again"
    with scenarios {
  with_server(() => {
    join_editor("armor")
    join("game")
    _ = send("game", publish(`{"hp":10,"name":"7"}`))
    _ = receive("armor")
    for (members, reply) in [
      (
        `"set":{"crit":true},"adjust":{"hp":{"plus":1},"name":{"plus":1}}`,
        refused_for("not_a_number", "name"),
      ),
      (`"adjust":{"mana":{"plus":1e15}}`, refused_for("not_a_number", "mana")),
      (`"adjust":{"hp":{"times":1e14},"name":{"plus":1}}`, refused_for("out_of_range", "hp")),
      (`"adjust":{"hp":{"plus":1e-41}}`, refused_for("out_of_range", "hp")),
      (`"adjust":{"hp":{"times":1e999999999}}`, refused_for("out_of_range", "hp")),
      (`"adjust":{"hp":{"min":2,"max":1}}`, refused_for("out_of_range", "hp")),
      (`"remove":["name"],"adjust":{"hp":{"plus":-4}},"set":{"crit":false}`, ok),
    ] {
      expect send("armor", amend(members)) == [reply]
    }

    outcome = only_outcome(receive("game"))
    expect outcome.fields == json.decode<trail.Fields>(`{"hp":6,"crit":false}`)
    expect outcome.trail.map(change => json.encode(change)) == [
      `{"editor":"armor","field":"crit","to":false}`,
      `{"editor":"armor","field":"hp","from":10,"to":6,"by":{"plus":-4}}`,
      `{"editor":"armor","field":"name","from":"7"}`,
    ]
  })
}

test "a bad adjustment that's late or out of turn is refused for that" with scenarios {
  with_server(() => {
    join_editor("armor")
    join("game")
    answer = amend(`"adjust":{"mana":{"plus":1}}`)
    expect send("game", publish(`{"hp":10}`, 50) + "\n" + answer) is [_, reply, outcome]
      and reply == refused("not_your_turn")
      and outcome.ends_with(`"trail":[],"turns":[{"editor":"armor","verdict":"late"}]}`)
    wait(100ms)
    expect send("armor", answer).last() == refused("too_late")
  })
}

test "a malformed adjustment, or a field that's amended in two ways, is a bad request"
    with scenarios {
  with_server(() => {
    join("armor")
    members = each(
      `"adjust":{"hp":{}}`,
      `"adjust":{"hp":{"minus":1}}`,
      `"adjust":{"hp":{"plus":"1"}}`,
      `"adjust":{"hp":{"places":10}}`,
      `"adjust":{"hp":{"plus":1,"plus":2}}`,
      `"adjust":{"":{"plus":1}}`,
      `"set":{"hp":1},"adjust":{"hp":{"plus":1}}`,
      `"remove":["hp"],"adjust":{"hp":{"plus":1}}`,
    )

    expect_bad_request("armor", amend(members))
  })
}

test "a late editor is skipped at its deadline, and its changes are ignored" with scenarios {
  with_server(() => {
    for mod in ["armor", "sword"] { join_editor(mod) }
    start_hit()
    wait(4500ms)
    expect receive("sword").is_empty()
    wait(500ms)
    expect receive("sword") == [turn(10)]

    expect send("armor", set_damage(0)) == [turn(10), refused("too_late")]
    expect send("sword", set_damage(20)) == [ok]
    expect result_seen_by("game") == `{"damage":20} armor late, sword amended`
  })
}

test "a short deadline isn't held up by an earlier event's long one" with scenarios {
  with_server(() => {
    join_editor("armor")
    start_hit()
    _ = send("game", publish(deadline_ms: 500))
    wait(500ms)
    expect only_outcome(receive("game")).event == 2
    wait(5s)
    expect only_outcome(receive("game")).event == 1
  })
}

test "an answer that races its deadline counts just if the editor is told so" with scenarios {
  with_server(() => {
    join_editor("armor")
    start_hit()
    wait(4890ms + 1ms * each(0..=10))  // Publishing took a little over 100 ms.
    replies = simulate(only: [], () => send("armor", set_damage(5)))
    wait(1s)
    if replies == [turn(10), ok] {
      expect result_seen_by("game") == `{"damage":5} armor amended`
    } else {
      expect replies == [turn(10), refused("too_late")]
      expect result_seen_by("game") == `{"damage":10} armor late`
    }
  })
}

test "an editor that leaves loses its turn at once, even if it comes back" with scenarios {
  with_server(() => {
    for mod in ["armor", "fire", "sword"] { join_editor(mod) }
    start_hit()
    expect send("fire", unsubscribe("hit", "editor")) == [ok]
    _ = send("fire", edit_hits())

    // Neither of these is the subscription that gave sword its turn.
    _ = send("sword", unsubscribe("hit", "observer"))
    _ = send("sword", unsubscribe("price", "editor"))

    close("armor")
    wait(100ms)
    expect send("sword", pass()) == [turn(10), ok]
    expect result_seen_by("game") == `{"damage":10} armor left, fire left, sword passed`
  })
}

test "an editor that's dropped loses its turn at once, though it has messages unread"
    with scenarios {
  with_server(() => {
    for mod in ["armor", "sword"] { join_editor(mod) }
    start_hit()
    leave_unread("armor", 4)
    write_without_waiting("armor", "nonsense\n")
    expect receive("sword") == [turn(10)]
  })
}

test "however a connection ends, its mod is out of its topics at once" with scenarios {
  with_server(() => {
    ending = each(Ending.all)
    for mod in ["armor", "sword"] { join_editor(mod) }
    join("game")
    expect send("game", publish(deadline_ms: 60_000)) == [published()]

    leave_unread("armor", if ending == :falls_behind { 150 } else { each(0, 4) })
    match ending {
      :closes => close("armor")
      :bad_line => write_without_waiting("armor", "nonsense\n")
      :long_line => write_without_waiting("armor", "x".repeat(65_540))
      :falls_behind => {}
    }

    wait(1s)
    expect send("sword", pass()).last() == ok
    expect result_seen_by("game") == `{"damage":10} armor left, sword passed`
    expect send("sword", edit_hits()) == [subscribed(["sword"])]
  })
}

test "an event outlives its publisher" with scenarios {
  with_server(() => {
    join_editor("armor")
    join_observer("hud")
    start_hit()
    close("game")
    wait(5s)
    expect result_seen_by("hud") == `{"damage":10} armor late`
  })
}

test "mods that keep overwriting are reported to each other, to observers and on request"
    with scenarios {
  with_server(() => {
    for mod in ["armor", "sword", "ward"] { join_editor(mod) }
    join_observer("hud")
    join("game")

    // The second event is canceled, so it's the fourth that makes three.
    for id in 1..=4 {
      expect send("hud", report).last() == `{"type":"report","conflicts":[]}`
      _ = send("game", publish())
      expect send("armor", set_damage(5, id)).has(ok)
      expect send("sword", set_damage(20, id)).has(ok)
      expect send("ward", if id == 2 { cancel(id) } else { pass(id) }).has(ok)
    }

    members =
      `"topic":"hit","overwriter":"sword","overwritten":"armor","events":3,"fields":["damage"]`
    for mod in ["armor", "sword", "hud"] {
      expect receive(mod).last() == `{"type":"conflict",` + members + `}`
    }

    expect send("ward", report) == [`{"type":"report","conflicts":[{` + members + `}]}`]
  })
}

test "mods that build on a price don't fight, and one that fixes it overwrites them all"
    with scenarios {
  with_server(() => {
    for mod in ["barter", "tax"] { join_editor(mod) }
    join_observer("hud")
    join("game")
    barter = ("barter", `"adjust":{"price":{"times":0.9}}`)
    tax = ("tax", `"adjust":{"price":{"plus":5}}`)
    for _ in 0..3 {
      expect json.encode(play(`{"price":100}`, [barter, tax]).fields) == `{"price":95}`
    }

    for mod in ["barter", "tax", "hud"] { expect conflicts_sent_to(mod).is_empty() }
    expect conflicts_in_report().is_empty()

    join_editor("zfixed")
    fix = `"set":{"price":50}`
    for _ in 0..2 {
      outcome = play(`{"price":100}`, [barter, tax, ("zfixed", fix)])
      expect json.encode(outcome.trail[2])
        == `{"editor":"zfixed","field":"price","from":95,"to":50}`
    }

    told = ["barter", "tax"].map(
      mod => `{"type":"conflict","topic":"hit","overwriter":"zfixed","overwritten":"`
        + mod
        + `","events":3,"fields":["price"]}`
    )
    start_event(`{"price":100}`, [barter, tax])
    expect send("zfixed", amend(fix, 6))[1..] == [ok] + told
    expect only_outcome(receive("game")).event == 6 and conflicts_sent_to("hud") == told
    expect conflicts_sent_to("barter") == [told[0]] and conflicts_sent_to("tax") == [told[1]]
    expect conflicts_in_report() == ["zfixed over barter in 3", "zfixed over tax in 3"]
  })
}

test "a change that discards overwrites back to the last one that did" with scenarios {
  with_server(() => {
    for mod in ["a", "b", "c", "d", "e"] { join_editor(mod) }
    join("game")
    for _ in 0..3 {
      outcome = play(`{"damage":10}`, [
        ("a", `"set":{"damage":20}`),
        ("b", `"adjust":{"damage":{"times":2}}`),
        ("c", `"adjust":{"damage":{"times":0,"plus":7}}`),
        ("d", `"adjust":{"damage":{"plus":1}}`),
        ("e", `"remove":["damage"]`),
      ])

      expect steps_of(outcome) == "20 40 7 8 absent"
    }

    expect conflicts_in_report()
      == ["c over a in 3", "c over b in 3", "e over c in 3", "e over d in 3"]
  })
}

test "a cap overwrites only when it replaces the result" with scenarios {
  with_server(() => {
    for mod in ["rage", "ward"] { join_editor(mod) }
    join("game")
    rage = ("rage", `"adjust":{"damage":{"times":3}}`)
    ward = ("ward", `"adjust":{"damage":{"max":30,"times":0.5}}`)
    for (start, end) in [(10, "15"), (20, "30"), (40, "30")] {
      expect conflicts_in_report().is_empty()
      for _ in 0..3 {
        expect play("\{\"damage\":{start}}", [rage, ward]).fields["damage"].text() == end
      }
    }

    expect conflicts_in_report() == ["ward over rage in 3"]
  })
}

test "a cap with a low priority goes last, and a new priority only affects later events"
    with scenarios {
  with_server(() => {
    join_editor("ward", priority(-100))
    for mod in ["zeal", "game"] { join(mod) }
    expect send("zeal", edit_hits()) == [subscribed(["zeal", "ward"])]
    zeal = ("zeal", `"adjust":{"damage":{"times":3}}`)
    ward = ("ward", `"adjust":{"damage":{"max":30}}`)
    expect steps_of(play(`{"damage":40}`, [zeal, ward])) == "120 30"

    start_event(`{"damage":40}`, [])
    expect send("ward", edit_hits()) == [subscribed(["ward", "zeal"])]
    for (mod, members) in [zeal, ward] { expect send(mod, amend(members, 2)).has(ok) }
    expect steps_of(only_outcome(receive("game"))) == "120 30"
    expect steps_of(play(`{"damage":40}`, [ward, zeal])) == "30 90"
  })
}

test "a base value with a high priority goes first, and overwrites nobody" with scenarios {
  with_server(() => {
    join_editor("axe")
    join_editor("bow", priority(0))
    for mod in ["rebalance", "game"] { join(mod) }
    expect send("rebalance", edit_hits(priority(100))) == [subscribed(["rebalance", "axe", "bow"])]
    for _ in 0..3 {
      outcome = play(`{"damage":10}`, [
        ("rebalance", `"set":{"damage":12}`),
        ("axe", `"adjust":{"damage":{"plus":5}}`),
        ("bow", `"adjust":{"damage":{"times":2}}`),
      ])

      expect json.encode(outcome.fields) == `{"damage":34}`
    }

    expect conflicts_in_report().is_empty()
  })
}

test "ties go by declaration and name, when mods subscribe at once in any order" with scenarios {
  with_server(() => {
    editors: List<(Text, Text)> = [
      ("a", priority(5) + `,"after":["c"]`),
      ("b", priority(5)),
      ("c", priority(5)),
      ("d", priority(1000)),
      ("e", priority(-1000)),
      ("f", ""),
    ]
    for (mod, _) in editors { join(mod) }
    replies = simulate(
      only: [],
      () => tasks.map(editors, ((mod, members)) => send(mod, edit_hits(members))),
    )
    expect replies.count(reply => reply == [subscribed(["d", "c", "a", "b", "f", "e"])]) == 1
  })
}

test "a priority belongs to one topic, and goes when its editor leaves" with scenarios {
  with_server(() => {
    edit_prices = subscribe("price", "editor")
    join_editor("b")
    _ = send("b", edit_prices)
    join("a")
    expect send("a", edit_hits(priority(-1))) == [subscribed(["b", "a"])]
    expect send("a", edit_prices) == [subscribed(["a", "b"], "price")]

    // Observing the topic as well doesn't put it back to 0.
    expect send("a", observe_hits()) == [subscribed(["b", "a"])]
    if each(true, false) {
      expect send("a", unsubscribe("hit", "editor")) == [ok]
    } else {
      close("a")
      wait(1s)
      join("a")
    }

    expect send("a", edit_hits()) == [subscribed(["a", "b"])]
  })
}

test "a declaration outranks a priority, for just as long as its editor stays" with scenarios {
  with_server(() => {
    join_editor("m", priority(5))
    join_editor("z")
    join("a")
    expect send("a", edit_hits(priority(10) + `,"after":["z"]`)) == [subscribed(["z", "a", "m"])]

    close("a")
    wait(1s)
    if each(false, true) { expect send("m", observe_hits()) == [subscribed(["m", "z"])] }
    start_hit()
    for mod in ["m", "z"] { expect send(mod, pass()) == [turn(10), ok] }
    expect result_seen_by("game") == `{"damage":10} m passed, z passed`
  })
}

test "a mod that follows a cap moves down with it, for just as long as the cap stays"
    with scenarios {
  with_server(() => {
    join_editor("ward", priority(-100))
    join_editor("zeal")
    for mod in ["hud", "game"] { join(mod) }
    expect send("hud", edit_hits(`,"after":["ward"]`)) == [subscribed(["zeal", "ward", "hud"])]
    start_event(`{"damage":40}`, [
      ("zeal", `"adjust":{"damage":{"times":3}}`),
      ("ward", `"adjust":{"damage":{"max":30}}`),
    ])
    expect send("hud", pass()).last() == ok
    expect result_seen_by("game") == `{"damage":30} zeal amended, ward amended, hud passed`

    close("ward")
    wait(1s)
    start_event(`{"damage":40}`, [("hud", `"set":{}`), ("zeal", `"set":{}`)])
    expect result_seen_by("game") == `{"damage":40} hud passed, zeal passed`
  })
}

test "a refused subscription leaves the mod's priority as it was" with scenarios {
  with_server(() => {
    (first_priority, order): (Text, List<Text>) =
      each(("", ["a", "b", "c"]), (priority(-1), ["a", "c", "b"]))
    join_editor("a")
    join_editor("b", first_priority)
    expect send("b", edit_hits(`,"priority":9,"before":["x"],"after":["x"]`))
      == [refused_as_circular(["b"])]
    join("c")
    expect send("c", edit_hits()) == [subscribed(order)]
  })
}

test "a priority is a whole number from -1000 to 1000, and an observer's is 0" with scenarios {
  with_server(() => {
    join("a")
    expect send("a", subscribe("hit", "observer", priority(0))) == [subscribed([])]

    (role, value) = each(
      ("editor", "1001"),
      ("editor", "-1001"),
      ("editor", "1.5"),
      ("editor", "1.0"),
      ("editor", "1e2"),
      ("editor", `"1"`),
      ("editor", "null"),
      ("observer", "1"),
      ("observer", "-1"),
    )

    expect_bad_request("a", subscribe("hit", role, `,"priority":` + value))
  })
}

test "when editors answer and leave at once, all observers get one outcome, the same"
    with scenarios {
  with_server(() => {
    editors = ["armor", "fire", "sword"]
    for mod in editors { join_editor(mod) }
    join_observer("hud")
    start_hit()
    was_accepted = simulate(only: [], () => tasks.map_index(3, i => {
      if i == 1 { close(editors[i]) }
      i != 1 and send(editors[i], set_damage(i)).has(ok)
    }))

    wait(6s)
    lines = receive("hud")
    expect receive("game") == lines
    wanted = if was_accepted[2] { "armor sword" } else { "armor" }
    expect only_outcome(lines).trail.map(change => change.editor).join(" ") == wanted
  })
}

test "the requests before a bad line get their replies, in order" with scenarios {
  with_server(() => {
    lines = send("hud", [hello("hud"), observe_hits(), pass(), "nonsense", pass()].join("\n"))
    expect lines.size == 4 and lines[..3] == [ok, subscribed([]), refused("not_your_turn")]
    expect lines[3].contains("bad_request")
  })
}

test "an observer that stops reading delays no other mod, and can't prevent a shutdown"
    with scenarios {
  with_server(() => {
    join_observer("stuck")
    join("game")
    for id in 1..=4 {
      expect only_outcome(send("game", publish(large_hit(20_000)))[1..]).event == id
    }

    since = checkpoint()
    send_sigterm()
    expect since.exit_codes() == [0]
    expect checkpoint().at - since.at <= 6000
  })
}

test "an editor that stops reading holds each event up for just its deadline" with scenarios {
  with_server(() => {
    join_editor("stuck")
    join("game")
    for id in 1..=4 {
      _ = send("game", publish(large_hit(30_000)))
      wait(4700ms)
      expect receive("game").is_empty()
      wait(100ms)
      outcome = only_outcome(receive("game"))
      expect outcome.event == id and outcome.turns.map(past => past.verdict) == [:late]
    }
  })
}

test "a mod is dropped once a write to it has been blocked for 30 s" with scenarios {
  with_server(() => {
    join_observer("stuck")
    join("game")
    for _ in 0..4 { _ = send("game", publish(large_hit(20_000))) }

    wait(25s)
    expect send("early", hello("stuck")) == [goodbye("name_taken")]
    wait(10s)
    expect send("later", hello("stuck")) == [ok]
  })
}

test "a mod that falls too far behind is told so, after whole lines with none missing"
    with scenarios {
  with_server(() => {
    join_observer("slow")
    join("game")

    // Each outcome has the value twice, so 150 of them are over 16 MiB.
    for _ in 0..150 { _ = send("game", publish(large_hit(60_000))) }

    lines = receive("slow")
    expect lines.last() == goodbye("too_slow")
    for i in 0..lines.size - 1 { expect only_outcome(lines[i..=i]).event == i + 1 }
    expect lines.size > 1
    join("slow")
  })
}

test "a mod that's cut off and stays stuck gets no goodbye in the middle of a line" with scenarios {
  with_server(() => {
    join_observer("slow")
    publish_burst(150)
    wait(15s)
    reply = write_bytes("slow", "", 1s)
    expect reply.is_closed() and not reply.bytes().contains("goodbye")
  })
}

test "a mod that a burst leaves too far behind is cut off, though nothing follows the burst"
    with scenarios {
  with_server(() => {
    join_observer("slow")
    publish_burst(150)
    wait(7s)
    expect receive("slow").last()?.first_bytes(100) == goodbye("too_slow")
  })
}

test "a mod is cut off just if it's past both limits, whatever it's sent and whatever follows"
    with scenarios {
  set_time_limit(120s)
  with_server(() => {
    is_editor = each(false, true)
    (megabytes, lag) = each((15, 7s), (18, 4s), (18, 7s))
    if is_editor { join_editor("slow") } else { join_observer("slow") }

    // A turn has the value once, and an outcome has it twice.
    publish_burst(megabytes * 1000 / if is_editor { 60 } else { 120 })
    wait(lag)
    if each(false, true) { _ = send("game", publish()) }

    is_cut_off = receive("slow").last() == goodbye("too_slow")
    expect is_cut_off == (megabytes > 16 and lag > 5s)
  })
}
