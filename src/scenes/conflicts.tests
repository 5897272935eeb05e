// Mods that keep overwriting each other.
import json
import server/scenarios
import ../main { with_server }
import ./mods {
  conflicts_in_report, conflicts_sent_to, join, join_editor, join_observer, only_outcome, play,
  receive, send, start_event, steps_of,
}
import ./wire { amend, cancel, ok, pass, publish, report, set_damage }

test "mods that keep overwriting are reported to each other, to observers and on request"
    with scenarios {
  with_server(() => {
    for mod in ["armor", "sword", "ward"] { join_editor(mod) }
    join_observer("hud")
    join("game")

    // The second event is canceled, so it's the fourth that makes three.
    for id in 1..=4 {
      expect send("hud", report).last() == `{"type":"report","conflicts":[]}`
      _ = send("game", publish())
      expect send("armor", set_damage(5, id)).has(ok)
      expect send("sword", set_damage(20, id)).has(ok)
      expect send("ward", if id == 2 { cancel(id) } else { pass(id) }).has(ok)
    }

    members =
      `"topic":"hit","overwriter":"sword","overwritten":"armor","events":3,"fields":["damage"]`
    for mod in ["armor", "sword", "hud"] {
      expect receive(mod).last() == `{"type":"conflict",` + members + `}`
    }

    expect send("ward", report) == [`{"type":"report","conflicts":[{` + members + `}]}`]
  })
}

test "mods that build on a price don't fight, and one that fixes it overwrites them all"
    with scenarios {
  with_server(() => {
    for mod in ["barter", "tax"] { join_editor(mod) }
    join_observer("hud")
    join("game")
    barter = ("barter", `"adjust":{"price":{"times":0.9}}`)
    tax = ("tax", `"adjust":{"price":{"plus":5}}`)
    for _ in 0..3 {
      expect json.encode(play(`{"price":100}`, [barter, tax]).fields) == `{"price":95}`
    }

    for mod in ["barter", "tax", "hud"] { expect conflicts_sent_to(mod).is_empty() }
    expect conflicts_in_report().is_empty()

    join_editor("zfixed")
    fix = `"set":{"price":50}`
    for _ in 0..2 {
      outcome = play(`{"price":100}`, [barter, tax, ("zfixed", fix)])
      expect json.encode(outcome.trail[2])
        == `{"editor":"zfixed","field":"price","from":95,"to":50}`
    }

    told = ["barter", "tax"].map(
      mod => `{"type":"conflict","topic":"hit","overwriter":"zfixed","overwritten":"`
        + mod
        + `","events":3,"fields":["price"]}`
    )
    start_event(`{"price":100}`, [barter, tax])
    expect send("zfixed", amend(fix, 6))[1..] == [ok] + told
    expect only_outcome(receive("game")).event == 6 and conflicts_sent_to("hud") == told
    expect conflicts_sent_to("barter") == [told[0]] and conflicts_sent_to("tax") == [told[1]]
    expect conflicts_in_report() == ["zfixed over barter in 3", "zfixed over tax in 3"]
  })
}

test "a change that discards overwrites back to the last one that did" with scenarios {
  with_server(() => {
    for mod in ["a", "b", "c", "d", "e"] { join_editor(mod) }
    join("game")
    for _ in 0..3 {
      outcome = play(`{"damage":10}`, [
        ("a", `"set":{"damage":20}`),
        ("b", `"adjust":{"damage":{"times":2}}`),
        ("c", `"adjust":{"damage":{"times":0,"plus":7}}`),
        ("d", `"adjust":{"damage":{"plus":1}}`),
        ("e", `"remove":["damage"]`),
      ])

      expect steps_of(outcome) == "20 40 7 8 absent"
    }

    expect conflicts_in_report()
      == ["c over a in 3", "c over b in 3", "e over c in 3", "e over d in 3"]
  })
}

test "a cap overwrites only when it replaces the result" with scenarios {
  with_server(() => {
    for mod in ["rage", "ward"] { join_editor(mod) }
    join("game")
    rage = ("rage", `"adjust":{"damage":{"times":3}}`)
    ward = ("ward", `"adjust":{"damage":{"max":30,"times":0.5}}`)
    for (start, end) in [(10, "15"), (20, "30"), (40, "30")] {
      expect conflicts_in_report().is_empty()
      for _ in 0..3 {
        expect play("\{\"damage\":{start}}", [rage, ward]).fields["damage"].text() == end
      }
    }

    expect conflicts_in_report() == ["ward over rage in 3"]
  })
}

test "rounding overwrites nothing, even where it undoes another mod's work" with scenarios {
  with_server(() => {
    for mod in ["a", "b"] { join_editor(mod) }
    join_observer("hud")
    join("game")
    for _ in 0..3 {
      outcome = play(`{"damage":10}`, [
        ("a", `"adjust":{"damage":{"plus":0.4}}`),
        ("b", `"adjust":{"damage":{"places":0}}`),
      ])

      expect steps_of(outcome) == "10.4 10"
      expect outcome.turns.map(past => past.verdict) == [:amended, :amended]
    }

    for mod in ["a", "hud"] { expect conflicts_sent_to(mod).is_empty() }
    expect conflicts_in_report().is_empty()
  })
}
