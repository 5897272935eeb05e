// Mods that unsubscribe or disconnect while events are open.
import tasks
import server/scenarios { close, wait }
import ../main { with_server }
import ./mods {
  join, join_editor, join_observer, only_outcome, receive, result_seen_by, send, send_all,
  start_hit, write_without_waiting,
}
import ./wire {
  edit_hits, large_hit, ok, pass, publish, published, refused, set_damage, subscribe, subscribed,
  turn, unsubscribe,
}

type Ending = closes | bad_line | long_line | falls_behind

// Sends a mod outcomes of 120 KB each, which it leaves unread.
fn leave_unread(mod: Str, outcome_count: Int) {
  expect send(mod, subscribe("noise", "observer")).last()?.contains("subscribed") == true
  join("noisy")
  for _ in 0..outcome_count {
    _ = send("noisy", publish(large_hit(60_000), topic: "noise"))
  }
}

test "an editor that leaves loses its turn at once, even if it comes back" with scenarios {
  with_server(() => {
    for mod in ["armor", "fire", "sword"] { join_editor(mod) }
    start_hit()
    expect send("fire", unsubscribe("hit", "editor")) == [ok]
    _ = send("fire", edit_hits())

    // Neither of these is the subscription that gave sword its turn.
    _ = send("sword", unsubscribe("hit", "observer"))
    _ = send("sword", unsubscribe("price", "editor"))

    close("armor")
    wait(100ms)
    expect send("sword", pass()) == [turn(10), ok]
    expect result_seen_by("game") == `{"damage":10} armor left, fire left, sword passed`
  })
}

test "an editor that's dropped loses its turn at once, though it has messages unread"
    with scenarios {
  with_server(() => {
    for mod in ["armor", "sword"] { join_editor(mod) }
    start_hit()
    leave_unread("armor", 4)
    write_without_waiting("armor", "nonsense\n")
    expect receive("sword") == [turn(10)]
  })
}

test "however a connection ends, its mod is out of its topics at once" with scenarios {
  with_server(() => {
    ending = each(Ending.all)
    for mod in ["armor", "sword"] { join_editor(mod) }
    join("game")
    expect send("game", publish(deadline_ms: 60_000)) == [published()]

    leave_unread("armor", if ending == :falls_behind { 150 } else { each(0, 4) })
    match ending {
      :closes => close("armor")
      :bad_line => write_without_waiting("armor", "nonsense\n")
      :long_line => write_without_waiting("armor", "x".repeat(65_540))
      :falls_behind => {}
    }

    wait(1s)
    expect send("sword", pass()).last() == ok
    expect result_seen_by("game") == `{"damage":10} armor left, sword passed`
    expect send("sword", edit_hits()) == [subscribed(["sword"])]
  })
}

test "when editors answer and leave at once, all observers get one outcome, the same"
    with scenarios {
  with_server(() => {
    editors = ["armor", "fire", "sword"]
    for mod in editors { join_editor(mod) }
    join_observer("hud")
    start_hit()
    was_accepted = simulate(only: [], () => tasks.map_index(3, i => {
      if i == 1 { close(editors[i]) }
      i != 1 and send(editors[i], set_damage(i)).has(ok)
    }))

    wait(6s)
    lines = receive("hud")
    expect receive("game") == lines
    wanted = if was_accepted[2] { "armor sword" } else { "armor" }
    expect only_outcome(lines).trail.map(change => change.editor).join(" ") == wanted
  })
}

test "an event outlives its publisher" with scenarios {
  with_server(() => {
    join_editor("armor")
    join_observer("hud")
    start_hit()
    close("game")
    wait(5s)
    expect result_seen_by("hud") == `{"damage":10} armor late`
  })
}

// A mod is taken out of its topics 64 at a time, so this takes three changes.
test "an editor of 130 topics that closes is out of them all at once" with scenarios {
  with_server(() => {
    for mod in ["ward", "game", "hud"] { join(mod) }
    topics = List.filled_by(130, i => "t{i}")
    _ = send_all("ward", topics.map(topic => subscribe(topic, "editor")))
    _ = send_all("game", topics.map(topic => publish(deadline_ms: 60_000, topic: topic)))
    expect receive("ward").size == 130

    close("ward")
    outcomes = receive("game").map(line => only_outcome([line]))
    expect outcomes.map(outcome => outcome.event) == List.filled_by(130, i => i + 1)
    expect outcomes.all(outcome => outcome.turns.map(past => past.verdict) == [:left])
    expect send_all("hud", topics.map(topic => subscribe(topic, "observer")))
      == topics.map(topic => subscribed([], topic))
  })
}

test "a mod that takes a departed publisher's name inherits its open events" with scenarios {
  with_server(() => {
    join_editor("ward")
    join("game")
    hit = publish(deadline_ms: 60_000)
    expect send_all("game", List.filled(1024, hit)).last() == published(1024)
    close("game")
    wait(1s)

    join("game")
    expect send("game", hit) == [refused("too_many_events")]
    expect send("ward", pass(1)).last() == ok
    expect only_outcome(receive("game")).event == 1
    expect send("game", hit) == [published(1025)]
  })
}
