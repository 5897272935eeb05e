// Editors that answer late, or not at all.
import server/scenarios { wait }
import ../main { with_server }
import ./mods { join_editor, only_outcome, receive, result_seen_by, send, start_hit }
import ./wire { ok, publish, refused, set_damage, turn }

test "a late editor is skipped at its deadline, and its changes are ignored" with scenarios {
  with_server(() => {
    for mod in ["armor", "sword"] { join_editor(mod) }
    start_hit()
    wait(4500ms)
    expect receive("sword").is_empty()
    wait(500ms)
    expect receive("sword") == [turn(10)]

    expect send("armor", set_damage(0)) == [turn(10), refused("too_late")]
    expect send("sword", set_damage(20)) == [ok]
    expect result_seen_by("game") == `{"damage":20} armor late, sword amended`
  })
}

test "a short deadline isn't held up by an earlier event's long one" with scenarios {
  with_server(() => {
    join_editor("armor")
    start_hit()
    _ = send("game", publish(deadline_ms: 500))
    wait(500ms)
    expect only_outcome(receive("game")).event == 2
    wait(5s)
    expect only_outcome(receive("game")).event == 1
  })
}

test "an answer that races its deadline counts just if the editor is told so" with scenarios {
  with_server(() => {
    join_editor("armor")
    start_hit()
    wait(4890ms + 1ms * each(0..=10))  // Publishing took a little over 100 ms.
    replies = simulate(only: [], () => send("armor", set_damage(5)))
    wait(1s)
    if replies == [turn(10), ok] {
      expect result_seen_by("game") == `{"damage":5} armor amended`
    } else {
      expect replies == [turn(10), refused("too_late")]
      expect result_seen_by("game") == `{"damage":10} armor late`
    }
  })
}
