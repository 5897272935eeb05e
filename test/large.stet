// Runs the built broker with messages so large that a copy for each mod wouldn't fit in memory.
import json
import net
import tasks
import ./harness { Mod, join_hits, message, run_broker, while_playing }

// Eight editors each rewrite the text, so the outcome is about 1 MB.
fn run_large_outcome(port: net.Port) {
  var observers = join_hits(port, "hud-", 200, "observer"), game = Mod(port, "game")
  while_playing(join_hits(port, "e", 8, "editor"), :rewrites, () => {
    game.publish("hit", "x".repeat(60_000), deadline_ms: 5000)
    _ = game.next("published")
    outcome = game.connection.read_line(8 << 20)
    if outcome.size < 1_000_000 { panic("the outcome is too small") }
    tasks.each(edit observers, (_, observer) => {
      if observer.connection.read_line(8 << 20) != outcome { panic("an outcome is wrong") }
      observer.subscribe("hit", "observer")
    })
  })
}

fn longest_name(name: Str) -> Text { name.pad_end(64, '-') }

// Two mods fight over 16 fields on each of 4096 topics, with the longest names.
fn make_largest_report(port: net.Port) {
  var game = Mod(port, "game")
  var rivals: List<Mod> = [Mod(port, longest_name("a")), Mod(port, longest_name("b"))]
  for number in 0..4096 {
    topic = longest_name("topic-{number}")
    for edit rival in rivals { rival.subscribe(topic, "editor") }
    for _ in 0..3 { game.publish(topic, "") }
    for value, edit rival in rivals {
      var fields = json.object()
      for i in 0..16 { fields = fields.put(longest_name("field-{i}"), value) }
      set = fields.finish()
      for _ in 0..3 {
        rival.send(
          message("amend").put("event", rival.next("turn").at("event").int()).raw("set", set)
        )
      }
    }

    for edit rival in rivals {
      _ = rival.next("conflict")
      rival.send(message("unsubscribe").put("topic", topic).put("role", "editor"))
    }

    for _ in 0..3 { _ = game.next("outcome") }
  }
}

type Asker { mod: Mod, reply: Text = "" }

fn run_largest_reports(port: net.Port) {
  make_largest_report(port)
  var askers = List.filled_by(20, i => Asker { mod: Mod(port, "asker-{i}") })
  for edit asker in askers { asker.mod.send(message("report")) }
  tasks.each(edit askers, (_, asker) => {
    asker.reply = asker.mod.connection.read_line(8 << 20).utf8_lossy()
  })

  var report_count = 0
  for edit asker in askers {
    asker.mod.subscribe("hit", "observer")
    if asker.reply == `{"type":"refused","reason":"out_of_memory"}` { continue }
    conflicts = json.parse(asker.reply).at("conflicts").items().count()
    if conflicts != 4096 { panic("a report is wrong") }
    report_count += 1
  }

  if report_count == 0 { panic("no mod got the report") }
}

fn main() {
  run_broker("128M", run_large_outcome)
  run_broker("128M", run_largest_reports)
  run_broker("64M", run_largest_reports)
}
