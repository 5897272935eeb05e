// Runs the built broker with many mods that have stopped reading, and too little memory for them.
import net
import tasks
import ./harness { Mod, check_in_time, join_hits, message, run_broker, while_playing }

const large_text_size = 60_000

// Eight editors each rewrite the text, so each outcome is about 1 MB.
fn run_large_outcomes(port: net.Port) {
  _stuck = join_hits(port, "stuck-", 100, "observer")
  var game = Mod(port, "game")
  while_playing(join_hits(port, "e", 8, "editor"), :rewrites, () => {
    for _ in 0..2 {
      game.publish("hit", "x".repeat(large_text_size), deadline_ms: 1000)
      check_in_time(2s, () => {
        verdicts = game.next("outcome").at("turns").list(f: turn => turn.at("verdict").text())
        if verdicts != List.filled(8, "amended") { panic("the verdicts were {verdicts.join(" ")}") }
      })
    }
  })
}

// Each event is refused, or has its outcome in time.
fn run_stuck_mods(port: net.Port, role: Str, event_count: Int) {
  _stuck = join_hits(port, "stuck-", 120, role)
  var game = Mod(port, "game")
  text = "x".repeat(large_text_size)
  for _ in 0..event_count {
    game.publish("hit", text, deadline_ms: 1)
    check_in_time(2s, () => {
      if not game.connection.read_line(256).contains("out_of_memory") {
        game.check_next_outcome(text)
      }
    })
  }
}

// Sends a mod the outcomes of its own events, until it has about 6 MB unread or is refused.
fn leave_unread(port: net.Port, name: Str, text: Str) -> Mod {
  var mod = Mod(port, name)
  for _ in 0..50 { mod.publish("noise", text) }
  mod
}

// Stuck mods fill memory, though none has the 16 MiB that would get it cut off otherwise.
fn run_small_backlogs(port: net.Port) {
  var game = Mod(port, "game")
  text = "x".repeat(large_text_size)
  _stuck = List.filled_by(12, i => leave_unread(port, "stuck-{i}", text))

  // They're dropped to make room for the game, long before their writes time out.
  _ = tasks.sleep(3s)
  for _ in 0..100 {
    game.publish("hit", text)
    game.check_next_outcome(text)
  }
}

// Long reasons pile up for a stuck observer. A cancel that has one may then be refused, but its
// editor can always cancel again without it.
fn run_long_reasons(port: net.Port) {
  _stuck = join_hits(port, "stuck-", 1, "observer")
  var ward = Mod(port, "ward")
  ward.subscribe("hit", "editor")
  for _ in 0..1024 { ward.publish("hit", "") }
  for _ in 0..1024 { _ = ward.next("turn") }

  reason = "x".repeat(65_000)
  for event in 1..=1024 {
    ward.send(message("cancel").put("event", event).put("reason", reason))
    if ward.connection.read_line(256).contains("out_of_memory") {
      ward.send(message("cancel").put("event", event))
    }

    if ward.next("outcome").at("event").int() != event { panic("an outcome is wrong") }
  }
}

fn main() {
  run_broker("128M", run_large_outcomes)
  run_broker("64M", port => run_stuck_mods(port, "editor", 20))
  run_broker("64M", port => run_stuck_mods(port, "observer", 400))
  run_broker("64M", run_small_backlogs)
  run_broker("64M", run_long_reasons)
}
