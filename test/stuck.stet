// Runs the built broker with many mods that have stopped reading, and too little memory for them.
import net
import ./harness { Mod, check_in_time, join_hits, run_broker, while_playing }

const large_text_size = 60_000

// Eight editors each rewrite the text, so each outcome is about 1 MB.
fn run_large_outcomes(port: net.Port) {
  _stuck = join_hits(port, "stuck-", 100, "observer")
  var game = Mod(port, "game")
  while_playing(join_hits(port, "e", 8, "editor"), :rewrites, () => {
    for _ in 0..2 {
      game.publish("hit", "x".repeat(large_text_size), deadline_ms: 1000)
      check_in_time(2s, () => {
        verdicts = game.next("outcome").at("turns").list(f: turn => turn.at("verdict").text())
        if verdicts != List.filled(8, "amended") { panic("the verdicts were {verdicts.join(" ")}") }
      })
    }
  })
}

// Each event is refused, or has its outcome in time.
fn run_stuck_mods(port: net.Port, role: Str, event_count: Int) {
  _stuck = join_hits(port, "stuck-", 120, role)
  var game = Mod(port, "game")
  text = "x".repeat(large_text_size)
  for _ in 0..event_count {
    game.publish("hit", text, deadline_ms: 1)
    check_in_time(2s, () => {
      if not game.connection.read_line(256).contains("out_of_memory") {
        game.check_next_outcome(text)
      }
    })
  }
}

fn main() {
  run_broker("128M", run_large_outcomes)
  run_broker("64M", port => run_stuck_mods(port, "editor", 20))
  run_broker("64M", port => run_stuck_mods(port, "observer", 400))
}
