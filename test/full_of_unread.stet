// Fills the built broker's memory with messages for mods that have stopped reading.
import json
import net
import tasks
import ./harness {
  Mod, check_in_time, check_outcome, join_hits, largest_text, line_of, max_open_events, message,
  publish_request, run_broker, text_field, wait_until_dropped, while_playing,
}
import ./pressure { Bystanders, flood, publish_until_refused }

const large_text_size = 60_000

// Eight editors each rewrite the text, so each outcome is about 1 MB.
fn run_large_outcomes(port: net.Port) {
  _stuck = join_hits(port, "stuck-", 100, "observer")
  var game = Mod(port, "game")
  while_playing(join_hits(port, "e", 8, "editor"), :rewrites, () => {
    for _ in 0..2 {
      game.publish("hit", "x".repeat(large_text_size), deadline_ms: 1000)
      check_in_time(2s, () => {
        verdicts = game.next("outcome").at("turns").list(f: turn => turn.at("verdict").text())
        if verdicts != List.filled(8, "amended") { panic("the verdicts were {verdicts.join(" ")}") }
      })
    }
  })
}

// Each event is refused, or has its outcome in time.
fn run_stuck_mods(port: net.Port, role: Str, event_count: Int) {
  _stuck = join_hits(port, "stuck-", 120, role)
  var game = Mod(port, "game")
  text = "x".repeat(large_text_size)
  for _ in 0..event_count {
    game.publish("hit", text, deadline_ms: 1)
    check_in_time(2s, () => {
      if not game.connection.read_line(256).contains("out_of_memory") {
        game.check_next_outcome(text)
      }
    })
  }
}

// Sends a mod the outcomes of its own events, until it has about 6 MB unread or is refused.
fn leave_unread(port: net.Port, name: Str, text: Str) -> Mod {
  var mod = Mod(port, name)
  for _ in 0..50 { mod.publish("noise", text) }
  mod
}

// Stuck mods fill memory, though none has the 16 MiB that would get it cut off otherwise.
fn run_small_backlogs(port: net.Port) {
  var game = Mod(port, "game")
  text = "x".repeat(large_text_size)
  _stuck = List.filled_by(12, i => leave_unread(port, "stuck-{i}", text))

  // They're dropped to make room for the game, long before their writes time out.
  _ = tasks.sleep(3s)
  for _ in 0..100 {
    game.publish("hit", text)
    game.check_next_outcome(text)
  }
}

// Long reasons pile up for a stuck observer. A cancel that has one may then be refused, but its
// editor can always cancel again without it.
fn run_long_reasons(port: net.Port) {
  _stuck = join_hits(port, "stuck-", 1, "observer")
  var ward = Mod(port, "ward")
  ward.subscribe("hit", "editor")
  for _ in 0..max_open_events { ward.publish("hit", "") }
  for _ in 0..max_open_events { _ = ward.next("turn") }

  reason = "x".repeat(65_000)
  for event in 1..=max_open_events {
    ward.send(message("cancel").put("event", event).put("reason", reason))
    if ward.connection.read_line(256).contains("out_of_memory") {
      ward.send(message("cancel").put("event", event))
    }

    if ward.next("outcome").at("event").int() != event { panic("an outcome is wrong") }
  }
}

// Eight editors hang, and each is sent a turn in every event. Those only fit in memory because the
// editors of an event share one line.
fn run_hung_editors(port: net.Port) {
  var editors = List<Mod>(), game = Mod(port, "game")
  for i in 0..8 {
    editors.push(Mod(port, "hung-{i}"))
    editors[i].subscribe("hit", "editor")
  }

  for _ in 0..300 { game.publish("hit", largest_text, deadline_ms: 500) }
  check_in_time(8 * 500ms, () => {
    for _ in 0..300 { game.check_next_outcome(largest_text) }
  })
}

// Whatever `pile_up` leaves unread, the mods of other topics carry on, and a new one can join.
fn run_beside_bystanders<E>(port: net.Port, pile_up: fn(net.Port) fails E) {
  var bystanders = Bystanders(port)
  waiting_event = bystanders.open_event("answered", 60s)
  bystanders.check_deadline_during(2s, () => {
    // This one is behind too, but by less.
    var hud = Mod(port, "hud")
    for _ in 0..20 { hud.publish("news", largest_text) }
    pile_up(port)
    for _ in 0..20 { hud.check_next_outcome(largest_text) }
  })

  bystanders.check_answer_counts(waiting_event, "answered")
  _ = Mod(port, "newcomer")
}

// A mod floods the broker, and the replies wouldn't all fit.
fn pile_up_replies(port: net.Port) {
  mod = Mod(port, "flood")
  socket = mod.socket.id()

  // Its writes may succeed, fail or block once it's dropped, so they don't tell us when that is.
  tasks.cancel_when(
    () => wait_until_dropped(port, "flood"),
    () => {
      flood(socket)
      _ = tasks.sleep(forever)
    },
  )
}

// Outcomes until no more events are taken, and then replies on top.
fn pile_up_outcomes(port: net.Port) {
  var stuck = Mod(port, "stuck"), game = Mod(port, "game")
  stuck.subscribe("hit", "observer")
  request = line_of(publish_request("hit", text_field(largest_text)))
  var settled = 0
  accepted = publish_until_refused(edit game, request, burst: 1, outcome => {
    check_outcome(json.parse(outcome), largest_text)
    settled += 1
  })

  for _ in settled..accepted { game.check_next_outcome(largest_text) }
  pile_up_replies(port)
}

fn main() {
  run_broker("128M", run_large_outcomes)
  run_broker("64M", port => run_stuck_mods(port, "editor", 20))
  run_broker("64M", port => run_stuck_mods(port, "observer", 400))
  run_broker("64M", run_small_backlogs)
  run_broker("64M", run_long_reasons)
  run_broker("64M", port => run_beside_bystanders(port, pile_up_replies))
  run_broker("128M", port => run_beside_bystanders(port, pile_up_outcomes))
  run_broker("128M", port => run_beside_bystanders(port, run_hung_editors))
}
