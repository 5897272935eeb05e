// Runs the built broker with too little memory for what its mods ask of it.
import json
import net
import tasks
import ./harness {
  Mod, check_in_time, check_outcome, largest_text, line_of, max_open_events, message, pass_request,
  publish_request, run_broker, say_hello, text_field, wait_until_dropped,
}
import ./pressure { Bystanders, flood, forbid_outcome, publish_until_refused }

// Memory fills with events that wait for an editor, which then crashes.
fn run_out_of_memory(port: net.Port) {
  var editors: List<Mod> = [Mod(port, "first"), Mod(port, "second")], game = Mod(port, "game")
  for edit editor in editors { editor.subscribe("hit", "editor") }

  request = line_of(publish_request("hit", text_field(largest_text)))
  accepted = publish_until_refused(edit game, request, burst: 1, forbid_outcome)
  if accepted == max_open_events { panic("memory never ran out") }

  // The next editor is sent them all at once, and each answer has to count while the rest are
  // unread.
  _ = editors.remove(0)
  for _ in 0..accepted {
    editors[0].send(pass_request(editors[0].next("turn").at("event").int()))
    game.check_next_outcome(largest_text)
  }

  _ = Mod(port, "first")
  game.publish("price", largest_text)
  game.check_next_outcome(largest_text)
}

// Eight editors hang, and each is sent a turn in every event. Those only fit in memory because the
// editors of an event share one line.
fn run_hung_editors(port: net.Port) {
  var editors = List<Mod>(), game = Mod(port, "game")
  for i in 0..8 {
    editors.push(Mod(port, "hung-{i}"))
    editors[i].subscribe("hit", "editor")
  }

  for _ in 0..300 { game.publish("hit", largest_text, deadline_ms: 500) }
  check_in_time(8 * 500ms, () => {
    for _ in 0..300 { game.check_next_outcome(largest_text) }
  })
}

// Whatever `pile_up` leaves unread, the mods of other topics carry on, and a new one can join.
fn run_beside_bystanders<E>(port: net.Port, pile_up: fn(net.Port) fails E) {
  var bystanders = Bystanders(port)
  waiting_event = bystanders.open_event("answered", 60s)
  bystanders.check_deadline_during(2s, () => {
    // This one is behind too, but by less.
    var hud = Mod(port, "hud")
    for _ in 0..20 { hud.publish("news", largest_text) }
    pile_up(port)
    for _ in 0..20 { hud.check_next_outcome(largest_text) }
  })

  bystanders.check_answer_counts(waiting_event, "answered")
  _ = Mod(port, "newcomer")
}

// A mod floods the broker, and the replies wouldn't all fit.
fn pile_up_replies(port: net.Port) {
  mod = Mod(port, "flood")
  socket = mod.socket.id()

  // Its writes may succeed, fail or block once it's dropped, so they don't tell us when that is.
  tasks.cancel_when(
    () => wait_until_dropped(port, "flood"),
    () => {
      flood(socket)
      _ = tasks.sleep(forever)
    },
  )
}

// Outcomes until no more events are taken, and then replies on top.
fn pile_up_outcomes(port: net.Port) {
  var stuck = Mod(port, "stuck"), game = Mod(port, "game")
  stuck.subscribe("hit", "observer")
  request = line_of(publish_request("hit", text_field(largest_text)))
  var settled = 0
  accepted = publish_until_refused(edit game, request, burst: 1, outcome => {
    check_outcome(json.parse(outcome), largest_text)
    settled += 1
  })

  for _ in settled..accepted { game.check_next_outcome(largest_text) }
  pile_up_replies(port)
}

// Mods connect until one is turned away, which mustn't cost any other its place.
fn run_out_of_connections(port: net.Port) {
  var mods = List<Mod>()
  loop {
    var mod = say_hello(port, "mod-{mods.size}")
    reply = mod.connection.read_line(256).utf8_lossy()
    if reply == `{"type":"goodbye","reason":"full"}` { break }
    if reply != `{"type":"ok"}` { panic("the broker said {reply}") }
    mods.push(mod)
    if mods.size > 512 { panic("the broker never filled up") }
  }

  if mods.size < 64 { panic("only {mods.size} mods fit") }
  for edit mod in mods { mod.subscribe("hit", "observer") }
  mods[0].publish("hit", "full house")
  for edit mod in mods { mod.check_next_outcome("full house") }
}

// Observers fill memory with their subscriptions, and then all close their connections.
fn run_mass_departure(port: net.Port) {
  var mods = List<Mod>(), is_full = false
  while not is_full {
    var mod = Mod(port, "mod-{mods.size}".pad_end(64, '-'))
    for i in 0..1024 {
      mod.send(message("subscribe").put("topic", "topic-{i}").put("role", "observer"))
    }

    for _ in 0..1024 {
      if mod.connection.read_line(256).contains("out_of_memory") { is_full = true }
    }

    mods.push(mod)
  }

  count = mods.size
  mods.clear()
  for i in 0..count { wait_until_dropped(port, "mod-{i}".pad_end(64, '-')) }
  var game = Mod(port, "game")
  game.publish("topic-0", "room again")
  game.check_next_outcome("room again")
}

fn main() {
  run_broker("128M", run_out_of_memory)
  run_broker("64M", port => run_beside_bystanders(port, pile_up_replies))
  run_broker("128M", port => run_beside_bystanders(port, pile_up_outcomes))
  run_broker("128M", port => run_beside_bystanders(port, run_hung_editors))
  run_broker("64M", run_out_of_connections)
  run_broker("32M", run_mass_departure)
}
