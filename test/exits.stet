// Runs the built broker with mods that close their sockets without waiting for their replies. The
// simulated network doesn't fail a write as a real one then does.
import json
import net
import random
import tasks
import ./harness {
  Mod, line_of, message, pass_request, publish_request, run_broker, say_hello, wait_until_dropped,
}

fn publish_damage(topic: Str) -> Text { line_of(publish_request(topic, `{"damage":40}`)) }

fn cap(event: Int) -> Text {
  line_of(message("amend").put("event", event).raw("adjust", `{"damage":{"max":30}}`))
}

fn cancel(event: Int) -> Text { line_of(message("cancel").put("event", event)) }

// It closes once the lines have reached the broker's machine, which may not have read them yet.
fn send_and_exit(take socket: net.Conn, lines: [Text]) {
  if Net.write(socket.id(), lines.join("")) is not :sent { panic("the requests weren't sent") }
  while Net.unacked_bytes(socket.id()) > 0 and tasks.sleep(1ms) is :woke {}
}

// `ward` reads its turn in each of some hits, sends its answers and exits. Returns each hit's
// damage and verdict.
fn results_of(port: net.Port, hit_count: Int, answers: [Text]) -> List<Text> {
  var ward = Mod(port, "ward"), game = Mod(port, "game")
  ward.subscribe("hit", "editor")
  game.connection.send(publish_damage("hit").repeat(hit_count))
  game.connection.flush()
  for _ in 0..hit_count { _ = ward.next("turn") }
  send_and_exit(take ward.socket, answers)

  List.filled_by(hit_count, _ => {
    outcome = game.next("outcome")
    verdicts = outcome.at("turns").list(f: turn => turn.at("verdict").text())
    "{outcome.at("fields").at("damage").int()} {verdicts.join(" ")}"
  })
}

fn check_answers(answers: [Text], wanted: [Text]) {
  run_broker("1G", port => {
    results = results_of(port, wanted.size, answers)
    if results != wanted { panic("the hits ended as {results.join(", ")}") }
  })
}

// Counts the outcomes that an observer is sent for a mod that says all it has to in one write.
fn check_publishes(lines: [Text], wanted: Int) {
  run_broker("1G", port => {
    var observer = Mod(port, "o")
    observer.subscribe("log", "observer")
    hello = line_of(message("hello").put("name", "game"))
    send_and_exit(net.connect("127.0.0.1", port), [hello] + lines)
    _ = observer.next("outcome")

    seen = 1 + outcomes_until_gone(port, edit observer, "game", 1).size
    if seen != wanted { panic("{seen} of {wanted} events were published") }
  })
}

// A mod shuts only its sending side, just before a line's newline, and reads to the end.
fn run_unfinished_line(port: net.Port) {
  var observer = Mod(port, "o")
  observer.subscribe("log", "observer")
  var game = say_hello(port, "game")
  game.connection.send(publish_damage("log") + publish_damage("log").trim_end())
  game.connection.flush()
  Net.shutdown(game.socket.id())

  var kinds = List<Text>()
  loop {
    line = game.connection.read_line(1024) catch :closed { break }
    kinds.push(json.parse(line).at("type").text())
  }

  if kinds != ["ok", "published", "outcome"] { panic("the mod was sent {kinds.join(", ")}") }
  if outcomes_until_gone(port, edit observer, "game", 0).size != 1 {
    panic("an unfinished line was published")
  }
}

// Returns the outcomes that an observer of every event has yet to read. Once a mod's name is free,
// it can publish no more, but the events that were waiting for it may still be moving on.
fn outcomes_until_gone(
  port: net.Port,
  edit observer: Mod,
  name: Str,
  read_count: Int,
) -> List<Text> {
  wait_until_dropped(port, name)
  var probe = Mod(port, "probe")
  probe.publish("end", "")
  event_count = probe.next("published").at("event").int() - 1
  List.filled_by(event_count - read_count, _ => observer.next("outcome").json())
}

// Requests of every kind, some of which are refused, and some so long that few fit in one read.
fn drawn_requests(seed: Int) -> List<Text> {
  var rng = random.new(u64(seed))
  List.filled_by(1 + rng.below(300), _ => {
    event = rng.below(40)
    role = if rng.below(10) == 0 { "editor" } else { "observer" }
    request = match rng.below(8) {
      0 => line_of(pass_request(event))
      1 => cap(event)
      2 => cancel(event)
      3 => line_of(message("subscribe").put("topic", "hit").put("role", role))
      4 => line_of(message("unsubscribe").put("topic", "hit").put("role", role))
      5 => line_of(message("report"))
      6 => publish_damage("hit")
      else => publish_damage("log")
    }

    " ".repeat(if rng.below(20) == 0 { rng.below(60_000) } else { 0 }) + request
  })
}

type Exit = reads_its_replies | closes | closes_with_a_backlog

// The outcomes that an editor's last requests lead to.
fn outcomes_of(port: net.Port, requests: [Text], exit: Exit) -> List<Text> {
  var ward = Mod(port, "ward"), observer = Mod(port, "o")
  ward.subscribe("hit", "editor")
  for topic in ["hit", "log"] { observer.subscribe(topic, "observer") }
  observer.connection.send(publish_damage("hit").repeat(20))
  observer.connection.flush()
  for _ in 0..20 { _ = ward.next("turn") }

  ward.subscribe("noise", "observer")
  for _ in 0..20 {
    observer.publish("noise", "x".repeat(if exit == :closes_with_a_backlog { 60_000 } else { 1 }))
    _ = observer.next("outcome")
    if exit != :closes_with_a_backlog { _ = ward.next("outcome") }
  }

  if exit == :reads_its_replies {
    ward.connection.send(requests.join("") + line_of(message("hello").put("name", "ward")))
    while not ward.connection.read_line(1 << 20).contains("already_named") {}
  }

  send_and_exit(take ward.socket, if exit == :reads_its_replies { [] } else { requests })
  outcomes_until_gone(port, edit observer, "ward", 20).sorted()
}

fn check_that_exiting_changes_nothing(seed: Int) {
  requests = drawn_requests(seed)
  var results = List<List<Text>>()
  for exit in Exit.all {
    run_broker("1G", port => results.push(outcomes_of(port, requests, exit)))
    if results.last() != results[0] { panic("seed {seed} differs if the mod {exit.name}") }
  }
}

fn main() {
  check_answers([cap(1), cap(2), cap(3)], List.filled(3, "30 amended"))
  check_answers([cap(1), cap(2)], ["30 amended", "30 amended", "40 left"])
  check_answers(List.filled_by(20, i => cancel(i + 1)), List.filled(20, "40 canceled"))

  hundred = List.filled(100, publish_damage("log"))
  check_publishes(hundred + hundred, 200)
  check_publishes(hundred + ["nonsense\n"] + hundred, 100)
  run_broker("1G", run_unfinished_line)

  for seed in 0..12 { check_that_exiting_changes_nothing(seed) }
}
