// Runs the built broker with mods that close their sockets without waiting for their replies. The
// simulated network doesn't fail a write as a real one then does.
import json
import net
import ./harness { Mod, message, run_broker }

fn line(take request: json.Writer) -> Text { request.finish() + "\n" }

fn publish_damage(topic: Str) -> Text {
  line(
    message("publish").put("topic", topic).put("deadline_ms", 60_000).raw("fields", `{"damage":40}`)
  )
}

fn cap(event: Int) -> Text {
  line(message("amend").put("event", event).raw("adjust", `{"damage":{"max":30}}`))
}

fn cancel(event: Int) -> Text { line(message("cancel").put("event", event)) }

fn send_and_exit(take socket: net.Conn, lines: [Text]) {
  if Net.write(socket.id(), lines.join("")) is not :sent { panic("the requests weren't sent") }
}

// `ward` reads its turn in each of some hits, sends its answers and exits. Returns each hit's
// damage and verdict.
fn results_of(port: net.Port, hit_count: Int, answers: [Text]) -> List<Text> {
  var ward = Mod(port, "ward"), game = Mod(port, "game")
  ward.subscribe("hit", "editor")
  game.connection.send(publish_damage("hit").repeat(hit_count))
  game.connection.flush()
  for _ in 0..hit_count { _ = ward.next("turn") }
  send_and_exit(take ward.socket, answers)

  List.filled_by(hit_count, _ => {
    outcome = game.next("outcome")
    verdicts = outcome.at("turns").list(f: turn => turn.at("verdict").text())
    "{outcome.at("fields").at("damage").int()} {verdicts.join(" ")}"
  })
}

fn check_answers(answers: [Text], wanted: [Text]) {
  run_broker("1G", port => {
    results = results_of(port, wanted.size, answers)
    if results != wanted { panic("the hits ended as {results.join(", ")}") }
  })
}

// Counts the outcomes that an observer is sent for a mod that says all it has to in one write.
fn check_publishes(lines: [Text], wanted: Int) {
  run_broker("1G", port => {
    var observer = Mod(port, "o")
    observer.subscribe("log", "observer")
    hello = line(message("hello").put("name", "game"))
    send_and_exit(net.connect("127.0.0.1", port), [hello] + lines)
    _ = observer.next("outcome")

    // Once its name is free, nothing more can come from it.
    harness.wait_until_dropped(port, "game")
    observer.connection.send(publish_damage("end"))
    var seen = 1
    while observer.next("outcome").at("topic").text() == "log" { seen += 1 }
    if seen != wanted { panic("{seen} of {wanted} events were published") }
  })
}

fn main() {
  check_answers([cap(1), cap(2), cap(3)], List.filled(3, "30 amended"))
  check_answers([cap(1), cap(2)], ["30 amended", "30 amended", "40 left"])
  check_answers(List.filled_by(20, i => cancel(i + 1)), List.filled(20, "40 canceled"))

  hundred = List.filled(100, publish_damage("log"))
  check_publishes(hundred + hundred, 200)
  check_publishes(hundred + ["nonsense\n"] + hundred, 100)
}
