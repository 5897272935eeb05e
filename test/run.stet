// Runs the built broker on real sockets, at the largest sizes that it allows.
import json
import net
import tasks
import ./harness {
  Mod, largest_text, max_open_events, message, publish_request, run_broker, wait_until_dropped,
}

// Each editor follows the 64 whose names come next, so they have to run in reverse.
fn run_longest_line_of_editors(port: net.Port) {
  var editors = List<Mod>(), game = Mod(port, "game"), wanted = ""
  for i in 0..256 {
    editors.push(Mod(port, "mod-{i.zero_pad(3)}"))
    editors[i].subscribe(
      "hit",
      "editor",
      List.filled_by(64, gap => "mod-{(i + gap + 1).zero_pad(3)}"),
    )
  }

  game.publish("hit", "")
  for i in reverse 0..256 {
    editors[i].append_to_next_event(" {i}")
    wanted.add(" {i}")
  }

  game.check_next_outcome(wanted)

  // Every editor then crashes, while as many of the largest events as can be open wait for them.
  for _ in 0..max_open_events { game.publish("hit", largest_text) }
  editors.clear()
  for _ in 0..max_open_events { game.check_next_outcome(largest_text) }
}

// Half of 256 editors have high priorities and follow the other half, which turns that half's order
// around. Once they've crashed, it goes by priority again.
fn run_most_overruled_priorities(port: net.Port) {
  var lasting = List<Mod>(), crashing = List<Mod>(), game = Mod(port, "game")
  for i in 0..128 {
    lasting.push(Mod(port, "mod-{i.zero_pad(3)}"))
    lasting[i].subscribe("hit", "editor", priority: i - 1000)
    crashing.push(Mod(port, "crash-{i}"))
    after: List<Text> = List.filled_by(min(i + 1, 64), gap => "mod-{(i - gap).zero_pad(3)}")
    crashing[i].subscribe("hit", "editor", after, priority: 1000 - i)
  }

  game.publish("hit", "")
  lasting[0].send(message("cancel").put("event", lasting[0].next("turn").at("event").int()))
  game.check_next_outcome("")

  crashing.clear()
  for i in 0..128 { wait_until_dropped(port, "crash-{i}") }
  game.publish("hit", "")
  var wanted = ""
  for i in reverse 0..128 {
    lasting[i].append_to_next_event(" {i}")
    wanted.add(" {i}")
  }

  game.check_next_outcome(wanted)
}

// An object that has the same JSON value in each of 16 fields.
fn stats(value: Str) -> Text {
  var object = json.object()
  for i in 0..16 { object = object.raw("stat-{i}", value) }
  object.finish()
}

// 255 editors build on 16 numbers with all 40 decimals, and the last discards their work. That's
// 4096 changes, in a trail of nearly 1 MiB.
fn run_tallest_stack(port: net.Port) {
  var editors = List<Mod>(), game = Mod(port, "game")
  for i in 0..256 {
    editors.push(Mod(port, "mod-{i.zero_pad(3)}"))
    editors[i].subscribe("hit", "editor")
  }

  nines = "9".repeat(40)
  add_one = json.object()
    .raw("times", "0.{nines}")
    .raw("plus", "0.{nines}")
    .put("places", 9)
    .raw("min", "0.{nines}")
    .raw("max", "999999999999999.{nines}")
    .finish()

  for event in 1..=3 {
    game.send(publish_request("hit", stats("100000000000000")))
    for i in 0..256 {
      if editors[i].next("turn").at("fields").json() != stats("{100_000_000_000_000 + i}") {
        panic("a turn is wrong")
      }

      amend = message("amend").put("event", event)
      editors[i].send(
        if i < 255 { amend.raw("adjust", stats(add_one)) } else { amend.raw("set", stats("50")) }
      )
    }

    if game.next("outcome").at("trail").items().count() != 4096 { panic("a trail is wrong") }
  }

  game.send(message("report"))
  overwriters =
    game.next("report").at("conflicts").list(f: conflict => conflict.at("overwriter").text())
  if overwriters != List.filled(255, "mod-255") { panic("the report is wrong") }
}

// As many of the largest events as can be open, while one observer reads nothing.
fn run_largest_burst(port: net.Port) {
  var mods: List<Mod> = [Mod(port, "shop"), Mod(port, "haggler"), Mod(port, "hud")]
  var stuck = Mod(port, "stuck")
  stuck.subscribe("price", "observer")
  mods[1].subscribe("price", "editor")
  mods[2].subscribe("price", "observer")

  for _ in 0..max_open_events { mods[0].publish("price", largest_text) }
  tasks.each(edit mods, (i, mod) => {
    for _ in 0..max_open_events {
      if i == 1 {
        mod.append_to_next_event("!")
      } else {
        mod.check_next_outcome(largest_text + "!")
      }
    }
  })
}

fn main() {
  run_broker("1G", run_longest_line_of_editors)
  run_broker("1G", run_most_overruled_priorities)
  run_broker("1G", run_tallest_stack)
  run_broker("1G", run_largest_burst)
}
