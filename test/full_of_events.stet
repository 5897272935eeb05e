// Fills the built broker's memory with open events, and then crashes the editor that they wait for.
import net
import tasks
import ./harness {
  Manner, Mod, check_in_time, join_hits, largest_text, line_of, max_open_events, pass_request,
  publish_request, run_broker, text_field, while_playing,
}
import ./pressure { Bystanders, forbid_outcome, publish_until_refused }

type Publisher { mod: Mod, accepted: Int }

// Returns the publishers that it took to fill memory.
fn fill_with_small_events(port: net.Port, deadline: Duration) -> List<Publisher> {
  request = line_of(publish_request("hit", `{"damage":40}`, deadline.ms()))
  var publishers = List<Publisher>()
  while publishers.all(one => one.accepted == max_open_events) {
    var mod = Mod(port, "game-{publishers.size}")
    accepted = publish_until_refused(edit mod, request, burst: max_open_events, forbid_outcome)
    publishers.push(Publisher { mod, accepted })
  }

  count = publishers.sum(one => one.accepted)
  if count < 20_000 { panic("only {count} events fit") }
  publishers
}

// Fills memory with events for an editor that never answers, and then closes its connection.
fn fill_and_crash(port: net.Port, deadline: Duration) -> List<Publisher> {
  var ward = Mod(port, "ward")
  ward.subscribe("hit", "editor", priority: 1)
  while_playing([ward], :silent, () => fill_with_small_events(port, deadline))
}

fn check_outcomes(take publishers: List<Publisher>, due: Duration) {
  check_in_time(due, () => tasks.each(edit publishers, (_, publisher) => {
    publisher.mod.connection.idle_timeout = forever
    for _ in 0..publisher.accepted { _ = publisher.mod.next("outcome") }
  }))
}

// `z0` has each event after `ward`.
pub fn run_small_events(port: net.Port, manner_of_z0: Manner, deadline: Duration) {
  var bystanders = Bystanders(port)
  due = if manner_of_z0 == :silent { deadline + 10s } else { 10s }
  bystanders.check_deadline_during(
    10s,
    () => while_playing(
      join_hits(port, "z", 1, "editor"),
      manner_of_z0,
      () => check_outcomes(fill_and_crash(port, deadline), due),
    ),
  )

  // The memory is back, so as many events fit again.
  check_outcomes(fill_and_crash(port, 60s), 10s)
}

// `second` has each event after `first`, which crashes.
fn run_large_events(port: net.Port) {
  var editors: List<Mod> = [Mod(port, "first"), Mod(port, "second")], game = Mod(port, "game")
  for edit editor in editors { editor.subscribe("hit", "editor") }

  request = line_of(publish_request("hit", text_field(largest_text)))
  accepted = publish_until_refused(edit game, request, burst: 1, forbid_outcome)
  if accepted == max_open_events { panic("memory never ran out") }

  // The next editor is sent them all at once, and each answer has to count while the rest are
  // unread.
  _ = editors.remove(0)
  for _ in 0..accepted {
    editors[0].send(pass_request(editors[0].next("turn").at("event").int()))
    game.check_next_outcome(largest_text)
  }

  _ = Mod(port, "first")
  game.publish("price", largest_text)
  game.check_next_outcome(largest_text)
}

// slow/full_of_events.stet gives the silent editor the longest deadline.
fn main() {
  run_broker("64M", port => run_small_events(port, :passes, 60s))
  run_broker("64M", port => run_small_events(port, :silent, 15s))
  run_broker("128M", run_large_events)
}
