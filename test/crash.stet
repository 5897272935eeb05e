// An editor crashes while the built broker's memory is full of small events that are waiting for
// it.
import net
import tasks
import ./harness { Manner, Mod, check_in_time, join_hits, message, run_broker, while_playing }

type Publisher { mod: Mod, accepted: Int }

// Returns the publishers that it took to fill memory.
fn publish_until_refused(port: net.Port, deadline: Duration) -> List<Publisher> {
  request = message("publish")
    .put("topic", "hit")
    .put("deadline_ms", deadline.ms())
    .raw("fields", `{"damage":40}`)
    .finish()

  var publishers = List<Publisher>()
  while publishers.all(one => one.accepted == 1024) {
    var mod = Mod(port, "game-{publishers.size}"), accepted = 0
    mod.connection.send("{request}\n".repeat(1024))
    for _ in 0..1024 {
      reply = mod.connection.read_line(256)
      if reply.contains("published") {
        accepted += 1
        continue
      }

      if not reply.contains("out_of_memory") { panic("a publish got the wrong reply") }
    }

    publishers.push(Publisher { mod, accepted })
  }

  count = publishers.sum(one => one.accepted)
  if count < 20_000 { panic("only {count} events fit") }
  publishers
}

// Fills memory with events for an editor that never answers, and then closes its connection.
fn fill_and_crash(port: net.Port, deadline: Duration) -> List<Publisher> {
  var ward = Mod(port, "ward")
  ward.subscribe("hit", "editor", priority: 1)
  while_playing([ward], :silent, () => publish_until_refused(port, deadline))
}

fn check_outcomes(take publishers: List<Publisher>, due: Duration) {
  check_in_time(due, () => tasks.each(edit publishers, (_, publisher) => {
    publisher.mod.connection.idle_timeout = forever
    for _ in 0..publisher.accepted { _ = publisher.mod.next("outcome") }
  }))
}

// `z0` has each event after `ward`.
pub fn run_crash(port: net.Port, manner_of_z0: Manner, deadline: Duration) {
  var haggler = Mod(port, "haggler"), shop = Mod(port, "shop")
  haggler.subscribe("price", "editor")
  shop.publish("price", "1", deadline_ms: 10_000)

  due = if manner_of_z0 == :silent { deadline + 10s } else { 10s }
  _ = tasks.all(
    () => check_in_time(12s, () => shop.check_next_outcome("1")),
    () => while_playing(
      join_hits(port, "z", 1, "editor"),
      manner_of_z0,
      () => check_outcomes(fill_and_crash(port, deadline), due),
    ),
  )

  // The memory is back, so as many events fit again.
  check_outcomes(fill_and_crash(port, 60s), 10s)
}

// slow/crash.stet gives the silent editor the longest deadline.
fn main() {
  run_broker("64M", port => run_crash(port, :passes, 60s))
  run_broker("64M", port => run_crash(port, :silent, 15s))
}
