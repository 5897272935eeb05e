// Ways to fill the broker's memory, and the bystanders that mustn't suffer for it.
import net
import tasks
import ./harness { Mod, check_in_time, line_of, max_open_events, pass_request }

// Repeats a publish, `burst` at a time, until one is refused for memory or it has published as many
// as one mod may have open. Returns how many were accepted. The outcomes that arrive meanwhile go
// to `on_outcome`.
pub fn publish_until_refused<E>(
  edit game: Mod,
  request: Str,
  burst: Size,
  on_outcome: fn([u8]) fails E,
) -> Int {
  var accepted = 0, refused = 0
  while refused == 0 and accepted < max_open_events {
    game.connection.send(request.repeat(burst))
    game.connection.flush()
    sent = accepted + burst
    while accepted + refused < sent {
      line = game.play_one(:silent)
      if line.starts_with(`{"type":"outcome"`) {
        on_outcome(line)
      } else if line.starts_with(`{"type":"published"`) {
        accepted += 1
      } else if line.contains("out_of_memory") {
        refused += 1
      } else {
        panic("a publish got the wrong reply")
      }
    }
  }

  accepted
}

// An `on_outcome` for events that have to stay open.
pub fn forbid_outcome(_line: [u8]) { panic("an event settled before its editor answered") }

// Sends requests that get a reply however short memory is, and reads none, until a write fails.
pub fn flood(socket: net.ConnId) {
  requests = line_of(pass_request(0)).repeat(1000)
  while Net.write(socket, requests) is :sent {}
}

// Two mods with a topic of their own, where `haggler` edits what `shop` publishes.
pub type Bystanders { haggler: Mod, shop: Mod }

pub fn Bystanders.new(port: net.Port) -> Bystanders {
  var haggler = Mod(port, "haggler")
  haggler.subscribe("price", "editor")
  Bystanders { haggler, shop: Mod(port, "shop") }
}

// Returns the number of a new event, which is waiting for `haggler`.
pub fn Bystanders.open_event(edit self, text: Str, deadline: Duration) -> Int {
  @shop.publish("price", text, deadline.ms())
  @haggler.next("turn").at("event").int()
}

pub fn Bystanders.check_answer_counts(edit self, event: Int, text: Str) {
  @haggler.send(pass_request(event))
  @shop.check_next_outcome(text)
}

// Checks that an event which `haggler` ignores settles at its deadline, whatever `work` does.
pub fn Bystanders.check_deadline_during<R, E>(
  edit self,
  deadline: Duration,
  work: fn() -> R fails E,
) -> R {
  _ = @open_event("ignored", deadline)
  (_, result) =
    tasks.all(() => check_in_time(deadline, () => @shop.check_next_outcome("ignored")), work)
  result
}
