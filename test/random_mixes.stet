// Draws mixes of mods and events that overfill the built broker's memory. Whatever the mix, every
// accepted event gets its outcome, a deadline on another topic fires, no mod that reads loses its
// connection or an outcome, and the broker takes events again afterward.
import json
import net
import random
import tasks
import ./harness {
  Manner, Mod, check_in_time, join_hits, line_of, message, publish_request, run_broker, text_field,
  while_playing,
}
import ./pressure { Bystanders, flood, publish_until_refused }

const deadline = 1s

data Mix {
  text_size: Int,
  first_editor_crashes: Bool,  // Otherwise it's late for every event.
  next_editors: Int,
  manner: Manner,  // of the next editors
  observers: Int,
  late_observers: Int,  // They subscribe while events are open.
  stuck_editors: Int,
  stuck_observers: Int,
  floods: Int,  // mods that never stop sending requests, and read no reply
}

Mix is json.Json

fn drawn_mix(seed: Int) -> Mix {
  var rng = random.new(u64(seed))
  Mix {
    text_size: [1, 1, 1100, 20_000, 60_000][rng.below(5)],
    first_editor_crashes: rng.below(2) == 0,
    next_editors: [0, 1, 3][rng.below(3)],
    manner: Manner.all[rng.below(3)],
    observers: [0, 1, 15][rng.below(3)],
    late_observers: [0, 0, 15][rng.below(3)],
    stuck_editors: [0, 0, 2][rng.below(3)],
    stuck_observers: [0, 1, 40][rng.below(3)],
    floods: [0, 0, 8][rng.below(3)],
  }
}

// Publishes until it's refused, and returns the number of its events once they've all settled.
fn run_publisher(port: net.Port, name: Str, text: Str) -> Int {
  request = line_of(publish_request("hit", text_field(text), deadline.ms()))
  var game = Mod(port, name), settled = 0
  accepted = publish_until_refused(edit game, request, burst: 8, _ => { settled += 1 })
  while settled < accepted {
    if game.play_one(:silent).starts_with(`{"type":"outcome"`) { settled += 1 }
  }

  accepted
}

// Returns the number of events that were accepted, after publishing one more to mark the end.
fn fill_memory(port: net.Port, mix: Mix) -> Int {
  text = "x".repeat(mix.text_size)
  accepted = tasks.map_index(32, i => run_publisher(port, "game-{i}", text)).sum()

  var last = Mod(port, "last")
  while tasks.sleep(100ms) is :woke {
    last.publish("end", "")
    if last.play_one(:silent).contains("published") { break }
  }

  accepted
}

type Observer { mod: Mod, outcomes: Int = 0 }

fn Observer.count_until_the_end(edit self) {
  loop {
    line = @mod.play_one(:silent)
    if not line.starts_with(`{"type":"outcome"`) { continue }
    if line.first_items(64).contains(`"topic":"end"`) { return }
    @outcomes += 1
  }
}

// Each may be refused, and otherwise has to keep its connection.
fn observe_late(port: net.Port, count: Int) {
  _ = tasks.sleep(deadline / 3)
  var mods = List.filled_by(count, i => Mod(port, "late-{i}"))
  for edit mod in mods {
    mod.send(message("subscribe").put("topic", "hit").put("role", "observer"))
  }

  while_playing(mods, :silent, () => { _ = tasks.sleep(forever) })
}

// It runs until it's canceled.
fn disturb(port: net.Port, mix: Mix) {
  _ = tasks.all(
    () => observe_late(port, mix.late_observers),
    () => tasks.each_index(mix.floods, i => {
      mod = Mod(port, "flood-{i}")
      flood(mod.socket.id())
    }),
  ) catch _ {
    if not tasks.is_canceled() { panic("a mod couldn't join") }
  }
}

fn fill_beside_first_editor(port: net.Port, mix: Mix) -> Int {
  var wards: List<Mod> = [Mod(port, "ward")]
  wards[0].subscribe("hit", "editor", priority: 1)
  (_, accepted) = tasks.all(
    () => while_playing(replace(edit wards, []), :silent, () => {
      _ = tasks.sleep(if mix.first_editor_crashes { deadline * 3 / 4 } else { deadline * 3 })
    }),
    () => tasks.cancel_when(() => fill_memory(port, mix), () => disturb(port, mix)),
  )

  accepted
}

fn fill_beside_bystanders(port: net.Port, mix: Mix) -> Int {
  var bystanders = Bystanders(port)
  bystanders.check_deadline_during(2s, () => fill_beside_first_editor(port, mix))
}

fn run_mix(port: net.Port, mix: Mix) {
  _stuck = [
    join_hits(port, "stuck-editor-", mix.stuck_editors, "editor"),
    join_hits(port, "stuck-observer-", mix.stuck_observers, "observer"),
  ]

  var observers = List.filled_by(mix.observers, i => Observer { mod: Mod(port, "hud-{i}") })
  for edit observer in observers {
    for topic in ["hit", "end"] { observer.mod.subscribe(topic, "observer") }
  }

  (_, accepted) = while_playing(
    join_hits(port, "e", mix.next_editors, "editor"),
    mix.manner,
    () => tasks.all(
      () => tasks.each(edit observers, (_, observer) => observer.count_until_the_end()),
      () => fill_beside_bystanders(port, mix),
    ),
  )

  if observers.any(observer => observer.outcomes != accepted) { panic("an outcome went missing") }
}

pub fn run_seed(seed: Int) {
  mix = drawn_mix(seed)
  Log.line("seed {seed} is {json.encode(mix)}")
  run_broker("64M", port => check_in_time(30s, () => run_mix(port, mix)))
}

// slow/random_mixes.stet tries more.
fn main() {
  for seed in 0..9 { run_seed(seed) }
}
