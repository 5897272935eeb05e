// Fills the built broker's memory with mods' connections and subscriptions.
import net
import ./harness { Mod, message, run_broker, say_hello, wait_until_dropped }

// Mods connect until one is turned away, which mustn't cost any other its place.
fn run_out_of_connections(port: net.Port) {
  var mods = List<Mod>()
  loop {
    var mod = say_hello(port, "mod-{mods.size}")
    reply = mod.connection.read_line(256).utf8_lossy()
    if reply == `{"type":"goodbye","reason":"full"}` { break }
    if reply != `{"type":"ok"}` { panic("the broker said {reply}") }
    mods.push(mod)
    if mods.size > 512 { panic("the broker never filled up") }
  }

  if mods.size < 64 { panic("only {mods.size} mods fit") }
  for edit mod in mods { mod.subscribe("hit", "observer") }
  mods[0].publish("hit", "full house")
  for edit mod in mods { mod.check_next_outcome("full house") }
}

// Observers fill memory with their subscriptions, and then all close their connections.
fn run_mass_departure(port: net.Port) {
  var mods = List<Mod>(), is_full = false
  while not is_full {
    var mod = Mod(port, "mod-{mods.size}".pad_end(64, '-'))
    for i in 0..1024 {
      mod.send(message("subscribe").put("topic", "topic-{i}").put("role", "observer"))
    }

    for _ in 0..1024 {
      if mod.connection.read_line(256).contains("out_of_memory") { is_full = true }
    }

    mods.push(mod)
  }

  count = mods.size
  mods.clear()
  for i in 0..count { wait_until_dropped(port, "mod-{i}".pad_end(64, '-')) }
  var game = Mod(port, "game")
  game.publish("topic-0", "room again")
  game.check_next_outcome("room again")
}

fn main() {
  run_broker("64M", run_out_of_connections)
  run_broker("32M", run_mass_departure)
}
