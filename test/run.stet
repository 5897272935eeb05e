// Runs the built broker on real sockets, at the largest sizes that it allows.
import exec
import json
import net
import settings
import tasks
import server/listener

// A client that does one thing at a time, so it doesn't read while it's blocked on a write.
unique type Mod { socket: net.Conn, connection: listener.Connection }

fn Mod.new(port: net.Port, name: Str) -> Mod {
  var mod = say_hello(port, name)
  _ = mod.next("ok")
  mod
}

fn say_hello(port: net.Port, name: Str) -> Mod {
  socket = net.connect("127.0.0.1", port)
  connection = listener.wrap_outgoing(socket.id(), 60s)
  var mod = Mod { socket, connection }
  mod.send(message("hello").put("name", name))
  mod
}

fn message(kind: Str) -> json.Writer { json.object().put("type", kind) }

fn Mod.send(edit self, take request: json.Writer) {
  @connection.send(request.finish() + "\n")
  @connection.flush()
}

// Skips to the next message of this kind.
fn Mod.next(edit self, kind: Str) -> json.Doc {
  loop {
    received = json.parse(@connection.read_line(8 << 20))
    if received.at("type").text() == kind { return received }
    if received.at("reason").opt_text() is some(reason) { panic("the broker said {reason}") }
  }
}

fn Mod.subscribe(edit self, topic: Str, role: Str, after: List<Text> = [], priority: Int = 0) {
  @send(
    message("subscribe")
      .put("topic", topic)
      .put("role", role)
      .put("after", after)
      .put("priority", priority)
  )
  _ = @next("subscribed")
}

fn Mod.publish(edit self, topic: Str, text: Str, deadline_ms: Int = 60_000) {
  @send(
    message("publish")
      .put("topic", topic)
      .put("deadline_ms", deadline_ms)
      .raw("fields", fields(text))
  )
}

fn fields(text: Str) -> Text { json.object().put("text", text).finish() }

fn Mod.append_to_next_event(edit self, suffix: Str) {
  turn = @next("turn")
  text = turn.at("fields").at("text").text() + suffix
  @send(message("amend").put("event", turn.at("event").int()).raw("set", fields(text)))
}

fn Mod.check_next_outcome(edit self, text: Str) {
  if @next("outcome").at("fields").at("text").text() != text { panic("an outcome is wrong") }
}

// Each editor follows the 64 whose names come next, so they have to run in reverse.
fn run_longest_line_of_editors(port: net.Port) {
  var editors = List<Mod>(), game = Mod(port, "game"), wanted = ""
  for i in 0..256 {
    editors.push(Mod(port, "mod-{i.zero_pad(3)}"))
    editors[i].subscribe(
      "hit",
      "editor",
      List.filled_by(64, gap => "mod-{(i + gap + 1).zero_pad(3)}"),
    )
  }

  game.publish("hit", "")
  for i in reverse 0..256 {
    editors[i].append_to_next_event(" {i}")
    wanted.add(" {i}")
  }

  game.check_next_outcome(wanted)

  // Every editor then crashes, while as many of the largest events as can be open wait for them.
  text = "x".repeat(65_400)
  for _ in 0..1024 { game.publish("hit", text) }
  editors.clear()
  for _ in 0..1024 { game.check_next_outcome(text) }
}

// Half of 256 editors have high priorities and follow the other half, which turns that half's order
// around. Once they've crashed, it goes by priority again.
fn run_most_overruled_priorities(port: net.Port) {
  var lasting = List<Mod>(), crashing = List<Mod>(), game = Mod(port, "game")
  for i in 0..128 {
    lasting.push(Mod(port, "mod-{i.zero_pad(3)}"))
    lasting[i].subscribe("hit", "editor", priority: i - 1000)
    crashing.push(Mod(port, "crash-{i}"))
    after: List<Text> = List.filled_by(min(i + 1, 64), gap => "mod-{(i - gap).zero_pad(3)}")
    crashing[i].subscribe("hit", "editor", after, priority: 1000 - i)
  }

  game.publish("hit", "")
  lasting[0].send(message("cancel").put("event", lasting[0].next("turn").at("event").int()))
  game.check_next_outcome("")

  crashing.clear()
  for i in 0..128 { wait_until_dropped(port, "crash-{i}") }
  game.publish("hit", "")
  var wanted = ""
  for i in reverse 0..128 {
    lasting[i].append_to_next_event(" {i}")
    wanted.add(" {i}")
  }

  game.check_next_outcome(wanted)
}

// An object that has the same JSON value in each of 16 fields.
fn stats(value: Str) -> Text {
  var object = json.object()
  for i in 0..16 { object = object.raw("stat-{i}", value) }
  object.finish()
}

// 255 editors build on 16 numbers with all 40 decimals, and the last discards their work. That's
// 4096 changes, in a trail of nearly 1 MiB.
fn run_tallest_stack(port: net.Port) {
  var editors = List<Mod>(), game = Mod(port, "game")
  for i in 0..256 {
    editors.push(Mod(port, "mod-{i.zero_pad(3)}"))
    editors[i].subscribe("hit", "editor")
  }

  nines = "9".repeat(40)
  add_one = json.object()
    .raw("times", "0.{nines}")
    .raw("plus", "0.{nines}")
    .put("places", 9)
    .raw("min", "0.{nines}")
    .raw("max", "999999999999999.{nines}")
    .finish()

  for event in 1..=3 {
    game.send(
      message("publish")
        .put("topic", "hit")
        .put("deadline_ms", 60_000)
        .raw("fields", stats("100000000000000"))
    )
    for i in 0..256 {
      if editors[i].next("turn").at("fields").json() != stats("{100_000_000_000_000 + i}") {
        panic("a turn is wrong")
      }

      amend = message("amend").put("event", event)
      editors[i].send(
        if i < 255 { amend.raw("adjust", stats(add_one)) } else { amend.raw("set", stats("50")) }
      )
    }

    if game.next("outcome").at("trail").items().count() != 4096 { panic("a trail is wrong") }
  }

  game.send(message("report"))
  overwriters =
    game.next("report").at("conflicts").list(f: conflict => conflict.at("overwriter").text())
  if overwriters != List.filled(255, "mod-255") { panic("the report is wrong") }
}

// As many of the largest events as can be open, while one observer reads nothing.
fn run_largest_burst(port: net.Port) {
  text = "x".repeat(65_400)
  var mods: List<Mod> = [Mod(port, "shop"), Mod(port, "haggler"), Mod(port, "hud")]
  var stuck = Mod(port, "stuck")
  stuck.subscribe("price", "observer")
  mods[1].subscribe("price", "editor")
  mods[2].subscribe("price", "observer")

  for _ in 0..1024 { mods[0].publish("price", text) }
  tasks.each(edit mods, (i, mod) => {
    for _ in 0..1024 {
      if i == 1 { mod.append_to_next_event("!") } else { mod.check_next_outcome(text + "!") }
    }
  })
}

// Memory fills with events that wait for an editor, which then crashes.
fn run_out_of_memory(port: net.Port) {
  text = "x".repeat(65_400)
  var editors: List<Mod> = [Mod(port, "first"), Mod(port, "second")], game = Mod(port, "game")
  for edit editor in editors { editor.subscribe("hit", "editor") }

  var accepted = 0
  loop {
    game.publish("hit", text)
    reply = game.connection.read_line(256)
    if reply.contains("out_of_memory") { break }
    if not reply.contains("published") { panic("memory never ran out") }
    accepted += 1
  }

  // The next editor is sent them all at once, and each answer has to count while the rest are
  // unread.
  _ = editors.remove(0)
  for _ in 0..accepted {
    editors[0].send(message("pass").put("event", editors[0].next("turn").at("event").int()))
    game.check_next_outcome(text)
  }

  _ = Mod(port, "first")
  game.publish("price", text)
  game.check_next_outcome(text)
}

// Each editor that hangs is sent a copy of every event, and together those wouldn't fit in memory.
fn run_hung_editors(port: net.Port) {
  text = "x".repeat(65_400)
  var editors = List<Mod>(), game = Mod(port, "game")
  for i in 0..8 {
    editors.push(Mod(port, "hung-{i}"))
    editors[i].subscribe("hit", "editor")
  }

  for _ in 0..300 { game.publish("hit", text, deadline_ms: 500) }
  check_in_time(8 * 500ms, () => {
    for _ in 0..300 { game.check_next_outcome(text) }
  })
}

// It allows 10 s more, for a busy machine.
fn check_in_time<E>(due: Duration, work: fn() fails E) {
  result = tasks.within(due + 10s, () => work() catch e {
    if not tasks.is_canceled() { fail e }
  })

  if result is :cut_short(_) { panic("an event was held up past its deadlines") }
}

// Whatever `pile_up` leaves unread, the mods of other topics carry on, and a new one can join.
fn run_beside_bystanders<E>(port: net.Port, pile_up: fn(net.Port) fails E) {
  var shop = Mod(port, "shop"), haggler = Mod(port, "haggler")
  haggler.subscribe("price", "editor")
  shop.publish("price", "answered")
  answered = haggler.next("turn").at("event").int()
  shop.publish("price", "ignored", deadline_ms: 2000)
  _ = haggler.next("turn")

  // This one is behind too, but by less.
  var hud = Mod(port, "hud")
  news = "x".repeat(65_400)
  for _ in 0..20 { hud.publish("news", news) }

  pile_up(port)
  for _ in 0..20 { hud.check_next_outcome(news) }
  check_in_time(2s, () => shop.check_next_outcome("ignored"))
  haggler.send(message("pass").put("event", answered))
  shop.check_next_outcome("answered")
  _ = Mod(port, "newcomer")
}

// Requests that are served however short memory is, and whose replies wouldn't all fit.
fn pile_up_replies(port: net.Port) {
  flood = Mod(port, "flood")
  requests = (message("pass").put("event", 0).finish() + "\n").repeat(1000)
  socket = flood.socket.id()

  // Its writes may succeed, fail or block once it's dropped, so they don't tell us when that is.
  tasks.cancel_when(
    () => wait_until_dropped(port, "flood"),
    () => {
      for _ in 0..3000 {
        if Net.write(socket, requests) is not :sent { break }
      }

      _ = tasks.sleep(forever)
    },
  )
}

fn wait_until_dropped(port: net.Port, name: Str) {
  for _ in 0..100 {
    var probe = say_hello(port, name)
    if probe.connection.read_line(256).utf8_lossy() == `{"type":"ok"}` { return }
    _ = tasks.sleep(250ms)
  }

  panic("a mod that reads nothing was never dropped")
}

// Outcomes until no more events are taken, and then replies on top.
fn pile_up_outcomes(port: net.Port) {
  var stuck = Mod(port, "stuck"), game = Mod(port, "game")
  stuck.subscribe("hit", "observer")
  text = "x".repeat(65_400)
  for _ in 0..1000 {
    game.publish("hit", text)
    if game.connection.read_line(256).contains("out_of_memory") { break }
    game.check_next_outcome(text)
  }

  pile_up_replies(port)
}

// Mods connect until one is turned away, which mustn't cost any other its place.
fn run_out_of_connections(port: net.Port) {
  var mods = List<Mod>()
  loop {
    var mod = say_hello(port, "mod-{mods.size}")
    reply = mod.connection.read_line(256).utf8_lossy()
    if reply == `{"type":"goodbye","reason":"full"}` { break }
    if reply != `{"type":"ok"}` { panic("the broker said {reply}") }
    mods.push(mod)
    if mods.size > 512 { panic("the broker never filled up") }
  }

  if mods.size < 64 { panic("only {mods.size} mods fit") }
  for edit mod in mods { mod.subscribe("hit", "observer") }
  mods[0].publish("hit", "full house")
  for edit mod in mods { mod.check_next_outcome("full house") }
}

fn run_broker<E>(memory: Setting, scenario: fn(net.Port) fails E) {
  program = Env.get("PROGRAM") else panic("PROGRAM isn't set")
  port = settings.port("PORT") else panic("PORT isn't set")
  command = exec.any_program(program, ["--listen", "127.0.0.1:{port}"])
  limit = exec.EnvVar { name: "STET_MEMORY", value: memory }
  :started(server) = exec.start(command, exec.Start {
    output: :pipe,
    error: :pipe,
    settings: [limit],
  }) else panic("the server didn't start")

  if Exec.stream(server, :output)?.next() is none { panic("the server didn't start") }

  log = Exec.stream(server, :error) else panic("the server has no log")
  tasks.cancel_when(() => scenario(port), () => watch_for_panics(log))
  if exec.stop(server, :term, 10s) is not :exited(0) { panic("the server didn't stop cleanly") }
}

// A panic costs some mod its connection, or some event its deadline, so no input may cause one.
fn watch_for_panics(log: net.ConnId) {
  var lines = listener.wrap_outgoing(log, forever)
  loop {
    line = (lines.read_line(1 << 20) catch _ { return }).utf8_lossy()
    Log.line("the broker logged {line}")
    if line.contains("task stopped") { panic("the broker panicked") }
  }
}

fn main() {
  run_broker("1G", run_longest_line_of_editors)
  run_broker("1G", run_most_overruled_priorities)
  run_broker("1G", run_tallest_stack)
  run_broker("1G", run_largest_burst)
  run_broker("128M", run_out_of_memory)
  run_broker("64M", port => run_beside_bystanders(port, pile_up_replies))
  run_broker("128M", port => run_beside_bystanders(port, pile_up_outcomes))
  run_broker("128M", port => run_beside_bystanders(port, run_hung_editors))
  run_broker("64M", run_out_of_connections)
}
