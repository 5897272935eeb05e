// What the scripts use to start the built broker, and to play its mods on real sockets.
import exec
import json
import net
import settings
import tasks
import server/listener

pub const max_open_events = 1024  // for each publisher

// The text of the largest events. It leaves a request just enough of its 64 KiB for the rest.
pub const largest_text: Text = "x".repeat(65_400)

pub fn message(kind: Str) -> json.Writer { json.object().put("type", kind) }

pub fn publish_request(topic: Str, fields: Str, deadline_ms: Int = 60_000) -> json.Writer {
  message("publish").put("topic", topic).put("deadline_ms", deadline_ms).raw("fields", fields)
}

pub fn pass_request(event: Int) -> json.Writer { message("pass").put("event", event) }

// Most of the scripts' events have this one field.
pub fn text_field(text: Str) -> Text { json.object().put("text", text).finish() }

pub fn line_of(take request: json.Writer) -> Text { request.finish() + "\n" }

// A client that does one thing at a time, so it doesn't read while it's blocked on a write.
pub unique type Mod { name: Text, pub socket: net.Conn, pub connection: listener.Connection }

pub fn Mod.new(port: net.Port, name: Str) -> Mod {
  var mod = say_hello(port, name)
  _ = mod.next("ok")
  mod
}

pub fn say_hello(port: net.Port, name: Str) -> Mod {
  socket = net.connect("127.0.0.1", port)
  connection = listener.wrap_outgoing(socket.id(), 60s)
  var mod = Mod { name, socket, connection }
  mod.send(message("hello").put("name", name))
  mod
}

pub fn Mod.send(edit self, take request: json.Writer) {
  @connection.send(line_of(request))
  @connection.flush()
}

// Skips to the next message of this kind.
pub fn Mod.next(edit self, kind: Str) -> json.Doc {
  loop {
    received = json.parse(@connection.read_line(8 << 20))
    if received.at("type").text() == kind { return received }
    if received.at("reason").opt_text() is some(reason) { panic("the broker said {reason}") }
  }
}

pub fn Mod.subscribe(edit self, topic: Str, role: Str, after: List<Text> = [], priority: Int = 0) {
  @send(
    message("subscribe")
      .put("topic", topic)
      .put("role", role)
      .put("after", after)
      .put("priority", priority)
  )
  _ = @next("subscribed")
}

pub fn Mod.publish(edit self, topic: Str, text: Str, deadline_ms: Int = 60_000) {
  @send(publish_request(topic, text_field(text), deadline_ms))
}

pub fn Mod.append_to_next_event(edit self, suffix: Str) {
  turn = @next("turn")
  text = turn.at("fields").at("text").text() + suffix
  @send(message("amend").put("event", turn.at("event").int()).raw("set", text_field(text)))
}

pub fn Mod.check_next_outcome(edit self, text: Str) { check_outcome(@next("outcome"), text) }

pub fn check_outcome(outcome: json.Doc, text: Str) {
  if outcome.at("fields").at("text").text() != text { panic("an outcome is wrong") }
}

// What a mod that reads all that it's sent does with a turn. One that rewrites sets the text to its
// own name, padded to the same length.
pub type Manner = silent | passes | rewrites

// Handles the mod's next message, and returns it. It panics if the broker says goodbye.
pub fn Mod.play_one(edit self, manner: Manner) -> List<u8> {
  line = @connection.read_line(8 << 20)
  if line.starts_with(`{"type":"goodbye"`) { panic("{@name} was told {line.utf8_lossy()}") }
  if manner == :silent or not line.starts_with(`{"type":"turn"`) { return line }

  turn = json.parse(line)
  answer =
    message(if manner == :passes { "pass" } else { "amend" }).put("event", turn.at("event").int())
  @send(
    if manner == :passes {
      answer
    } else {
      answer.raw("set", text_field(@name.pad_end(turn.at("fields").at("text").text().size)))
    }
  )

  line
}

// Has some mods read and answer while `work` runs. It panics if one loses its connection.
pub fn while_playing<R, E>(take mods: List<Mod>, manner: Manner, work: fn() -> R fails E) -> R {
  if mods.is_empty() { return work() }

  var players = mods
  tasks.cancel_when_with(edit players, work, all => tasks.each(edit all, (_, mod) => {
    mod.connection.idle_timeout = forever
    loop {
      _ = mod.play_one(manner) catch _ {
        if tasks.is_canceled() { return }
        panic("{mod.name} lost its connection")
      }
    }
  }))
}

// Connects some mods, which all subscribe to hits.
pub fn join_hits(port: net.Port, prefix: Str, count: Int, role: Str) -> List<Mod> {
  List.filled_by(count, i => {
    var mod = Mod(port, "{prefix}{i}")
    mod.subscribe("hit", role)
    mod
  })
}

pub fn wait_until_dropped(port: net.Port, name: Str) {
  for _ in 0..100 {
    var probe = say_hello(port, name)
    if probe.connection.read_line(256).utf8_lossy() == `{"type":"ok"}` { return }
    _ = tasks.sleep(250ms)
  }

  panic("a mod that reads nothing was never dropped")
}

// It allows 10 s more, for a busy machine.
pub fn check_in_time<E>(due: Duration, work: fn() fails E) {
  result = tasks.within(due + 10s, () => work() catch e {
    if not tasks.is_canceled() { fail e }
  })

  if result is :cut_short(_) { panic("an event was held up past its deadlines") }
}

pub fn run_broker<E>(memory: Setting, scenario: fn(net.Port) fails E) {
  program = Env.get("PROGRAM") else panic("PROGRAM isn't set")
  port = settings.port("PORT") else panic("PORT isn't set")
  command = exec.any_program(program, ["--listen", "127.0.0.1:{port}"])
  limit = exec.EnvVar { name: "STET_MEMORY", value: memory }
  :started(server) = exec.start(command, exec.Start {
    output: :pipe,
    error: :pipe,
    settings: [limit],
  }) else panic("the server didn't start")

  if Exec.stream(server, :output)?.next() is none { panic("the server didn't start") }

  log = Exec.stream(server, :error) else panic("the server has no log")
  tasks.cancel_when(() => scenario(port), () => watch_for_panics(log))
  if exec.stop(server, :term, 10s) is not :exited(0) { panic("the server didn't stop cleanly") }
}

// A panic costs some mod its connection, or some event its deadline, so no input may cause one.
fn watch_for_panics(log: net.ConnId) {
  var lines = listener.wrap_outgoing(log, forever)
  loop {
    line = (lines.read_line(1 << 20) catch _ { return }).utf8_lossy()
    Log.line("the broker logged {line}")
    if line.contains("task stopped") { panic("the broker panicked") }
  }
}
