// Handles one mod's connection.
import json
import net
import shared_state
import server/config
import server/listener
import ./broker { Bus }
import ./name { Name }
import ./outbox
import ./protocol { Goodbye, GoodbyeReason, Message, Refusal, Request, max_line_size }

const batch_size = 64 << 10
const max_unread_input = 16 << 20

pub const options: listener.Options = listener.Options {
  read_timeout: 60s,
  shutdown_timeout: 4s,
  files_per_connection: 0,
  memory_per_connection: 4 * max_line_size,
}

// However a connection ends, its Session is dropped, and so the mod leaves.
unique type Session { mod: Name } cleanup leave(mod)

fn leave(mod: Name) {
  shared_state.change(Bus, (bus, tx) => bus.leave(edit tx, mod))
}

pub fn handle_connection(edit connection: listener.Connection) {
  // A bad line closes the connection, since the client may be speaking some other protocol.
  goodbye = converse(edit connection) catch json.Error(error) {
    Goodbye { reason: :bad_request, detail: error.public_message() }
  }

  connection.send(Message.goodbye(goodbye).line())
}

// Serves a mod until there's a reason to hang up on it.
fn converse(edit connection: listener.Connection) -> Goodbye {
  connection.mark_idle()
  :hello(hello) = protocol.parse_request(connection.read_line(max_line_size))
    else return Goodbye { reason: :bad_request, detail: "the first message must be hello" }
  if not shared_state.change(Bus, (bus, tx) => bus.join(edit tx, hello.name)) {
    return Goodbye { reason: :name_taken }
  }

  session = Session { mod: hello.name }
  connection.idle_timeout = forever  // An observer may only listen.
  loop {
    if not send_batch(edit connection, session.mod) { return Goodbye { reason: :too_slow } }

    connection.mark_idle()
    line = connection.read_line_or(
      max_line_size,
      outbox.notify_for(session.mod),
      () => shared_state.read(Bus, bus => bus.outboxes.has_news(session.mod)),
    ) else continue

    handle_request(session.mod, protocol.parse_request(line))
  }
}

// Sends the front of a mod's outbox. Returns false if the mod has been cut off.
fn send_batch(edit connection: listener.Connection, mod: Name) -> Bool {
  // One request is read per batch. So once requests pile up, a batch is one line, or an editor
  // could be sent turns faster than its answers are read.
  size = if connection.buffered_size() > batch_size { 1 } else { batch_size }
  batch = shared_state.change(Bus, (bus, _) => bus.outboxes.take_batch(mod, size)) else return false

  // A mod may be blocked writing to us, so a plain send could leave each waiting for the other.
  connection.send_while_reading(batch, max_unread_input)
  true
}

fn handle_request(mod: Name, request: Request) {
  if request.needs_memory() and not config.has_memory_for_growth() {
    return refuse(mod, Refusal { reason: :out_of_memory })
  }

  shared_state.change(Bus, (bus, tx) => bus.handle(edit tx, mod, request)) catch refusal {
    refuse(mod, refusal)
  }
}

fn refuse(mod: Name, refusal: Refusal) {
  shared_state.change(Bus, (bus, tx) => bus.tell(edit tx, mod, :refused(refusal)))
}

pub fn send_goodbye(socket: net.Conn, end: listener.EndReason) {
  reason: GoodbyeReason = match end {
    :full => :full
    :idle => :timed_out
    :draining => :shutting_down
    :too_long => :line_too_long
    :stopped(_) | :closed | :aborted => return
  }

  _ = Net.write(socket, Message.goodbye(Goodbye { reason }).line())
}
