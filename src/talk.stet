// Handles one mod's connection.
import json
import net
import shared_state
import server/listener
import ./broker { Bus }
import ./name { Name }
import ./protocol { Goodbye, GoodbyeReason, Message, max_line_size }

pub const options: listener.Options = listener.Options {
  read_timeout: 60s,
  shutdown_timeout: 4s,
  files_per_connection: 0,
  memory_per_connection: 4 * max_line_size,
}

// However a connection ends, its Session is dropped, and so the mod leaves.
unique type Session { mod: Name } cleanup leave(mod)

fn leave(mod: Name) { shared_state.change(Bus, (bus, _) => bus.leave(mod)) }

pub fn handle_connection(edit connection: listener.Connection) {
  // A bad line closes the connection, since the client may be speaking some other protocol.
  goodbye = converse(edit connection) catch json.Error(error) {
    Goodbye { reason: :bad_request, detail: error.public_message() }
  }

  connection.send(Message.goodbye(goodbye).line())
}

// Serves a mod until there's a reason to hang up on it.
fn converse(edit connection: listener.Connection) -> Goodbye {
  connection.mark_idle()
  :hello(hello) = protocol.parse_request(connection.read_line(max_line_size))
  if not shared_state.change(Bus, (bus, _) => bus.join(hello.name)) {
    return Goodbye { reason: :name_taken }
  }

  _session = Session { mod: hello.name }
  connection.send(Message.ok.line())
  connection.idle_timeout = forever  // An observer may only listen.
  connection.mark_idle()
  _ = protocol.parse_request(connection.read_line(max_line_size))
  Goodbye { reason: :bad_request, detail: "hello was already sent" }
}

pub fn send_goodbye(socket: net.Conn, end: listener.EndReason) {
  reason: GoodbyeReason = match end {
    :full => :full
    :idle => :timed_out
    :draining => :shutting_down
    :too_long => :line_too_long
    :stopped(_) | :closed | :aborted => return
  }

  _ = Net.write(socket, Message.goodbye(Goodbye { reason }).line())
}
