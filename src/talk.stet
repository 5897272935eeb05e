// Handles one mod's connection.
import json
import net
import shared_state
import tasks
import server/listener
import ./broker { Broker, Bus }
import ./memory
import ./name { Name }
import ./outbox
import ./protocol { Goodbye, GoodbyeReason, Message, Refusal, Request, max_line_size }

const batch_size = 64 << 10

// A mod whose socket takes nothing for this long has stopped reading.
const max_pause = 1s
const max_blocked_time = 30s

pub const options: listener.Options = listener.Options {
  read_timeout: 60s,
  shutdown_timeout: 6s,  // This covers the 5 s that `write_outbox` may take to finish.
  files_per_connection: 0,
  memory_per_connection: 4 * max_line_size,
}

// However its connection ends, a mod goes in two steps. It's out of its topics as soon as it's no
// longer heard, so that no event waits for it. It keeps its name and its outbox until its Session
// ends, which may be a few seconds later, so that its last messages can be written.
unique type Hearing { mod: Name } cleanup unsubscribe_all(mod)
unique type Session { mod: Name } cleanup leave(mod)

// No other task runs between these changes.
fn unsubscribe_all(mod: Name) {
  while memory.change((bus, tx) => bus.unsubscribe_some(edit tx, mod)) {}
}

fn leave(mod: Name) {
  // It's still in a topic only if the Hearing's cleanup panicked.
  if shared_state.read(Bus, bus => bus.has_subscriptions(mod)) { unsubscribe_all(mod) }
  memory.change((bus, _) => bus.leave(mod))
}

pub fn handle_connection(edit connection: listener.Connection) {
  // A bad line closes the connection, since the client may be speaking some other protocol.
  goodbye = converse(edit connection) catch json.Error(error) {
    Goodbye { reason: :bad_request, detail: error.public_message() }
  }

  connection.send(Message.goodbye(goodbye).line())
}

// Serves a mod until there's a reason to hang up on it.
fn converse(edit connection: listener.Connection) -> Goodbye {
  // A connection only acts as the mod whose name it was given.
  claim before Broker.handle(_, _, mod, request) {
    Broker.join(mod: mod) returned true
      and any protocol.parse_request(_) returned parsed { identical(parsed, request) }
  }

  connection.mark_idle()
  :hello(hello) = protocol.parse_request(connection.read_line(max_line_size))
    else return Goodbye { reason: :bad_request, detail: "the first message must be hello" }
  if not memory.change((bus, tx) => bus.join(edit tx, hello.name)) {
    return Goodbye { reason: :name_taken }
  }

  session = Session { mod: hello.name }
  connection.idle_timeout = forever  // An observer may only listen.

  // Writing has its own task, or a timely answer could sit unread behind a backlog and become late.
  socket = connection.socket
  tasks.cancel_when(
    () => read_until_cut_off(edit connection, session.mod),
    () => write_outbox(socket, session.mod),
  )

  Goodbye { reason: :too_slow }
}

fn read_until_cut_off(edit connection: listener.Connection, mod: Name) {
  _hearing = Hearing { mod }
  while not is_cut_off(mod) {
    connection.mark_idle()
    line =
      connection.read_line_or(max_line_size, outbox.mod_cut_off, () => is_cut_off(mod)) else return
    handle_request(mod, protocol.parse_request(line))
  }
}

fn is_cut_off(mod: Name) -> Bool { shared_state.read(Bus, bus => bus.outboxes.is_cut_off(mod)) }

// Once it's canceled, this has a few more seconds to send what's queued, so that a mod still gets
// the replies to its last requests.
fn write_outbox(socket: net.ConnId, mod: Name) {
  line_added = outbox.notify_for(mod)
  while line_added.wait_until(() => shared_state.read(Bus, bus => bus.outboxes.has_lines(mod))) {
    batch = memory.change((bus, _) => bus.take_batch(mod, batch_size))

    // Returning cancels the reader. If the mod has closed, that still has its last requests to
    // carry out, and then ends by itself.
    if as_cleanup(() => write_batch(socket, mod, batch.bytes())) is :sent | :closed { continue }

    // This may be the middle of a line, so no goodbye can follow.
    return Net.shutdown(socket)
  }
}

// Only the socket can tell that a mod is stuck. The age of its lines can't, since they also wait
// while the broker is busy, or while the mod works through a burst.
fn write_batch(socket: net.ConnId, mod: Name, batch: [u8]) -> Net.write {
  (end, sent) = net.write_counted(socket, batch, max_pause)
  if end is not :timed_out { return end }

  memory.change((bus, _) => bus.mark_stuck(mod))
  tasks.limit_waits(max_blocked_time - max_pause, () => Net.write(socket, batch[sent..]))
}

fn handle_request(mod: Name, request: Request) {
  need = memory.need_of(request)
  if not memory.make_room_for(need) { return refuse(mod, Refusal { reason: :out_of_memory }) }

  memory.change((bus, tx) => bus.handle(edit tx, mod, request)) catch refusal {
    return refuse(mod, refusal)
  }

  memory.pause_or_cut_off_sender(mod, need)
}

// Whatever the request would have needed, its refusal is only a short reply.
fn refuse(mod: Name, refusal: Refusal) {
  memory.change((bus, tx) => bus.tell(edit tx, mod, :refused(refusal)))
  memory.pause_or_cut_off_sender(mod, need: :reply)
}

pub fn send_goodbye(socket: net.Conn, end: listener.EndReason) {
  reason: GoodbyeReason = match end {
    :full => :full
    :idle => :timed_out
    :draining => :shutting_down
    :too_long => :line_too_long
    :stopped(_) | :closed | :aborted => return
  }

  _ = Net.write(socket, Message.goodbye(Goodbye { reason }).line())
}
