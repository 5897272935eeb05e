// event-bus --listen HOST:PORT
//
// A game event broker that lets mods amend or cancel an event in a declared order. README.md
// describes the protocol.

import cli
import net
import shared_state
import tasks
import server/listener
import ./background
import ./broker { Broker, Bus }
import ./memory
import ./outbox { Outboxes }
import ./passage { Passage }
import ./talk

// The broker's claims are on these functions, so no other code may go around them.
claim never uses Broker.handle except [talk.converse]
claim never uses Broker.answer except [Broker.handle]
claim never uses Passage.answer except [Broker.answer]
claim never uses Passage.skip except [Broker.pass_on]
claim never uses Broker.settle except [Broker.pass_on]
claim never uses Broker.announce except [Broker.settle]
claim never uses Outboxes.send except [Broker.tell, Broker.begin_turn, Broker.announce]

// No change is made before there's room for it, other than to make room.
claim never uses shared_state.change except [memory.change, memory.cut_off]

data Options is cli.Cli {
  listen: net.Address,  // where the game and its mods connect
}

// The exit code is 2 for a bad option, and 1 for any other failure.
fn main() {
  Options { listen: address } = cli.read<Options>("event-bus")
  with Bus = broker.new() {
    has_listened = listener.serve(
      address.host,
      address.port,
      talk.options,
      port => Console.line("listening on {address.line_with_port(port)}"),
      connection => talk.handle_connection(edit connection),
      talk.send_goodbye,
      background: background.run,
    )
    if not has_listened { tasks.quit(1) }
  }
}
