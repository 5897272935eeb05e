// The state that all connections share. A change runs on a draft, so one that fails or panics
// leaves the broker as it was.
import shared_state { SharedState, Table, Visitor }
import ./name { Name }

pub shared port Bus = SharedState<Broker>

pub type Broker { mods: Table<Name, Mod> = Table() }

// A mod that is connected.
type Mod {}

fn Broker.visit_tables(edit self, edit visitor: Visitor) { @mods.visit(edit visitor) }

pub fn new() -> SharedState<Broker> { shared_state.new(Broker {}, Broker.visit_tables) }

// Returns false if a connected mod already has the name.
pub fn Broker.join(edit self, mod: Name) -> Bool {
  if @mods.has(mod) { return false }
  @mods.put(mod, Mod {})
  true
}

pub fn Broker.leave(edit self, mod: Name) { @mods.remove(mod) }
