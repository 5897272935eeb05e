// The state that all connections share. A change runs on a draft, so one that fails or panics
// leaves the broker as it was.
import shared_state { SharedState, Table, Tx, Visitor }
import ./name { Name }
import ./order { Editor, Lineup }
import ./outbox { Outboxes }
import ./protocol { Message, Refusal, Request, Subscribe, Subscribed, Subscription }

pub shared port Bus = SharedState<Broker>

pub type Broker {
  pub outboxes: Outboxes = Outboxes(),
  mods: Table<Name, Mod> = Table(),
  topics: Table<Name, Topic> = Table(),
}

// A mod that is connected.
type Mod { subscriptions: Set<Subscription> = Set() }

// A kind of event. It has a row only while it has subscribers.
type Topic { lineup: Lineup = Lineup(), observers: Set<Name> = Set() }

fn Broker.visit_tables(edit self, edit visitor: Visitor) {
  @outboxes.visit_tables(edit visitor)
  @mods.visit(edit visitor)
  @topics.visit(edit visitor)
}

pub fn new() -> SharedState<Broker> { shared_state.new(Broker {}, Broker.visit_tables) }

// Returns false if a connected mod already has the name.
pub fn Broker.join(edit self, edit tx: Tx, mod: Name) -> Bool {
  if @mods.has(mod) { return false }
  @mods.put(mod, Mod {})
  @outboxes.open(mod)
  @tell(edit tx, mod, :ok)
  true
}

pub fn Broker.leave(edit self, mod: Name) {
  subscriptions = (@mods.get(mod) else return).subscriptions.keys()
  for subscription in subscriptions { @unsubscribe(mod, subscription) }
  @mods.remove(mod)
  @outboxes.close(mod)
}

// Carries out a request, and queues its reply ahead of any other message that it causes.
pub fn Broker.handle(edit self, edit tx: Tx, mod: Name, request: Request) fails Refusal {
  match request {
    :hello(_) => fail Refusal { reason: :already_named }
    :subscribe(subscribe) => @subscribe(edit tx, mod, subscribe)
    :unsubscribe(subscription) => {
      @tell(edit tx, mod, :ok)
      @unsubscribe(mod, subscription)
    }
  }
}

pub fn Broker.tell(edit self, edit tx: Tx, mod: Name, message: Message) {
  @outboxes.send(edit tx, mod, Frozen.of(message.line()))
}

fn Broker.subscribe(edit self, edit tx: Tx, mod: Name, request: Subscribe) {
  @mods.at_to_edit(mod).subscriptions.add(Subscription { topic: request.topic, role: request.role })
  edit topic = @topics.get_or_insert(request.topic, Topic {})
  match request.role {
    :observer => topic.observers.add(mod)
    :editor => {
      editor = Editor { name: mod, before: Set.of(request.before), after: Set.of(request.after) }
      topic.lineup.declare(editor) catch circle {
        fail Refusal { reason: :circular, circle: circle.editors.map(one => one.name) }
      }
    }
  }

  editors = topic.lineup.names()
  @tell(edit tx, mod, :subscribed(Subscribed { topic: request.topic, editors }))
}

fn Broker.unsubscribe(edit self, mod: Name, subscription: Subscription) {
  if not @mods.at_to_edit(mod).subscriptions.swap_remove(subscription) { return }

  edit topic = @topics.at_to_edit(subscription.topic)
  match subscription.role {
    :observer => topic.observers.swap_remove(mod)
    :editor => topic.lineup.withdraw(mod)
  }

  if topic.observers.is_empty() and topic.lineup.editors.is_empty() {
    @topics.remove(subscription.topic)
  }
}
