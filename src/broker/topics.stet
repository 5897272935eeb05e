// Who edits and observes each topic, and the order that its editors run in.
part of broker

const max_subscriptions = 1024  // for each mod
const max_editors = 256         // for each topic

// A change copies each topic that it edits, and there may be no room to copy all of a mod's.
const topics_per_change = 64

// A kind of event. It has a row only while it has subscribers.
type Topic { lineup: Lineup = Lineup(), observers: Set<Name> = Set() }

spec fn Broker.editors_of(self, topic: Name) -> [Frozen<Editor>] {
  found = @topics.get(topic) else return []
  found.lineup.editors
}

fn Broker.subscribe(edit self, edit tx: Tx, mod: Name, request: Subscribe) {
  // What a mod declares is what its topic's order honors, and no other editor is lost.
  claim if succeeds and request.role == :editor {
    others = (old self).editors_of(request.topic).filter(other => other.name != mod)
    is_permutation(@editors_of(request.topic), others + [Frozen.of(declared_by(mod, request))])
  }

  claim if fails Refusal { reason: :circular, .. } { Lineup.declare failed _ }
  claim before Lineup.declare(lineup, editor) {
    identical(lineup.editors, (old self).editors_of(request.topic))
      and identical(editor, declared_by(mod, request))
  }

  // An observer changes no order, unless that was due to be refreshed.
  claim if succeeds { not @is_stale(request.topic) }
  claim if request.role == :observer {
    is_permutation(@editors_of(request.topic), (old self).editors_of(request.topic))
  }

  claim every topic: Name {
    is_placed = topic == request.topic and (request.role == :editor or (old self).is_stale(topic))
    is_placed or identical(@editors_of(topic), (old self).editors_of(topic))
  }

  edit subscriptions = @mods.at_to_edit(mod).subscriptions
  _ = subscriptions.get_or_insert(
    Subscription { topic: request.topic, role: request.role },
    @last_event,
  )
  if subscriptions.size > max_subscriptions { fail Refusal { reason: :too_many_subscriptions } }

  edit topic = @topics.get_or_insert(request.topic, Topic {})
  match request.role {
    :observer => if topic.observers.add(mod) { @debts.add_observers(request.topic, 1) }
    :editor => {
      editor = Editor {
        name: mod,
        before: Set.of(request.before),
        after: Set.of(request.after),
        priority: request.priority,
      }

      topic.lineup.declare(editor) catch circle {
        fail Refusal { reason: :circular, circle: circle.editors.map(one => one.name) }
      }
    }
  }

  @refresh(request.topic)
  editors = @topics.at(request.topic).lineup.names()
  if editors.size > max_editors { fail Refusal { reason: :too_many_editors } }
  @tell(edit tx, mod, :subscribed(Subscribed { topic: request.topic, editors }))
}

spec fn declared_by(mod: Name, request: Subscribe) -> Editor {
  Editor {
    name: mod,
    before: Set.of(request.before),
    after: Set.of(request.after),
    priority: request.priority,
  }
}

fn Broker.unsubscribe(edit self, edit tx: Tx, mod: Name, subscription: Subscription) {
  // Every other editor keeps its place.
  claim every topic: Name {
    editors = (old self).editors_of(topic)
    is_withdrawn = subscription == Subscription { topic, role: :editor }
      and (old @mods).at(mod).subscriptions.has(subscription)
    identical(
      @editors_of(topic),
      if is_withdrawn { editors.filter(editor => editor.name != mod) } else { editors },
    )
  }

  if @mods.at_to_edit(mod).subscriptions.swap_remove(subscription) is none { return }

  edit topic = @topics.at_to_edit(subscription.topic)
  match subscription.role {
    :observer => {
      topic.observers.swap_remove(mod)
      @debts.add_observers(subscription.topic, -1)
    }
    :editor => {
      topic.lineup.withdraw(mod)
      @departures += 1
      tx.wake_all(editor_left)
    }
  }

  if topic.observers.is_empty() and topic.lineup.editors.is_empty() {
    @topics.remove(subscription.topic)
  }
}

pub fn Broker.has_subscriptions(self, mod: Name) -> Bool {
  @mods.get(mod) is some(found) and not found.subscriptions.is_empty()
}

// Takes a departing mod out of as many topics as one change has room for, and returns whether it
// has more. The events that were waiting for it are left to `rescue`.
pub fn Broker.unsubscribe_some(edit self, edit tx: Tx, mod: Name) -> Bool {
  claim before Broker.unsubscribe(_, _, leaver, _) { leaver == mod }

  subscriptions = @mods.at(mod).subscriptions.keys()
  for subscription in subscriptions.first_items(topics_per_change) {
    @unsubscribe(edit tx, mod, subscription)
  }

  subscriptions.size > topics_per_change
}

// Whether a mod still has the editor's subscription that it had when an event was published.
fn Broker.is_editor_of(self, mod: Name, event: Event) -> Bool {
  subscription = Subscription { topic: event.topic, role: :editor }
  @mods.get(mod)?.subscriptions.get(subscription) is some(since) and since < event.id
}

fn Broker.is_stale(self, topic: Name) -> Bool { @topics.get(topic)?.lineup.is_stale == true }

// Places a topic's editors afresh, if a departure has called for that. Call it before their order
// is shown to a mod, or given to an event.
fn Broker.refresh(edit self, topic: Name) {
  claim @has_only_refreshed(old self, topic)

  if @is_stale(topic) { @topics.at_to_edit(topic).lineup.refresh() }
}

// Whether the topics are as they were earlier, except that this one is no longer stale.
spec fn Broker.has_only_refreshed(self, earlier: Broker, topic: Name) -> Bool {
  not @is_stale(topic)
    and is_permutation(@editors_of(topic), earlier.editors_of(topic))
    and every other: Name {
      is_refreshed = other == topic and earlier.is_stale(topic)
      is_refreshed or identical(@topics.get(other), earlier.topics.get(other))
    }
}
