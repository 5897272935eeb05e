// What each connected mod has yet to be sent. Only a mod's own writer uses its socket, so a slow
// reader delays nobody else.
import shared_state { Queue, Table, Tx, Visitor }
import tasks
import ./name { Name }

// While there's memory to spare, a mod is cut off only when it's past both limits, since one change
// can queue a burst of any size before even a fast reader gets to run.
const max_backlog = 16 << 20
const max_lag = 5s

// A mod with no more than this unread isn't what's filling memory.
const harmless_backlog = 64 << 10

const line_added = tasks.Notify.new()
pub const mod_cut_off: tasks.Notify = tasks.Notify.new()

// Wakes when there's something new in a mod's outbox.
pub fn notify_for(mod: Name) -> tasks.Notify { line_added.derive_from_text(mod) }

// A line is frozen so that all of its receivers share one copy.
data Queued { line: Frozen<Text>, since: MonotonicTime }

type Outbox { queue: Queue<Queued> = Queue(), backlog: Int = 0, is_cut_off: Bool = false }

fn Outbox.is_too_far_behind(self, now: MonotonicTime) -> Bool {
  @backlog > max_backlog and @queue.first() is some(oldest) and now - oldest.since > max_lag
}

pub type Outboxes { by_mod: Table<Name, Outbox> = Table() }

pub fn Outboxes.new() -> Outboxes { Outboxes {} }

pub fn Outboxes.visit_tables(edit self, edit visitor: Visitor) {
  @by_mod.visit_with_rows(edit visitor, (outbox, inner) => outbox.queue.visit(edit inner))
}

pub fn Outboxes.open(edit self, mod: Name) { @by_mod.put(mod, Outbox {}) }

pub fn Outboxes.close(edit self, mod: Name) { @by_mod.remove(mod) }

// Does nothing if the mod isn't connected.
pub fn Outboxes.send(edit self, edit tx: Tx, mod: Name, line: Frozen<Text>) {
  edit outbox = @by_mod.get_to_edit(mod) else return
  if outbox.is_cut_off { return }

  outbox.queue.push_back(Queued { line, since: Clock.monotonic() })
  outbox.backlog += line.value.size
  tx.wake_all(notify_for(mod))
}

pub fn Outboxes.cut_off_slow_mods(edit self, edit tx: Tx) {
  now = Clock.monotonic()
  for mod in @by_mod.keys_where((_, outbox) => outbox.is_too_far_behind(now)) {
    @cut_off(edit tx, mod)
  }
}

// Cuts off the mod with the most unread. Returns false if none has enough to matter.
pub fn Outboxes.cut_off_furthest_behind(edit self, edit tx: Tx) -> Bool {
  behind = @by_mod.keys_where((_, outbox) => outbox.backlog > harmless_backlog)
  furthest = behind.max_by(mod => @by_mod.at(mod).backlog) else return false
  @cut_off(edit tx, furthest)
  true
}

fn Outboxes.cut_off(edit self, edit tx: Tx, mod: Name) {
  @by_mod.put(mod, Outbox { is_cut_off: true })
  tx.wake_all(mod_cut_off)
}

pub fn Outboxes.has_lines(self, mod: Name) -> Bool { not @by_mod.at(mod).queue.is_empty() }

pub fn Outboxes.is_cut_off(self, mod: Name) -> Bool { @by_mod.at(mod).is_cut_off }

// Takes the oldest lines, until they reach `size` bytes.
pub fn Outboxes.take_batch(edit self, mod: Name, size: Int) -> Text {
  edit outbox = @by_mod.at_to_edit(mod)
  var batch = ""
  while batch.size < size and outbox.queue.pop_front() is some(queued) {
    batch.add(queued.line.value)
  }

  outbox.backlog -= batch.size
  batch
}
