// What each connected mod has yet to be sent. Only a mod's own writer uses its socket, so a slow
// reader delays nobody else.
import shared_state { Queue, Table, Tx, Visitor }
import tasks
import ./name { Name }

// While there's memory to spare, a mod is cut off only when it's past both limits, since one change
// can queue a burst of any size before even a fast reader gets to run.
const max_backlog = 16 << 20
const max_lag = 5s

// A mod with no more than this unread isn't what's filling memory.
const harmless_backlog = 64 << 10
const harmless_line_count = 256

const line_added = tasks.Notify.new()
pub const mod_cut_off: tasks.Notify = tasks.Notify.new()

// Wakes when there's something new in a mod's outbox.
pub fn notify_for(mod: Name) -> tasks.Notify { line_added.derive_from_text(mod) }

// A line is frozen so that all of its receivers share one copy.
data Queued { line: Frozen<Text>, since: MonotonicTime }

type Outbox {
  queue: Queue<Queued> = Queue(),
  taken: Int = 0,          // the bytes of the first line that the writer has had
  backlog: Int = 0,        // the bytes that it has yet to take
  is_stuck: Bool = false,  // whether the mod has stopped reading the last batch
  is_cut_off: Bool = false,
}

fn Outbox.is_too_far_behind(self, now: MonotonicTime) -> Bool {
  @backlog > max_backlog and @queue.first() is some(oldest) and now - oldest.since > max_lag
}

fn Outbox.is_behind(self) -> Bool {
  not @is_cut_off and (@backlog > harmless_backlog or @queue.size() > harmless_line_count)
}

pub type Outboxes { by_mod: Table<Name, Outbox> = Table() }

pub fn Outboxes.new() -> Outboxes { Outboxes {} }

pub fn Outboxes.visit_tables(edit self, edit visitor: Visitor) {
  @by_mod.visit_with_rows(edit visitor, (outbox, inner) => outbox.queue.visit(edit inner))
}

pub fn Outboxes.open(edit self, mod: Name) { @by_mod.put(mod, Outbox {}) }

pub fn Outboxes.close(edit self, mod: Name) { @by_mod.remove(mod) }

// Does nothing if the mod isn't connected.
pub fn Outboxes.send(edit self, edit tx: Tx, mod: Name, line: Frozen<Text>) {
  edit outbox = @by_mod.get_to_edit(mod) else return
  if outbox.is_cut_off { return }

  outbox.queue.push_back(Queued { line, since: Clock.monotonic() })
  outbox.backlog += line.value.size
  tx.wake_all(notify_for(mod))
}

pub fn Outboxes.cut_off_slow_mods(edit self, edit tx: Tx) {
  now = Clock.monotonic()
  for mod in @by_mod.keys_where((_, outbox) => outbox.is_too_far_behind(now)) {
    @cut_off(edit tx, mod)
  }
}

// Returns the mod with the most unread, unless it has too little to matter.
pub fn Outboxes.furthest_behind(self) -> Name? {
  behind = @by_mod.keys_where((_, outbox) => outbox.is_behind())
  behind.max_by(mod => @by_mod.at(mod).backlog)
}

// A line that has been begun is kept, so that the goodbye can follow a whole one.
pub fn Outboxes.cut_off(edit self, edit tx: Tx, mod: Name) {
  outbox = @by_mod.at(mod)
  var rest = Outbox { taken: outbox.taken, is_cut_off: true }
  if outbox.taken > 0 and outbox.queue.first() is some(begun) {
    rest.backlog = begun.line.value.size - outbox.taken
    rest.queue.push_back(begun)
  }

  @by_mod.put(mod, rest)
  tx.wake_all(mod_cut_off)
}

pub fn Outboxes.has_lines(self, mod: Name) -> Bool { not @by_mod.at(mod).queue.is_empty() }

pub fn Outboxes.is_behind(self, mod: Name) -> Bool { @by_mod.at(mod).is_behind() }

pub fn Outboxes.is_stuck(self, mod: Name) -> Bool { @by_mod.at(mod).is_stuck }

// It lasts until the next batch is taken.
pub fn Outboxes.mark_stuck(edit self, mod: Name) { @by_mod.at_to_edit(mod).is_stuck = true }

pub fn Outboxes.is_cut_off(self, mod: Name) -> Bool { @by_mod.at(mod).is_cut_off }

// Takes the next `size` bytes at most, which may end partway through a line. Every writer holds its
// batch at once, so none may have a copy of a long line. A batch is frozen because only then does
// it count as the broker's memory, and not its connection's.
pub fn Outboxes.take_batch(edit self, mod: Name, size: Size) -> Frozen<List<u8>> {
  claim result.value.size <= size

  edit outbox = @by_mod.at_to_edit(mod)
  var batch = List<u8>()
  batch.reserve_exact(min(size, outbox.backlog))
  while batch.size < size and outbox.queue.first() is some(queued) {
    line = queued.line.value.bytes
    end = min(line.size, outbox.taken + size - batch.size)
    batch.extend(line[outbox.taken..end])
    outbox.taken = if end < line.size { end } else { 0 }
    if outbox.taken == 0 { outbox.queue.pop_front() }
  }

  outbox.backlog -= batch.size
  outbox.is_stuck = false
  Frozen.of(batch)
}
