// What each connected mod has yet to be sent. Only a mod's own writer uses its socket, so a slow
// reader delays nobody else.
import shared_state { Queue, Table, Tx, Visitor }
import tasks
import ./name { Name }

// While there's memory to spare, a mod is cut off only when it's past both limits, since one change
// can queue a burst of any size before even a fast reader gets to run.
const max_backlog = 16 << 20
const max_lag = 5s

// A mod with no more than this unread isn't what's filling memory.
const harmless_backlog = 64 << 10
const harmless_line_count = 256

const line_added = tasks.Notify.new()
pub const mod_cut_off: tasks.Notify = tasks.Notify.new()

// Wakes when there's something new in a mod's outbox.
pub fn notify_for(mod: Name) -> tasks.Notify { line_added.derive_from_text(mod) }

// A line is frozen so that all of its receivers share one copy.
data Queued { line: Frozen<Text>, since: MonotonicTime }

type Outbox {
  queue: Queue<Queued> = Queue(),
  taken: Int = 0,          // the bytes of the first line that the writer has had
  backlog: Int = 0,        // the bytes that it has yet to take
  is_stuck: Bool = false,  // whether the mod has stopped reading the last batch
  is_cut_off: Bool = false,
}

fn Outbox.is_too_far_behind(self, now: MonotonicTime) -> Bool {
  @backlog > max_backlog and @queue.first() is some(oldest) and now - oldest.since > max_lag
}

fn Outbox.is_behind(self) -> Bool {
  not @is_cut_off and (@backlog > harmless_backlog or @queue.size() > harmless_line_count)
}

pub type Outboxes { by_mod: Table<Name, Outbox> = Table() }

pub fn Outboxes.new() -> Outboxes { Outboxes {} }

pub fn Outboxes.visit_tables(edit self, edit visitor: Visitor) {
  @by_mod.visit_with_rows(edit visitor, (outbox, inner) => outbox.queue.visit(edit inner))
}

pub fn Outboxes.open(edit self, mod: Name) { @by_mod.put(mod, Outbox {}) }

pub fn Outboxes.close(edit self, mod: Name) { @by_mod.remove(mod) }

// Does nothing if the mod isn't connected.
pub fn Outboxes.send(edit self, edit tx: Tx, mod: Name, line: Frozen<Text>) {
  edit outbox = @by_mod.get_to_edit(mod) else return
  if outbox.is_cut_off { return }

  outbox.queue.push_back(Queued { line, since: Clock.monotonic() })
  outbox.backlog += line.value.size
  tx.wake_all(notify_for(mod))
}

pub fn Outboxes.cut_off_slow_mods(edit self, edit tx: Tx) {
  now = Clock.monotonic()
  for mod in @by_mod.keys_where((_, outbox) => outbox.is_too_far_behind(now)) {
    @cut_off(edit tx, mod)
  }
}

// Returns the mod with the most unread, unless it has too little to matter.
pub fn Outboxes.furthest_behind(self) -> Name? {
  behind = @by_mod.keys_where((_, outbox) => outbox.is_behind())
  behind.max_by(mod => @by_mod.at(mod).backlog)
}

// A line that has been begun is kept, so that the goodbye can follow a whole one.
pub fn Outboxes.cut_off(edit self, edit tx: Tx, mod: Name) {
  outbox = @by_mod.at(mod)
  var rest = Outbox { taken: outbox.taken, is_cut_off: true }
  if outbox.taken > 0 and outbox.queue.first() is some(begun) {
    rest.backlog = begun.line.value.size - outbox.taken
    rest.queue.push_back(begun)
  }

  @by_mod.put(mod, rest)
  tx.wake_all(mod_cut_off)
}

pub fn Outboxes.has_lines(self, mod: Name) -> Bool { not @by_mod.at(mod).queue.is_empty() }

pub fn Outboxes.is_behind(self, mod: Name) -> Bool { @by_mod.at(mod).is_behind() }

pub fn Outboxes.is_stuck(self, mod: Name) -> Bool { @by_mod.at(mod).is_stuck }

// It lasts until the next batch is taken.
pub fn Outboxes.mark_stuck(edit self, mod: Name) { @by_mod.at_to_edit(mod).is_stuck = true }

pub fn Outboxes.is_cut_off(self, mod: Name) -> Bool { @by_mod.at(mod).is_cut_off }

// What a writer sends in one go. Every writer holds one at once, so a long line is never copied.
// Short ones are joined in a Frozen, since only then do they count as the broker's memory.
pub type Batch { text: Frozen<Text>, start: Int, end: Int }

pub fn Batch.bytes(self) -> [u8] { @text.value.bytes[@start..@end] }

// Takes up to `size` bytes, which are either whole lines or part of one.
pub fn Outboxes.take_batch(edit self, mod: Name, size: Size) -> Batch {
  claim result.end - result.start <= size

  edit outbox = @by_mod.at_to_edit(mod)
  can_join = outbox.taken == 0 and outbox.queue.size() != 1 and outbox.next_line_fits(size)
  batch = if can_join { outbox.take_lines(size) } else { outbox.take_part_of_line(size) }
  outbox.backlog -= batch.end - batch.start
  outbox.is_stuck = false
  batch
}

fn Outbox.next_line_fits(self, size: Int) -> Bool {
  @queue.first() is some(next) and next.line.value.size <= size
}

fn Outbox.take_lines(edit self, size: Size) -> Batch {
  var text = ""
  text.reserve(min(size, @backlog))
  while @next_line_fits(size - text.size) and @queue.pop_front() is some(queued) {
    text.add(queued.line.value)
  }

  Batch { start: 0, end: text.size, text: Frozen.of(text) }
}

fn Outbox.take_part_of_line(edit self, size: Size) -> Batch {
  text = @queue.first()?.line else Frozen.of("")
  batch = Batch { text, start: @taken, end: min(@taken + size, text.value.size) }
  @taken = if batch.end < text.value.size { batch.end } else { 0 }
  if @taken == 0 { @queue.pop_front() }
  batch
}
