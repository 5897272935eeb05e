// Decides what there's memory for, and is the one way to change the broker.
import serving
import shared_state { Tx }
import tasks
import ./broker { Broker, Bus }
import ./name { Name }
import ./protocol { Request }

// Shares of the memory limit, for what the broker holds together with what its open events owe.
// Events are refused first, so that those that are open can still be amended. The rest is for
// connections, and for a table that doubles.
const new_work_percent = 56
const answer_percent = 60
const reply_percent = 64

// What it takes to build the largest outcome. It's counted as held, so that it's always free.
const working_room = 6 << 20

// While a report is built, it takes this many times its size.
const report_copies = 4

// From 75%, shared_state panics at any change that adds a row, whoever asked for it.
const max_memory_percent = 72

// What a line's place in an outbox takes. It varies from 60 to 155 bytes, as the queue grows.
const queued_size = 128
const page_size = 4096

fn is_past(percent: Int, more_bytes: Int = 0) -> Bool {
  owed = shared_state.read(Bus, bus => bus.debts.messages) * queued_size
  serving.lasts_past(percent, (owed + working_room + more_bytes) / page_size)
}

pub fn has_room_for(request: Request) -> Bool {
  if not request.needs_memory() { return true }

  percent = if request is :amend(_) | :cancel(_) { answer_percent } else { new_work_percent }
  reply_size = if request is :report { shared_state.read(Bus, bus => bus.report_size()) } else { 0 }
  is_free_below(percent, reply_size)
    and (reply_size == 0 or is_free_below(reply_percent, report_copies * reply_size))
}

// To make room, it cuts off mods that have stopped reading, from the furthest behind.
fn is_free_below(percent: Int, bytes: Int) -> Bool {
  while is_past(percent, bytes) {
    if furthest_behind() is some(mod) and is_stuck(mod) { cut_off(mod) } else { return false }
  }

  true
}

// Call this after a reply that nothing was set aside for. While memory is full, it waits for the
// mod to catch up, so that one that sends requests and reads no replies harms only itself.
pub fn wait_for_reader(mod: Name) {
  while is_past(reply_percent) and shared_state.read(Bus, bus => bus.outboxes.is_behind(mod)) {
    if is_stuck(mod) { return cut_off(mod) }
    if tasks.sleep(10ms) is not :woke { return }
  }
}

pub fn change<R: Owned, E>(f: fn(edit Broker, edit Tx) -> R fails E) -> R fails E {
  make_room()
  shared_state.change(Bus, f)
}

// This is the last resort, should the broker have misjudged what it needs.
fn make_room() {
  while serving.lasts_past(max_memory_percent, 0) and furthest_behind() is some(mod) {
    cut_off(mod)
  }
}

fn furthest_behind() -> Name? {
  shared_state.read(Bus, bus => bus.outboxes.furthest_behind())
}

fn is_stuck(mod: Name) -> Bool { shared_state.read(Bus, bus => bus.outboxes.is_stuck(mod)) }

fn cut_off(mod: Name) {
  shared_state.change(Bus, (bus, tx) => bus.cut_off(edit tx, mod))

  // What a change removes is only freed by the next one.
  shared_state.change(Bus, (_, _) => {})
}
