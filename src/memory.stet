// Decides what there's memory for, and is the one way to change the broker.
import serving
import shared_state { Tx }
import ./broker { Broker, Bus }
import ./protocol { Request }

// Shares of the memory limit, for what the broker holds together with what its open events owe.
// Events are refused first, so that those that are open can still be amended. The rest is for
// connections, and for a table that doubles.
const new_work_percent = 56
const amendment_percent = 60

// What it takes to build the largest outcome. It's counted as held, so that it's always free.
const working_room = 6 << 20

// From 75%, shared_state panics at any change that adds a row, whoever asked for it.
const max_memory_percent = 72

// What a line's place in an outbox takes. It varies from 60 to 155 bytes, as the queue grows.
const queued_size = 128
const page_size = 4096

fn is_past(percent: Int) -> Bool {
  owed = shared_state.read(Bus, bus => bus.debts.messages) * queued_size
  serving.lasts_past(percent, (owed + working_room) / page_size)
}

pub fn has_room_for(request: Request) -> Bool {
  if not request.needs_memory() { return true }
  not is_past(if request is :amend(_) { amendment_percent } else { new_work_percent })
}

pub fn change<R: Owned, E>(f: fn(edit Broker, edit Tx) -> R fails E) -> R fails E {
  make_room()
  shared_state.change(Bus, f)
}

fn make_room() {
  while serving.lasts_past(max_memory_percent, 0) {
    if not shared_state.change(Bus, (bus, tx) => bus.cut_off_furthest_behind(edit tx)) { return }
  }
}
