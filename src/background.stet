// Moves events on when their editors are late or have left, and cuts off mods that have fallen too
// far behind. Each event gets a change of its own, since one change to thousands of them would
// stall the broker, and might not fit in memory.
import shared_state
import tasks
import ./broker { Bus }
import ./deadlines
import ./memory

pub fn run() {
  _ = tasks.all(enforce_deadlines, skip_departed_editors, cut_off_slow_mods)
}

fn enforce_deadlines() {
  while not tasks.is_canceled() {
    due = next_deadline()
    time_left = due - Clock.monotonic()
    if not deadlines.moved_up.wait_until(time_left, () => next_deadline() < due) {
      keep_trying(() => memory.change((bus, tx) => bus.expire_turn(edit tx)))
    }
  }
}

fn next_deadline() -> MonotonicTime { shared_state.read(Bus, bus => bus.next_deadline()) }

fn skip_departed_editors() {
  var seen = 0
  while not tasks.is_canceled() and broker.editor_left.wait_until(() => departures() > seen) {
    seen = departures()
    for id in shared_state.read(Bus, bus => bus.abandoned_events()) {
      keep_trying(() => memory.change((bus, tx) => bus.rescue(edit tx, id)))
    }
  }
}

fn departures() -> Int { shared_state.read(Bus, bus => bus.departures) }

fn cut_off_slow_mods() {
  while tasks.sleep(1s) is :woke {
    keep_trying(() => memory.change((bus, tx) => bus.cut_off_slow_mods(edit tx)))
  }
}

// A change panics while memory is short, and outside `isolated` that would end the process.
fn keep_trying(change: concurrent fn()) {
  while tasks.yield_now() {
    return tasks.isolated(change) catch why {
      Log.line("couldn't do background work: {why}")
      _ = tasks.sleep(1s)
      continue
    }
  }
}
