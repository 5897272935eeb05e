// The background task that moves an event on when its editor's time is up.
import shared_state
import tasks
import ./broker { Bus }

pub fn enforce_deadlines() {
  while not tasks.is_canceled() {
    due = next_deadline()
    has_sooner =
      broker.deadline_moved_up.wait_until(due - Clock.monotonic(), () => next_deadline() < due)
    if has_sooner or tasks.is_canceled() { continue }

    // A change panics while memory is short, and outside `isolated` that would end the process.
    tasks.isolated(
      () => shared_state.change(Bus, (bus, tx) => bus.expire_turn(edit tx))
    ) catch why {
      Log.line("couldn't end a late turn: {why}")
      _ = tasks.sleep(1s)
    }
  }
}

fn next_deadline() -> MonotonicTime { shared_state.read(Bus, bus => bus.next_deadline()) }
