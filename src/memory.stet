// The one way to change the broker. It keeps unread messages from taking the memory that a change
// needs.
import serving
import shared_state { Tx }
import ./broker { Broker, Bus }

// Requests that add data are refused from 70%, but turns and replies still pile up for a mod that
// doesn't read. From 75%, shared_state panics at any change that adds a row, whoever asked for it.
const max_memory_percent = 72

pub fn change<R: Owned, E>(f: fn(edit Broker, edit Tx) -> R fails E) -> R fails E {
  make_room()
  shared_state.change(Bus, f)
}

fn make_room() {
  while serving.lasts_past(max_memory_percent, 0) {
    if not shared_state.change(Bus, (bus, tx) => bus.cut_off_furthest_behind(edit tx)) { return }
  }
}
