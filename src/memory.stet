// Decides what each request needs of memory, and makes room for it, as README.md's table of memory
// says. It's also the one way to change the broker.
import serving
import shared_state { Tx }
import tasks
import ./broker { Broker, Bus }
import ./name { Name }
import ./protocol { Request }

// Shares of the memory limit, for what the broker holds together with what its open events owe.
// Events are refused first, so that those that are open can still be amended. The rest is for
// connections, and for a table that doubles.
const new_work_percent = 56
const answer_percent = 60
const reply_percent = 64

// From 75%, shared_state panics at any change that adds a row, whoever asked for it.
const max_memory_percent = 72

const max_short_reason_size = 256

// While a report is built, it takes this many times its size.
const report_copies = 4

// What it takes to build the largest outcome. It's counted as held, so that it's always free.
const working_room = 6 << 20

// What a line's place in an outbox takes. It varies from 60 to 155 bytes, as the queue grows.
const queued_size = 128
const page_size = 4096

// What a request needs memory for.
pub type Need =
  | new_work  // an event or a subscription
  | report    // a reply that may take megabytes
  | answer    // more data in an event that's already open
  | reply     // only a short reply, of which a mod can ask for any number
  | nothing   // A turn ends only once, and that lets the broker free memory.

pub fn need_of(request: Request) -> Need {
  match request {
    :publish(_) | :subscribe(_) => :new_work
    :report => :report
    :amend(_) => :answer
    :cancel(cancel) if (cancel.reason?.size else 0) > max_short_reason_size => :answer
    :hello(_) | :unsubscribe(_) => :reply
    :pass(_) | :cancel(_) => :nothing
  }
}

// Call this before a request, which has to be refused if it returns false. Either way, it may
// have cut off mods that are stuck.
pub fn make_room_for(need: Need) -> Bool {
  claim if need is :reply | :nothing { result }

  match need {
    :new_work => cut_off_stuck_mods(until_percent: new_work_percent)
    :report => make_room_for_report()
    :answer => cut_off_stuck_mods(until_percent: answer_percent)
    :reply | :nothing => true
  }
}

fn make_room_for_report() -> Bool {
  size = shared_state.read(Bus, bus => bus.report_size())
  if not cut_off_stuck_mods(until_percent: new_work_percent, more_bytes: size) { return false }

  // An empty one takes nothing to build, so it's spared a second look at memory.
  size == 0 or cut_off_stuck_mods(until_percent: reply_percent, more_bytes: report_copies * size)
}

// Call this once a request's reply is queued. It's inline so that the other requests don't pay for
// a call that may wait.
pub inline fn pause_or_cut_off_sender(mod: Name, need: Need) {
  if need == :reply { wait_for_or_cut_off(mod) }
}

// A short reply can't be refused. So while memory is full, its mod isn't read from until it catches
// up, and one that sends requests and reads no replies harms only itself.
fn wait_for_or_cut_off(mod: Name) {
  while is_past(reply_percent) and is_behind(mod) {
    if is_stuck(mod) { return cut_off(mod) }
    if tasks.sleep(10ms) is not :woke { return }
  }
}

pub fn change<R: Owned, E>(f: fn(edit Broker, edit Tx) -> R fails E) -> R fails E {
  cut_off_mods_as_last_resort()
  shared_state.change(Bus, f)
}

// Cuts off the mod that's furthest behind, for as long as that one is stuck and `more_bytes` don't
// fit. Returns whether they then do.
fn cut_off_stuck_mods(until_percent: Int, more_bytes: Int = 0) -> Bool {
  while is_past(until_percent, more_bytes) {
    if furthest_behind() is some(mod) and is_stuck(mod) { cut_off(mod) } else { return false }
  }

  true
}

// Should the broker have misjudged what it needs, even a mod that's reading is cut off.
fn cut_off_mods_as_last_resort() {
  while serving.lasts_past(max_memory_percent, 0) and furthest_behind() is some(mod) {
    cut_off(mod)
  }
}

fn cut_off(mod: Name) {
  shared_state.change(Bus, (bus, tx) => bus.cut_off(edit tx, mod))

  // What a change removes is only freed by the next one.
  shared_state.change(Bus, (_, _) => {})
}

fn is_past(percent: Int, more_bytes: Int = 0) -> Bool {
  owed = shared_state.read(Bus, bus => bus.debts.messages) * queued_size
  serving.lasts_past(percent, (owed + working_room + more_bytes) / page_size)
}

fn furthest_behind() -> Name? {
  shared_state.read(Bus, bus => bus.outboxes.furthest_behind())
}

fn is_behind(mod: Name) -> Bool { shared_state.read(Bus, bus => bus.outboxes.is_behind(mod)) }

fn is_stuck(mod: Name) -> Bool { shared_state.read(Bus, bus => bus.outboxes.is_stuck(mod)) }
