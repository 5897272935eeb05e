// When each open event's turn ends, in the order that the timer has to look at them.
import shared_state { PriorityQueue, Table, Tx, Visitor }
import tasks
import ./event { Event }

// Wakes when `next` has become earlier.
pub const moved_up: tasks.Notify = tasks.Notify.new()

// Each deadline is queued with its event. Nothing can be taken from the middle of the queue, so up
// to half of it may be for turns that have ended. The broker's open events tell which those are.
pub type Deadlines { queue: PriorityQueue<(MonotonicTime, Int)> = PriorityQueue() }

pub fn Deadlines.new() -> Deadlines { Deadlines {} }

pub fn Deadlines.visit_tables(edit self, edit visitor: Visitor) { @queue.visit(edit visitor) }

pub fn Deadlines.size(self) -> Size { @queue.size() }

// No turn ends before this.
pub fn Deadlines.next(self) -> MonotonicTime {
  (deadline, _) = @queue.first() else return MonotonicTime.distant_future()
  deadline
}

// Call this whenever an event has begun a turn, or has settled.
pub fn Deadlines.update(edit self, edit tx: Tx, open_events: Table<Int, Event>, id: Int) {
  if open_events.get(id)?.passage.deadline is some(deadline) {
    if deadline < @next() { tx.wake_all(moved_up) }
    @queue.push((deadline, id))
  }

  if @queue.size() > 2 * open_events.size() { @queue = queue_of(open_events) }
}

fn queue_of(open_events: Table<Int, Event>) -> PriorityQueue<(MonotonicTime, Int)> {
  var queue = PriorityQueue<(MonotonicTime, Int)>()
  open_events.each((id, event) => queue.push((event.passage.deadline, id)))
  queue
}

// Drops the turns at the front that have ended, and returns the event whose turn ends first.
pub fn Deadlines.skip_to_open_turn(edit self, open_events: Table<Int, Event>) -> Int? {
  while @queue.first() is some((deadline, id)) {
    if open_events.get(id)?.passage.deadline == deadline { return id }
    _ = @queue.pop()
  }

  none
}
