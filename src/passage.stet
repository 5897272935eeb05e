// One event's passage through its editors, each of which gets a turn with a deadline.
import ./name { Name }
import ./order { Lineup }
import ./trail { FieldName, Fields, Trail }

pub type Answer = pass | amend(set: Fields, remove: List<FieldName>) | cancel(reason: Text?)

// How an editor's turn ended.
pub type Verdict = passed | amended | canceled | late | left

pub data Cancellation { editor: Name, reason: Text? }
pub type AnswerError = too_late | not_your_turn

pub type Passage {
  pub readonly editors: Frozen<List<Name>>,
  pub readonly verdicts: List<Verdict> = [],  // one for each of the editors that has had its turn
  pub readonly trail: Trail,
  pub readonly cancellation: Cancellation? = none,
  pub readonly turn_length: Duration,
  pub readonly deadline: MonotonicTime,  // when the current turn ends
}

pub fn Passage.new(
  lineup: Lineup,
  fields: Fields,
  turn_length: Duration,
  now: MonotonicTime,
) -> Passage {
  claim result.editors.value == lineup.names() and result.verdicts.is_empty()
  claim identical(result.trail.original, fields) and result.trail.changes.is_empty()
  claim result.deadline == now + turn_length and result.cancellation is none

  Passage {
    editors: Frozen.of(lineup.names()),
    trail: Trail(fields),
    turn_length,
    deadline: now + turn_length,
  }
}

// Returns the editor whose turn it is, or none once the event is settled.
pub fn Passage.current_editor(self) -> Name? {
  if @cancellation is none { @editors.value.get(@verdicts.size) } else { none }
}

pub fn Passage.answer(edit self, editor: Name, answer: Answer, now: MonotonicTime)
    fails AnswerError {
  // An answer counts just if it comes in time from the next editor in line, and there's been no
  // cancel.
  claim succeeds
    == (now < old @deadline
      and old @cancellation is none
      and (old @editors).value.get((old @verdicts).size) == editor)
  claim if fails { identical(self, old self) }
  claim if succeeds { @has_moved_on_from(old self, now) }
  claim @trail.extends(old @trail, editor)

  if @answer_error(editor, now) is some(error) { fail error }
  verdict: Verdict = match answer {
    :pass => :passed
    :amend(set, remove) => {
      change_count = @trail.changes.size
      @trail.amend(editor, set, remove)
      if @trail.changes.size > change_count { :amended } else { :passed }
    }
    :cancel(reason) => {
      @cancellation = Cancellation { editor, reason }
      :canceled
    }
  }

  @end_turn(verdict, now)
}

// This reads the time itself, so that an answer is late even if `expire` hasn't been called yet.
fn Passage.answer_error(self, editor: Name, now: MonotonicTime) -> AnswerError? {
  if @current_editor() == editor {
    return if now < @deadline { none } else { :too_late }
  }

  was_late = @editors.value.find(editor) is some(at) and @verdicts.get(at) == :late
  if was_late { :too_late } else { :not_your_turn }
}

// Ends the current turn if its deadline has come. Returns whether it did.
pub fn Passage.expire(edit self, now: MonotonicTime) -> Bool {
  claim result == ((old self).current_editor() is not none and now >= old @deadline)
  claim if result { @has_moved_on_from(old self, now) } else { identical(self, old self) }
  claim identical(@trail, old @trail) and @cancellation == old @cancellation

  if @current_editor() is none or now < @deadline { return false }
  @end_turn(:late, now)
  true
}

// Ends the current turn because its editor has left.
pub fn Passage.skip(edit self, now: MonotonicTime) {
  require @current_editor() is not none
  claim @has_moved_on_from(old self, now)
  claim identical(@trail, old @trail) and @cancellation == old @cancellation

  @end_turn(:left, now)
}

// The turn has gone to the next editor in the same line, which gets the whole of its time.
pub spec fn Passage.has_moved_on_from(self, earlier: Passage, now: MonotonicTime) -> Bool {
  @editors == earlier.editors
    and @verdicts.size == earlier.verdicts.size + 1
    and @deadline == now + earlier.turn_length
}

fn Passage.end_turn(edit self, verdict: Verdict, now: MonotonicTime) {
  @verdicts.push(verdict)
  @deadline = now + @turn_length
}
