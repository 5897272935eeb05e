// One event's passage through its editors, each of which gets a turn with a deadline.
import ./lineup { Lineup }
import ./name { Name }
import ./trail { AdjustError, Adjustments, FieldName, Fields, Trail }

pub type Answer =
  | pass
  | amend(set: Fields, adjust: Adjustments, remove: List<FieldName>)
  | cancel(reason: Text?)

// Whether every adjustment that an answer has can be made.
pub spec fn Answer.fits(self, trail: Trail) -> Bool {
  if self is :amend(_, adjust, _) { trail.can_adjust(adjust) } else { true }
}

// How an editor's turn ended.
pub type Verdict = passed | amended | canceled | late | left

pub data Cancellation { editor: Name, reason: Text? }
pub type AnswerError = too_late | not_your_turn

pub type Passage {
  pub readonly editors: Frozen<List<Name>>,
  pub readonly verdicts: List<Verdict> = [],  // one for each of the editors that has had its turn
  pub readonly trail: Trail,
  pub readonly cancellation: Cancellation? = none,
  pub readonly turn_length: Duration,
  pub readonly deadline: MonotonicTime,  // when the current turn ends
}
  claim @verdicts.size <= @editors.value.size
  claim @editors.value.all_distinct(editor => editor)

  // Only an editor whose amendment was taken has a change in the trail.
  claim every change in @trail.changes {
    any at in 0..@verdicts.size {
      @editors.value[at] == change.editor and @verdicts[at] == :amended
    }
  }

pub fn Passage.new(
  lineup: Lineup,
  fields: Fields,
  turn_length: Duration,
  now: MonotonicTime,
) -> Passage {
  claim result.editors.value == lineup.names() and result.verdicts.is_empty()
  claim identical(result.trail.original, fields) and result.trail.changes.is_empty()
  claim result.deadline == now + turn_length and result.cancellation is none
  claim result.turn_length == turn_length

  Passage {
    editors: Frozen.of(lineup.names()),
    trail: Trail(fields),
    turn_length,
    deadline: now + turn_length,
  }
}

// Returns the editor whose turn it is, or none once the event is settled.
pub fn Passage.current_editor(self) -> Name? {
  claim (result is none) == (@cancellation is not none or @verdicts.size >= @editors.value.size)
  claim if result is some(editor) { editor == @editors.value[@verdicts.size] }

  if @cancellation is none { @editors.value.get(@verdicts.size) } else { none }
}

pub fn Passage.answer(edit self, editor: Name, answer: Answer, now: MonotonicTime)
    fails AnswerError | AdjustError {
  // An answer is heard just if it comes in time from the next editor in line, and there's been no
  // cancel. It then counts, unless it has an adjustment that can't be made.
  spec is_heard = now < old @deadline
    and old @cancellation is none
    and (old @editors).value.get((old @verdicts).size) == editor
  claim (fails AnswerError(_)) == not is_heard
  claim succeeds == (is_heard and answer.fits(old @trail))
  claim if fails { identical(self, old self) }
  claim if succeeds { @has_taken(old self, editor, answer, now) }
  claim @trail.extends(old @trail, editor)

  if @answer_error(editor, now) is some(error) { fail error }
  verdict: Verdict = match answer {
    :pass => :passed
    :amend(set, adjust, remove) => {
      change_count = @trail.changes.size
      @trail.amend(editor, set, adjust, remove)
      if @trail.changes.size > change_count { :amended } else { :passed }
    }
    :cancel(reason) => {
      @cancellation = Cancellation { editor, reason }
      :canceled
    }
  }

  @verdicts.push(verdict)
  @restart_clock(now)
}

// Whether this is `earlier`, with just what an editor's answer asked for done in its name.
pub spec fn Passage.has_taken(
  self,
  earlier: Passage,
  editor: Name,
  answer: Answer,
  now: MonotonicTime,
) -> Bool {
  match answer {
    :pass => @has_ended_turn_unchanged(earlier, :passed, now)
    :amend(set, adjust, remove) => {
      is_change = earlier.trail.is_changed_by(set, adjust, remove)
      @has_ended_turn(earlier, if is_change { :amended } else { :passed }, now)
        and @trail.is_amended_from(earlier.trail, set, adjust, remove)
        and @trail.extends(earlier.trail, editor)
        and @trail.has_adjustments_since(earlier.trail, adjust)
        and @cancellation is none
    }
    :cancel(reason) => @has_ended_turn(earlier, :canceled, now)
      and identical(@trail, earlier.trail)
      and @cancellation == Cancellation { editor, reason }
      and @current_editor() is none
  }
}

// This reads the time itself, so that an answer is late even if `expire` hasn't been called yet.
fn Passage.answer_error(self, editor: Name, now: MonotonicTime) -> AnswerError? {
  if @current_editor() == editor {
    return if now < @deadline { none } else { :too_late }
  }

  was_late = @editors.value.find(editor) is some(at) and @verdicts.get(at) == :late
  if was_late { :too_late } else { :not_your_turn }
}

// Ends the current turn if its deadline has come. Returns whether it did.
pub fn Passage.expire(edit self, now: MonotonicTime) -> Bool {
  claim result == ((old self).current_editor() is not none and now >= old @deadline)
  claim if result {
    @has_ended_turn_unchanged(old self, :late, now)
  } else {
    identical(self, old self)
  }

  if @current_editor() is none or now < @deadline { return false }
  @verdicts.push(:late)
  @restart_clock(now)
  true
}

// Ends the current turn because its editor has left.
pub fn Passage.skip(edit self, now: MonotonicTime) {
  require @current_editor() is not none
  claim @has_ended_turn_unchanged(old self, :left, now)

  @verdicts.push(:left)
  @restart_clock(now)
}

// The turn has gone to the next editor in the same line, which gets the whole of its time.
pub spec fn Passage.has_ended_turn(
  self,
  earlier: Passage,
  verdict: Verdict,
  now: MonotonicTime,
) -> Bool {
  @editors == earlier.editors
    and @verdicts == earlier.verdicts + [verdict]
    and @turn_length == earlier.turn_length
    and @deadline == now + earlier.turn_length
}

pub spec fn Passage.has_ended_turn_unchanged(
  self,
  earlier: Passage,
  verdict: Verdict,
  now: MonotonicTime,
) -> Bool {
  @has_ended_turn(earlier, verdict, now)
    and identical(@trail, earlier.trail)
    and @cancellation is none
}

fn Passage.restart_clock(edit self, now: MonotonicTime) { @deadline = now + @turn_length }
