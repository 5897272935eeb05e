// A published event, and the messages that tell mods about it.
import ./debts { Debt }
import ./name { Name }
import ./passage { Passage }
import ./protocol { Outcome, PastTurn, Turn }
import ./trail { FieldName, replayed }

pub data Event {
  id: Int,
  topic: Name,
  publisher: Name,
  passage: Box<Passage>,  // It's boxed, so the table of events takes little more when it doubles.
  debt: Debt = Debt {},
  last_turn: Frozen<Text>? = none,
}

// Editors that are shown the same fields share one line, so a turn that follows a late or departed
// editor's takes no more than its place in an outbox.
pub fn Event.share_turn(edit self, take line: Text) -> Frozen<Text> {
  claim result.value == old line

  if @last_turn is some(last) and last.value == line { return last }
  shared = Frozen.of(line)
  @last_turn = shared
  shared
}

// What the current editor is shown.
pub fn Event.turn(self) -> Turn {
  // The editor sees the event as the editors before it left it, and is told how long it has.
  claim every field: FieldName {
    result.fields.get(field) == replayed(@passage.trail.original, @passage.trail.changes, field)
  }

  claim result.event == @id and result.topic == @topic and result.publisher == @publisher
  claim result.deadline_ms == @passage.turn_length.ms()

  Turn {
    event: @id,
    topic: @topic,
    publisher: @publisher,
    fields: @passage.trail.fields,
    deadline_ms: @passage.turn_length.ms(),
  }
}

// What observers are shown.
pub fn Event.outcome(self) -> Outcome {
  claim every field: FieldName {
    result.fields.get(field) == replayed(result.original, result.trail, field)
  }

  claim every change in result.trail { change.follows_from_by() }

  // Nothing that the editors did is left out, and nothing is added.
  claim identical(result.original, @passage.trail.original)
  claim result.trail == @passage.trail.changes and result.canceled == @passage.cancellation
  claim result.turns.size == @passage.verdicts.size
  claim every at, past in result.turns {
    past.editor == @passage.editors.value[at] and past.verdict == @passage.verdicts[at]
  }

  claim result.event == @id and result.topic == @topic and result.publisher == @publisher

  // No observer is shown a change by an editor that was late, or that passed, canceled or left.
  claim every past in result.turns, change in result.trail {
    if past.editor == change.editor { past.verdict == :amended }
  }

  var turns = List<PastTurn>()
  for at, verdict in @passage.verdicts {
    turns.push(PastTurn { editor: @passage.editors.value[at], verdict })
  }

  Outcome {
    event: @id,
    topic: @topic,
    publisher: @publisher,
    canceled: @passage.cancellation,
    original: @passage.trail.original,
    fields: @passage.trail.fields,
    trail: @passage.trail.changes,
    turns,
  }
}
