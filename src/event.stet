// A published event, and the messages that tell mods about it.
import ./name { Name }
import ./passage { Passage }
import ./protocol { Outcome, PastTurn, Turn }
import ./trail { FieldName, replayed }

pub data Event { id: Int, topic: Name, publisher: Name, passage: Passage }

// What the current editor is shown.
pub fn Event.turn(self) -> Turn {
  Turn {
    event: @id,
    topic: @topic,
    publisher: @publisher,
    fields: @passage.trail.fields,
    deadline_ms: @passage.turn_length.ms(),
  }
}

// What observers are shown.
pub fn Event.outcome(self) -> Outcome {
  claim every field: FieldName {
    result.fields.get(field) == replayed(result.original, result.trail, field)
  }

  claim identical(result.original, @passage.trail.original)

  var turns = List<PastTurn>()
  for at, verdict in @passage.verdicts {
    turns.push(PastTurn { editor: @passage.editors.value[at], verdict })
  }

  Outcome {
    event: @id,
    topic: @topic,
    publisher: @publisher,
    canceled: @passage.cancellation,
    original: @passage.trail.original,
    fields: @passage.trail.fields,
    trail: @passage.trail.changes,
    turns,
  }
}
