// Counts how often one mod overwrites another's change, to find those that keep doing it.
import shared_state { KeyQueue, Table, Visitor }
import ./name { Name }
import ./trail { Change, FieldName }

// A rivalry is a conflict once it has shown in this many events.
const min_events = 3

const max_rivalries = 4096
const max_fields = 16

data Rivalry { topic: Name, overwriter: Name, overwritten: Name }

// `fields` are those that were overwritten most recently.
pub data Conflict {
  topic: Name,
  overwriter: Name,
  overwritten: Name,
  events: Int,
  fields: List<FieldName>,
}

// The editor of the last of these changes to a field.
spec fn last_editor(changes: [Change], field: FieldName) -> Name? {
  last = changes.last() else return none
  if last.field == field { last.editor } else { last_editor(changes[..changes.size - 1], field) }
}

// Whether one event's trail has the one mod change a field straight after the other did.
spec fn Rivalry.shows_in(self, topic: Name, changes: [Change]) -> Bool {
  @topic == topic and @overwriter != @overwritten and any at, change in changes {
    change.editor == @overwriter and last_editor(changes[..at], change.field) == @overwritten
  }
}

pub type Tally {
  by_rivalry: Table<Rivalry, Conflict> = Table(),
  stalest_first: KeyQueue<Rivalry> = KeyQueue(),
}
  claim every rivalry: Rivalry {
    if @by_rivalry.get(rivalry) is some(conflict) {
      conflict.rivalry() == rivalry and conflict.events >= 1
    }
  }

spec fn Conflict.rivalry(self) -> Rivalry {
  Rivalry { topic: @topic, overwriter: @overwriter, overwritten: @overwritten }
}

// How many events a rivalry has shown in since it was last forgotten.
spec fn Tally.events_of(self, rivalry: Rivalry) -> Int { @by_rivalry.get(rivalry)?.events else 0 }

pub fn Tally.new() -> Tally { Tally {} }

pub fn Tally.visit_tables(edit self, edit visitor: Visitor) {
  @by_rivalry.visit(edit visitor)
  @stalest_first.visit(edit visitor)
}

// Counts the overwrites in one event's trail, and returns the conflicts that are new.
pub fn Tally.record(edit self, topic: Name, changes: [Change]) -> List<Conflict> {
  // An event counts once against each mod that overwrote another, and against nobody else.
  claim every rivalry: Rivalry {
    is_forgotten = not @by_rivalry.has(rivalry)
    is_forgotten
      or @events_of(rivalry)
        == (old self).events_of(rivalry) + Int(rivalry.shows_in(topic, changes))
  }

  // No pair is forgotten while there's room for it.
  claim every rivalry: Rivalry {
    is_known = (old @by_rivalry).has(rivalry) or rivalry.shows_in(topic, changes)
    not is_known or @by_rivalry.has(rivalry) or @stalest_first.size() >= 4096
  }

  // A conflict is new just when it shows for the third time.
  claim every rivalry: Rivalry {
    result.count(conflict => conflict.rivalry() == rivalry)
      == Int(rivalry.shows_in(topic, changes) and (old self).events_of(rivalry) == 2)
  }

  var found = List<Conflict>()
  shown = overwrites(topic, changes)
  for rivalry, fields in shown {
    invariant every one: Rivalry {
      is_counted = shown.has(one) and not _rest.has(one)
      @events_of(one) == (old self).events_of(one) + Int(is_counted)
        and found.count(conflict => conflict.rivalry() == one)
          == Int(is_counted and (old self).events_of(one) == 2)
    }

    Rivalry { overwriter, overwritten, .. } = rivalry
    edit conflict = @by_rivalry.get_or_insert(rivalry, Conflict {
      topic,
      overwriter,
      overwritten,
      events: 0,
      fields: [],
    })

    conflict.events += 1
    all_fields = conflict.fields.filter(field => not fields.has(field)) + fields
    conflict.fields = all_fields.last_items(max_fields)
    if conflict.events == min_events { found.push(conflict) }

    @stalest_first.remove(rivalry)
    @stalest_first.push_back(rivalry)
  }

  while @stalest_first.size() > max_rivalries and @stalest_first.pop_front() is some(stale) {
    invariant every one: Rivalry {
      not @by_rivalry.has(one) or @events_of(one) == (old self).events_of(one) + Int(shown.has(one))
    }

    @by_rivalry.remove(stale)
  }

  found
}

// Returns the conflicts, with the most frequent first.
pub fn Tally.report(self) -> List<Conflict> {
  rivalries = @by_rivalry.keys_where((_, conflict) => conflict.events >= min_events)
  var conflicts = rivalries.map(rivalry => copy @by_rivalry.at(rivalry))
  conflicts.sort_by(one => (-one.events, one.topic[..], one.overwriter[..], one.overwritten[..]))
  conflicts
}

// A change overwrites the last one to the same field, and no earlier one.
fn overwrites(topic: Name, changes: [Change]) -> Map<Rivalry, List<FieldName>> {
  claim every rivalry: Rivalry { result.has(rivalry) == rivalry.shows_in(topic, changes) }

  var last_editors = Map<FieldName, Name>(), found = Map<Rivalry, List<FieldName>>()
  for at, change in changes {
    invariant every field: FieldName {
      last_editors.get(field) == last_editor(changes[..at], field)
    }

    overwritten = last_editors.put(change.field, change.editor) else continue
    if overwritten == change.editor { continue }
    found.get_or_insert(Rivalry { topic, overwriter: change.editor, overwritten }, [])
      .push(change.field)
  }

  found
}
