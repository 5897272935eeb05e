// Counts how often one mod overwrites another's change, to find those that keep doing it.
import shared_state { KeyQueue, Table, Visitor }
import ./name { Name }
import ./trail { Change, FieldName }

// A rivalry is a conflict once it has shown in this many events.
const min_events = 3

const max_rivalries = 4096
const max_fields = 16

data Rivalry { topic: Name, overwriter: Name, overwritten: Name }

// `fields` are those that were overwritten most recently.
pub data Conflict {
  topic: Name,
  overwriter: Name,
  overwritten: Name,
  events: Int,
  fields: List<FieldName>,
}

pub type Tally {
  by_rivalry: Table<Rivalry, Conflict> = Table(),
  stalest_first: KeyQueue<Rivalry> = KeyQueue(),
}

pub fn Tally.new() -> Tally { Tally {} }

pub fn Tally.visit_tables(edit self, edit visitor: Visitor) {
  @by_rivalry.visit(edit visitor)
  @stalest_first.visit(edit visitor)
}

// Counts the overwrites in one event's trail, and returns the conflicts that are new.
pub fn Tally.record(edit self, topic: Name, changes: [Change]) -> List<Conflict> {
  var found = List<Conflict>()
  for rivalry, fields in overwrites(topic, changes) {
    Rivalry { overwriter, overwritten, .. } = rivalry
    edit conflict = @by_rivalry.get_or_insert(rivalry, Conflict {
      topic,
      overwriter,
      overwritten,
      events: 0,
      fields: [],
    })

    conflict.events += 1
    all_fields = conflict.fields.filter(field => not fields.has(field)) + fields
    conflict.fields = all_fields.last_items(max_fields)
    if conflict.events == min_events { found.push(conflict) }

    @stalest_first.remove(rivalry)
    @stalest_first.push_back(rivalry)
  }

  while @stalest_first.size() > max_rivalries and @stalest_first.pop_front() is some(stale) {
    @by_rivalry.remove(stale)
  }

  found
}

// Returns the conflicts, with the most frequent first.
pub fn Tally.report(self) -> List<Conflict> {
  rivalries = @by_rivalry.keys_where((_, conflict) => conflict.events >= min_events)
  var conflicts = rivalries.map(rivalry => copy @by_rivalry.at(rivalry))
  conflicts.sort_by(one => (-one.events, one.topic[..], one.overwriter[..], one.overwritten[..]))
  conflicts
}

// A change overwrites the last one to the same field, and no earlier one.
fn overwrites(topic: Name, changes: [Change]) -> Map<Rivalry, List<FieldName>> {
  var last_editors = Map<FieldName, Name>(), found = Map<Rivalry, List<FieldName>>()
  for change in changes {
    overwritten = last_editors.put(change.field, change.editor) else continue
    if overwritten == change.editor { continue }
    found.get_or_insert(Rivalry { topic, overwriter: change.editor, overwritten }, [])
      .push(change.field)
  }

  found
}
