// Counts how often one mod overwrites another's change, to find those that keep doing it.
import shared_state { KeyQueue, Table, Visitor }
import ./name { Name }
import ./trail { Change, FieldName }

// A rivalry is a conflict once it has shown in this many events.
const min_events = 3

const max_rivalries = 4096
const max_fields = 16

data Rivalry { topic: Name, overwriter: Name, overwritten: Name }

// `fields` are those that were overwritten most recently.
pub data Conflict {
  topic: Name,
  overwriter: Name,
  overwritten: Name,
  events: Int,
  fields: List<FieldName>,
}

// Whether the change at `later` is the first to discard the field since the one at `earlier`.
spec fn is_overwrite(changes: [Change], later: Int, earlier: Int) -> Bool {
  0 <= earlier < later < changes.size
    and changes[later].discards
    and changes[later].field == changes[earlier].field
    and is_standing(changes, earlier, later)
}

// Whether no change after the one at `at`, and before the one at `end`, discards its field.
spec fn is_standing(changes: [Change], at: Int, end: Int) -> Bool {
  0 <= at < end <= changes.size and every between in at + 1..end {
    not (changes[between].discards and changes[between].field == changes[at].field)
  }
}

// Whether one event's trail has the one mod overwrite a change by the other.
spec fn Rivalry.shows_in(self, topic: Name, changes: [Change]) -> Bool {
  @topic == topic
    and @overwriter != @overwritten
    and any later in 0..changes.size, earlier in 0..later {
      is_overwrite(changes, later, earlier)
        and changes[later].editor == @overwriter
        and changes[earlier].editor == @overwritten
    }
}

pub type Tally {
  by_rivalry: Table<Rivalry, Conflict> = Table(),
  stalest_first: KeyQueue<Rivalry> = KeyQueue(),
}
  claim every rivalry: Rivalry {
    if @by_rivalry.get(rivalry) is some(conflict) {
      conflict.rivalry() == rivalry and conflict.events >= 1
    }
  }

spec fn Conflict.rivalry(self) -> Rivalry {
  Rivalry { topic: @topic, overwriter: @overwriter, overwritten: @overwritten }
}

// How many events a rivalry has shown in since it was last forgotten.
spec fn Tally.events_of(self, rivalry: Rivalry) -> Int { @by_rivalry.get(rivalry)?.events else 0 }

pub fn Tally.new() -> Tally { Tally {} }

pub fn Tally.visit_tables(edit self, edit visitor: Visitor) {
  @by_rivalry.visit(edit visitor)
  @stalest_first.visit(edit visitor)
}

// Counts the overwrites in one event's trail, and returns the conflicts that are new.
pub fn Tally.record(edit self, topic: Name, changes: [Change]) -> List<Conflict> {
  // An event counts once against each mod that overwrote another, and against nobody else.
  claim every rivalry: Rivalry {
    is_forgotten = not @by_rivalry.has(rivalry)
    is_forgotten
      or @events_of(rivalry)
        == (old self).events_of(rivalry) + Int(rivalry.shows_in(topic, changes))
  }

  // No pair is forgotten while there's room for it.
  claim every rivalry: Rivalry {
    is_known = (old @by_rivalry).has(rivalry) or rivalry.shows_in(topic, changes)
    not is_known or @by_rivalry.has(rivalry) or @stalest_first.size() >= 4096
  }

  // A conflict is new just when it shows for the third time.
  claim every rivalry: Rivalry {
    result.count(conflict => conflict.rivalry() == rivalry)
      == Int(rivalry.shows_in(topic, changes) and (old self).events_of(rivalry) == 2)
  }

  var found = List<Conflict>()
  shown = overwrites(topic, changes)
  for rivalry, fields in shown {
    invariant every one: Rivalry {
      is_counted = shown.has(one) and not _rest.has(one)
      @events_of(one) == (old self).events_of(one) + Int(is_counted)
        and found.count(conflict => conflict.rivalry() == one)
          == Int(is_counted and (old self).events_of(one) == 2)
    }

    Rivalry { overwriter, overwritten, .. } = rivalry
    edit conflict = @by_rivalry.get_or_insert(rivalry, Conflict {
      topic,
      overwriter,
      overwritten,
      events: 0,
      fields: [],
    })

    conflict.events += 1
    all_fields = conflict.fields.filter(field => not fields.has(field)) + fields
    conflict.fields = all_fields.last_items(max_fields)
    if conflict.events == min_events { found.push(conflict) }

    @stalest_first.remove(rivalry)
    @stalest_first.push_back(rivalry)
  }

  while @stalest_first.size() > max_rivalries and @stalest_first.pop_front() is some(stale) {
    invariant every one: Rivalry {
      not @by_rivalry.has(one) or @events_of(one) == (old self).events_of(one) + Int(shown.has(one))
    }

    @by_rivalry.remove(stale)
  }

  found
}

// Returns the conflicts, with the most frequent first.
pub fn Tally.report(self) -> List<Conflict> {
  rivalries = @by_rivalry.keys_where((_, conflict) => conflict.events >= min_events)
  var conflicts = rivalries.map(rivalry => copy @by_rivalry.at(rivalry))
  conflicts.sort_by(one => (-one.events, one.topic[..], one.overwriter[..], one.overwritten[..]))
  conflicts
}

// A change that discards overwrites each earlier one to the same field, back to and including the
// last that discarded.
fn overwrites(topic: Name, changes: [Change]) -> Map<Rivalry, List<FieldName>> {
  claim every rivalry: Rivalry { result.has(rivalry) == rivalry.shows_in(topic, changes) }

  // For each field, the editors whose changes are still part of its value.
  var standing = Map<FieldName, List<Name>>(), found = Map<Rivalry, List<FieldName>>()
  for change in changes {
    edit editors = standing.get_or_insert(change.field, [])
    if change.discards {
      for overwritten in editors {
        if overwritten == change.editor { continue }
        found.get_or_insert(Rivalry { topic, overwriter: change.editor, overwritten }, [])
          .push(change.field)
      }

      editors.clear()
    }

    editors.push(change.editor)
  }

  found
}
