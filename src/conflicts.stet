// Counts how often one mod overwrites another's change, to find those that keep doing it.
import json { Json }
import shared_state { KeyQueue, Table, Visitor }
import ./name { Name }
import ./trail { Change, FieldName }

// A rivalry is a conflict once it has shown in this many events.
const min_events = 3

const max_rivalries = 4096
const max_fields = 16

data Rivalry { topic: Name, overwriter: Name, overwritten: Name }

// `fields` are those that were overwritten most recently.
pub data Conflict {
  topic: Name,
  overwriter: Name,
  overwritten: Name,
  events: Int,
  fields: List<FieldName>,
}

pub Conflict is Json

// Whether a mod changed a field before `end`, and no change between the two discarded that field.
spec fn has_standing_change(mod: Name, field: FieldName, changes: [Change], end: Int) -> Bool {
  any at, change in changes {
    at < end
      and change.editor == mod
      and change.field == field
      and every between, other in changes {
        not (at < between < end and other.field == field and other.discards)
      }
  }
}

// Whether one event's trail has the one mod overwrite a change by the other.
spec fn Rivalry.shows_in(self, topic: Name, changes: [Change]) -> Bool {
  opaque
  @shows_before(topic, changes, changes.size)
}

spec fn Rivalry.shows_before(self, topic: Name, changes: [Change], end: Int) -> Bool {
  @topic == topic and @overwriter != @overwritten and any at, change in changes {
    at < end
      and change.discards
      and change.editor == @overwriter
      and has_standing_change(@overwritten, change.field, changes, at)
  }
}

// A mod that only builds on numbers is never counted as overwriting.
pub proof fn building_never_shows(topic: Name, changes: [Change], rivalry: Rivalry) {
  require every change in changes { change.editor != rivalry.overwriter or not change.discards }
  claim not rivalry.shows_in(topic, changes)
}

// No mod loses its work unnoticed: once other mods have discarded a change, one of them is counted
// as having overwritten it.
pub proof fn every_loss_shows(topic: Name, changes: [Change], lost: Int, discarding: Int) {
  require 0 <= lost < discarding < changes.size
  require changes[discarding].discards and changes[discarding].field == changes[lost].field
  require every at in lost + 1..changes.size {
    changes[at].field != changes[lost].field or changes[at].editor != changes[lost].editor
  }

  decreases discarding
  claim any change in changes {
    Rivalry { topic, overwriter: change.editor, overwritten: changes[lost].editor }.shows_in(
      topic, changes,
    )
  }

  if range_list(lost + 1, discarding)
        .first_where(at => changes[at].discards and changes[at].field == changes[lost].field)
      is some(sooner) {
    every_loss_shows(topic, changes, lost, sooner)
  }
}

pub type Tally {
  by_rivalry: Table<Rivalry, Conflict> = Table(),
  stalest_first: KeyQueue<Rivalry> = KeyQueue(),
}
  claim every rivalry: Rivalry {
    if @by_rivalry.get(rivalry) is some(conflict) {
      conflict.rivalry() == rivalry and conflict.events >= 1
    }
  }

  claim every rivalry: Rivalry { @by_rivalry.has(rivalry) == @stalest_first.has(rivalry) }
  claim @by_rivalry.size() == @stalest_first.size()

spec fn Conflict.rivalry(self) -> Rivalry {
  Rivalry { topic: @topic, overwriter: @overwriter, overwritten: @overwritten }
}

// How many events a rivalry has shown in since it was last forgotten.
spec fn Tally.events_of(self, rivalry: Rivalry) -> Int { @by_rivalry.get(rivalry)?.events else 0 }

pub fn Tally.new() -> Tally { Tally {} }

pub fn Tally.visit_tables(edit self, edit visitor: Visitor) {
  @by_rivalry.visit(edit visitor)
  @stalest_first.visit(edit visitor)
}

// Counts the overwrites in one event's trail, and returns the conflicts that are new.
pub fn Tally.record(edit self, topic: Name, changes: [Change]) -> List<Conflict> {
  // An event counts once against each mod that overwrote another, and against nobody else.
  claim every rivalry: Rivalry {
    is_forgotten = not @by_rivalry.has(rivalry)
    is_forgotten
      or @events_of(rivalry)
        == (old self).events_of(rivalry) + Int(rivalry.shows_in(topic, changes))
  }

  // A pair is forgotten only when 4096 others have clashed and are remembered.
  claim every rivalry: Rivalry {
    is_known = (old @by_rivalry).has(rivalry) or rivalry.shows_in(topic, changes)
    not is_known or @by_rivalry.has(rivalry) or @by_rivalry.size() >= 4096
  }

  // A conflict is new just when it shows for the third time.
  claim every rivalry: Rivalry {
    result.count(conflict => conflict.rivalry() == rivalry)
      == Int(rivalry.shows_in(topic, changes) and (old self).events_of(rivalry) == 2)
  }

  var found = List<Conflict>()
  shown = overwrites(topic, changes)
  for rivalry, fields in shown {
    invariant every one: Rivalry {
      is_counted = shown.has(one) and not _rest.has(one)
      @events_of(one) == (old self).events_of(one) + Int(is_counted)
        and found.count(conflict => conflict.rivalry() == one)
          == Int(is_counted and (old self).events_of(one) == 2)
    }

    if @count(rivalry, fields) is some(conflict) { found.push(conflict) }
  }

  @forget_stalest()
  found
}

// Counts one more event against a pair, and returns its conflict if that's new.
fn Tally.count(edit self, rivalry: Rivalry, fields: [FieldName]) -> Conflict? {
  claim every one: Rivalry {
    @events_of(one) == (old self).events_of(one) + Int(one == rivalry)
  }

  claim (result is not none) == ((old self).events_of(rivalry) == 2)
  claim if result is some(conflict) { conflict.rivalry() == rivalry }

  Rivalry { topic, overwriter, overwritten } = rivalry
  edit conflict = @by_rivalry.get_or_insert(rivalry, Conflict {
    topic,
    overwriter,
    overwritten,
    events: 0,
    fields: [],
  })

  conflict.events += 1
  all_fields = conflict.fields.filter(field => not fields.has(field)) + fields
  conflict.fields = all_fields.last_items(max_fields)

  @stalest_first.remove(rivalry)
  @stalest_first.push_back(rivalry)
  if conflict.events == min_events { conflict } else { none }
}

fn Tally.forget_stalest(edit self) {
  claim every one: Rivalry {
    @events_of(one) == (old self).events_of(one)
      or (not @by_rivalry.has(one) and @by_rivalry.size() >= 4096)
  }

  while @stalest_first.size() > max_rivalries and @stalest_first.pop_front() is some(stale) {
    invariant every one: Rivalry {
      @events_of(one) == (old self).events_of(one)
        or (not @by_rivalry.has(one) and @by_rivalry.size() >= 4096)
    }

    @by_rivalry.remove(stale)
  }
}

// Returns the conflicts, with the most frequent first.
pub fn Tally.report(self) -> List<Conflict> {
  rivalries = @by_rivalry.keys_where((_, conflict) => conflict.events >= min_events)
  var conflicts = rivalries.map(rivalry => copy @by_rivalry.at(rivalry))
  conflicts.sort_by(one => (-one.events, one.topic[..], one.overwriter[..], one.overwritten[..]))
  conflicts
}

// The bytes of JSON in the report's conflicts, found without holding them all.
pub fn Tally.report_size(self) -> Int {
  var size = 0
  @by_rivalry.each((_, conflict) => {
    if conflict.events >= min_events { size += json.encode(conflict).size }
  })

  size
}

// A change that discards overwrites each earlier one to the same field, back to and including the
// last that discarded.
fn overwrites(topic: Name, changes: [Change]) -> Map<Rivalry, List<FieldName>> {
  claim every rivalry: Rivalry { result.has(rivalry) == rivalry.shows_in(topic, changes) }

  // For each field, the editors whose changes are still part of its value. Their names are
  // borrowed, which makes up for the cost of the lists.
  var standing = Map<FieldName, List<read Name>>(), found = Map<Rivalry, List<FieldName>>()
  for at, change in changes {
    invariant every field: FieldName, mod: Name {
      (standing.get(field) is some(mods) and mods.has(mod))
        == has_standing_change(mod, field, changes, at)
    }

    invariant every one: Rivalry { found.has(one) == one.shows_before(topic, changes, at) }

    edit editors = standing.get_or_insert(change.field, [])
    if change.discards {
      for done, overwritten in editors {
        invariant every one: Rivalry {
          is_new = one.topic == topic
            and one.overwriter == change.editor
            and one.overwritten != change.editor
            and editors[..done].has(one.overwritten)
          found.has(one) == (is_new or one.shows_before(topic, changes, at))
        }

        if overwritten == change.editor { continue }
        found.get_or_insert(Rivalry { topic, overwriter: change.editor, overwritten }, [])
          .push(change.field)
      }

      editors.clear()
    }

    editors.push(change.editor)
  }

  found
}
