// An event's fields, with a record of each change to them.
import json { Json, RawJson }
import ./adjustment { Adjusted, Adjustment, Misfit }
import ./name { Name }

pub type FieldName = Text where 1 <= it.size <= 64, "must be 1 to 64 bytes"
pub type Fields = Map<FieldName, RawJson>
pub type Adjustments = Map<FieldName, Adjustment>

// A field that can't be adjusted as an editor asked.
pub data AdjustError { field: FieldName, misfit: Misfit }

// `from` is none for a field that was added, and `to` is none for one that was removed.
pub data Change {
  editor: Name,
  field: FieldName,
  from: RawJson?,
  to: RawJson?,
  by: Frozen<Adjustment>? = none,
  discards: Bool = true,  // false if it builds on the value that was there
}

pub Change is Json { skip discards }

// Whether `to` and `discards` are just what `by` gives on `from`. A change with no `by` discards.
pub spec fn Change.follows_from_by(self) -> Bool {
  by = @by else return @discards
  by.value.result_on(@from) is some(result) and @to == result.value and @discards == result.discards
}

// What a field holds after `changes` are replayed, in order, on `original`.
pub spec fn replayed(original: Fields, changes: [Change], field: FieldName) -> RawJson? {
  last = changes.last() else return original.get(field)
  if last.field == field { last.to } else { replayed(original, changes[..changes.size - 1], field) }
}

pub type Trail {
  pub readonly original: Fields,
  pub readonly changes: List<Change>,
  pub readonly fields: Fields,
}
  claim every field: FieldName { @fields.get(field) == replayed(@original, @changes, field) }

  // Each change says what the field held before it, and leaves another value there.
  claim every i in 0..@changes.size {
    change = @changes[i]
    change.from == replayed(@original, @changes[..i], change.field)
      and not are_equal(change.from, change.to)
  }

  claim every change in @changes { change.follows_from_by() }

// Whether a field is absent both times, or holds one JSON value however that's spelled.
pub spec fn are_equal(first: RawJson?, second: RawJson?) -> Bool {
  a = first else return second is none
  b = second else return false
  normalize(a) == normalize(b)
}

pub fn Trail.new(original: Fields) -> Trail {
  claim identical(result.original, original) and result.changes.is_empty()

  Trail { original, changes: [], fields: original }
}

// The bytes of JSON in the fields' values.
pub fn Trail.size_of_fields(self) -> Int { @fields.map((_, value) => value.text().size).sum() }

// The bytes of JSON in the changes' `from`, `to` and `by`.
pub fn Trail.size_of_changes(self) -> Int {
  @changes.sum(
    change => (change.from?.text().size else 0)
      + (change.to?.text().size else 0)
      + (change.by.map(adjustment => json.encode(adjustment).size) else 0)
  )
}

// Sets some fields, then adjusts some, and then removes others.
pub fn Trail.amend(edit self, editor: Name, set: Fields, adjust: Adjustments, remove: [FieldName])
    fails AdjustError {
  require every field, _ in adjust { not set.has(field) }
  require every field in remove { not adjust.has(field) }

  // It's refused just if a field can't be adjusted, and then nothing changes.
  claim succeeds == (old self).can_adjust(adjust)
  claim if fails { identical(self, old self) }

  // History is never rewritten, and nobody else is blamed for what this editor did.
  claim @extends(old self, editor)
  claim if succeeds { @is_amended_from(old self, set, adjust, remove) }
  claim if succeeds {
    (@changes.size > (old @changes).size) == (old self).is_changed_by(set, adjust, remove)
  }

  claim @has_adjustments_since(old self, adjust)

  results = @results_of(adjust)
  prove every field, _ in results { not set.has(field) }
  for field, value in set {
    invariant every one: FieldName {
      is_set =
        set.has(one) and not _rest.has(one) and not are_equal((old @fields).get(one), set.get(one))
      @fields.get(one) == if is_set { set.get(one) } else { (old @fields).get(one) }
    }

    invariant (@changes.size > (old @changes).size) == any one, to in set {
      not _rest.has(one) and not are_equal((old @fields).get(one), to)
    }

    invariant @has_adjustments_since(old self, adjust)

    @write(editor, field, value)
  }

  for field, result in results {
    invariant every one: FieldName {
      asked = (old self).asked_for(one, set, adjust)
      is_written = not _rest.has(one) and not are_equal((old @fields).get(one), asked)
      @fields.get(one) == if is_written { asked } else { (old @fields).get(one) }
    }

    invariant (@changes.size > (old @changes).size)
      == ((old self).is_changed_by(set, Map(), []) or any one, adjusted in results {
        not _rest.has(one) and not are_equal((old @fields).get(one), adjusted.value)
      })

    invariant @has_adjustments_since(old self, adjust)

    @write(editor, field, result.value, Frozen.of(adjust[field]), result.discards)
  }

  for at, field in remove {
    invariant @is_amended_from(old self, set, adjust, remove[..at])
    invariant (@changes.size > (old @changes).size)
      == (old self).is_changed_by(set, adjust, remove[..at])
    invariant @has_adjustments_since(old self, adjust)

    @write(editor, field, none)
  }
}

fn Trail.results_of(self, adjust: Adjustments) -> Map<FieldName, Adjusted> fails AdjustError {
  claim succeeds == @can_adjust(adjust)
  claim if succeeds {
    every field: FieldName {
      result.get(field) == adjust.get(field)?.result_on(@fields.get(field))
    }
  }

  var results = Map<FieldName, Adjusted>()
  for field, adjustment in adjust {
    results[field] = adjustment.apply(@fields.get(field)) catch misfit {
      fail AdjustError { field, misfit }
    }
  }

  results
}

pub spec fn Trail.can_adjust(self, adjust: Adjustments) -> Bool {
  every field, adjustment in adjust { adjustment.result_on(@fields.get(field)) is not none }
}

// What an amendment asks a field to hold, unless it removes the field.
spec fn Trail.asked_for(self, field: FieldName, set: Fields, adjust: Adjustments) -> RawJson? {
  adjust.get(field)?.result_on(@fields.get(field))?.value
    else set.get(field)
    else @fields.get(field)
}

// Whether an amendment asks for anything that isn't so already.
pub spec fn Trail.is_changed_by(
  self,
  set: Fields,
  adjust: Adjustments,
  remove: [FieldName],
) -> Bool {
  (any field, value in set { not are_equal(@fields.get(field), value) })
    or (any field, _ in adjust {
      not are_equal(@fields.get(field), @asked_for(field, set, adjust))
    })
    or any field in remove { @fields.has(field) }
}

// Whether the fields are `earlier`'s, with just what was asked for set, adjusted and removed.
pub spec fn Trail.is_amended_from(
  self,
  earlier: Trail,
  set: Fields,
  adjust: Adjustments,
  remove: [FieldName],
) -> Bool {
  every field: FieldName {
    asked = earlier.asked_for(field, set, adjust)
    if remove.has(field) {
      @fields.get(field) is none
    } else if not are_equal(earlier.fields.get(field), asked) {
      @fields.get(field) == asked
    } else {
      @fields.get(field) == earlier.fields.get(field)
    }
  }
}

// Whether each change since `earlier` has its field's adjustment as its `by`, and otherwise has
// none.
pub spec fn Trail.has_adjustments_since(self, earlier: Trail, adjust: Adjustments) -> Bool {
  every i in earlier.changes.size..@changes.size {
    @changes[i].by.map(by => by.value) == adjust.get(@changes[i].field)
  }
}

// Whether this is `earlier`, with some more changes by `editor`.
pub spec fn Trail.extends(self, earlier: Trail, editor: Name) -> Bool {
  identical(@original, earlier.original)
    and earlier.changes.size <= @changes.size
    and @changes[..earlier.changes.size] == earlier.changes
    and every i in earlier.changes.size..@changes.size { @changes[i].editor == editor }
}

fn Trail.write(
  edit self,
  editor: Name,
  field: FieldName,
  to: RawJson?,
  by: Frozen<Adjustment>? = none,
  discards: Bool = true,
) {
  proved require Change {
    editor,
    field,
    from: @fields.get(field),
    to,
    by,
    discards,
  }.follows_from_by()

  claim @extends(old self, editor)
  claim if are_equal((old @fields).get(field), to) {
    identical(self, old self)
  } else {
    @fields.get(field) == to
      and @changes
        == old @changes
          + [Change { editor, field, from: (old @fields).get(field), to, by, discards }]
  }

  claim every other: FieldName {
    other == field or @fields.get(other) == (old @fields).get(other)
  }

  from: RawJson? = @fields.get(field)
  if is_same(from, to) { return }

  @changes.push(Change { editor, field, from, to, by, discards })
  if to is some(value) { @fields[field] = value } else { @fields.swap_remove(field) }
}

// An editor may send back a value that its JSON library has respelled, such as 1 for 1.0.
fn is_same(from: RawJson?, to: RawJson?) -> Bool {
  if from is some(a) and to is some(b) { normalize(a) == normalize(b) } else { from == to }
}

fn normalize(value: RawJson) -> Text {
  claim result == json.normalize(value.text())

  json.normalize(value.text()) catch _ { panic("a RawJson holds valid JSON") }
}
