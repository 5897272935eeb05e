// An event's fields, with a record of each change to them.
import json { Json, RawJson }
import ./name { Name }

pub type FieldName = Text where 1 <= it.size <= 64, "must be 1 to 64 bytes"
pub type Fields = Map<FieldName, RawJson>

// `from` is none for a field that was added, and `to` is none for one that was removed.
pub data Change is Json { editor: Name, field: FieldName, from: RawJson?, to: RawJson? }

// What a field holds after `changes` are replayed, in order, on `original`.
pub spec fn replayed(original: Fields, changes: [Change], field: FieldName) -> RawJson? {
  last = changes.last() else return original.get(field)
  if last.field == field { last.to } else { replayed(original, changes[..changes.size - 1], field) }
}

pub type Trail {
  pub readonly original: Fields,
  pub readonly changes: List<Change>,
  pub readonly fields: Fields,
}
  claim every field: FieldName { @fields.get(field) == replayed(@original, @changes, field) }

pub fn Trail.new(original: Fields) -> Trail {
  claim identical(result.original, original) and result.changes.is_empty()

  Trail { original, changes: [], fields: original }
}

// The bytes of JSON in the fields' values.
pub fn Trail.size_of_fields(self) -> Int { @fields.map((_, value) => value.text().size).sum() }

// The bytes of JSON in the values that the changes went from and to.
pub fn Trail.size_of_changes(self) -> Int {
  @changes.sum(change => (change.from?.text().size else 0) + (change.to?.text().size else 0))
}

// Sets some fields, and then removes others.
pub fn Trail.amend(edit self, editor: Name, set: Fields, remove: [FieldName]) {
  // History is never rewritten, and nobody else is blamed for what this editor did.
  claim @extends(old self, editor)

  for field, value in set { @write(editor, field, value) }

  for field in remove { @write(editor, field, none) }
}

// Whether this is `earlier`, with some more changes by `editor`.
pub spec fn Trail.extends(self, earlier: Trail, editor: Name) -> Bool {
  identical(@original, earlier.original)
    and earlier.changes.size <= @changes.size
    and @changes[..earlier.changes.size] == earlier.changes
    and every i in earlier.changes.size..@changes.size { @changes[i].editor == editor }
}

fn Trail.write(edit self, editor: Name, field: FieldName, to: RawJson?) {
  claim @extends(old self, editor)

  from: RawJson? = @fields.get(field)
  if is_same(from, to) { return }

  @changes.push(Change { editor, field, from, to })
  if to is some(value) { @fields[field] = value } else { @fields.swap_remove(field) }
}

// An editor may send back a value that its JSON library has respelled, such as 1 for 1.0.
fn is_same(from: RawJson?, to: RawJson?) -> Bool {
  if from is some(a) and to is some(b) { normalize(a) == normalize(b) } else { from == to }
}

fn normalize(value: RawJson) -> Text {
  json.normalize(value.text()) catch _ { panic("a RawJson holds valid JSON") }
}
