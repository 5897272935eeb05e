fn fields(text: Str) -> Fields { json.decode<Fields>(text) }

fn adjustments(text: Str) -> Adjustments { json.decode<Adjustments>(text) }

test "a trail says who changed, added and removed each field" {
  var trail = Trail(fields(`{"damage":10,"sound":"clang"}`))
  trail.amend("fire", fields(`{"damage":15,"element":null}`), Map(), [])
  trail.amend("stealth", Map(), Map(), ["sound"])

  expect trail.fields == fields(`{"damage":15,"element":null}`)
  expect trail.size_of_changes() == `1015null"clang"`.size
  expect trail.changes.map(change => json.encode(change)) == [
    `{"editor":"fire","field":"damage","from":10,"to":15}`,
    `{"editor":"fire","field":"element","to":null}`,
    `{"editor":"stealth","field":"sound","from":"clang"}`,
  ]
}

test "writing what's already there isn't a change, however it's spelled" {
  var trail = Trail(fields(`{"damage":10.0,"at":{"x":1,"y":2}}`))
  trail.amend("echo", fields(`{"damage":10,"at":{"y":2,"x":1}}`), Map(), ["absent"])
  expect trail.changes.is_empty()
  expect trail.fields == trail.original
}

test "changes are listed as set, adjusted and removed, each in the order written" {
  var trail = Trail(fields(`{"a":1,"b":1.0,"c":1,"d":1}`))
  adjust = adjustments(`{"c":{"max":3e1,"times":2.50},"a":{"plus":1},"b":{"times":1}}`)
  trail.amend("mod", fields(`{"e":1}`), adjust, ["d"])
  expect json.encode(trail.fields.get("b") else panic("b is still there")) == "1.0"
  expect trail.changes.map(change => json.encode(change)) == [
    `{"editor":"mod","field":"e","to":1}`,
    `{"editor":"mod","field":"c","from":1,"to":2.5,"by":{"times":2.50,"max":3e1}}`,
    `{"editor":"mod","field":"a","from":1,"to":2,"by":{"plus":1}}`,
    `{"editor":"mod","field":"d","from":1}`,
  ]
}

test "large ids that a float can't tell apart are different" {
  var trail = Trail(fields(`{"target":9007199254740992}`))
  trail.amend("aim", fields(`{"target":9007199254740993}`), Map(), [])
  expect trail.changes.size == 1
}

test "a value that few JSON readers could hold is compared like any other" {
  value = each("1e999999999999999999999999", "-1e-999999999999999999999999", `"\ud800"`, "null")
  odd = fields(`{"damage":` + value + `}`)
  var trail = Trail(fields(`{"damage":0}`))
  for editor in ["first", "echo"] { trail.amend(editor, odd, Map(), []) }
  expect trail.fields == odd and trail.changes.map(change => change.editor) == ["first"]
}

type Stat = damage | price | speed
type Level = Int where 0 <= it <= 2
data Edit { set: List<(Stat, Level)>, remove: List<Stat> }

test "the fields are what editors asked for, and the trail replays to them" (edits: List<Edit>) {
  var wanted = fields(`{"damage":1}`)
  var trail = Trail(wanted)
  for one in edits {
    set: Fields = Map.of(one.set, ((stat, level)) => (stat.name, json.encode_raw(level)))
    trail.amend("mod", set, Map(), one.remove.map(stat => stat.name))
    for field, value in set { wanted[field] = value }
    for stat in one.remove { wanted.swap_remove(stat.name) }
  }

  var replay = copy trail.original
  for change in trail.changes {
    expect replay.get(change.field) == change.from and change.from != change.to
    if change.to is some(value) {
      replay[change.field] = value
    } else {
      replay.swap_remove(change.field)
    }
  }

  expect trail.fields == wanted and replay == wanted
}
