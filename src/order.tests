import ./lineup { Lineup }
import ./model as plain { Member }
import ./protocol { Subscribe }

fn editor(name: Name, before: [Name] = [], after: [Name] = [], priority: Priority = 0) -> Editor {
  Editor { name, before: Set.of(before), after: Set.of(after), priority }
}

fn order_of(editors: [Editor]) -> List<Name> {
  var lineup = Lineup()
  for one in editors { lineup.declare(one) }
  lineup.names()
}

fn circle_in(editors: [Editor]) -> List<Name> {
  _ = order_of(editors) catch circle { return circle.editors.map(one => one.name) }
  []
}

expect order_of([editor("c"), editor("a"), editor("b")]) == ["a", "b", "c"]
expect order_of([editor("a", after: ["c"]), editor("b"), editor("c")]) == ["c", "a", "b"]
expect order_of([editor("a"), editor("b", before: ["a", "absent"])]) == ["b", "a"]
expect order_of([editor("a", after: ["absent"]), editor("b", before: ["absent"])]) == ["b", "a"]

expect circle_in([editor("a", before: ["a"])]) == ["a"]
expect circle_in([editor("a", before: ["absent"], after: ["absent"])]) == ["a"]

expect circle_in([
  editor("a", before: ["b"]),
  editor("b", before: ["c"]),
  editor("c", before: ["a"]),
]) == ["b", "c", "a"]

test "a circle leaves out editors that only wait for it" {
  editors = [editor("a", after: ["b"]), editor("b", after: ["c"]), editor("c", after: ["b"])]
  expect circle_in(editors) == ["c", "b"]
}

test "ties go by declaration and name, whichever of six editors subscribes first" {
  editors: List<Editor> = [
    editor("a", after: ["c"], priority: 5),
    editor("b", priority: 5),
    editor("c", priority: 5),
    editor("d", priority: 1000),
    editor("e", priority: -1000),
    editor("f"),
  ]
  expect order_however_declared(editors) == "d c a b f e"
}

test "a declaration outranks a priority, and moves up just the editors that have to go first" {
  others = [editor("b", priority: 20), editor("m", priority: 5), editor("x")]
  (first, second) = each(
    (editor("z"), editor("a", after: ["z"], priority: 10)),
    (editor("z", before: ["a"]), editor("a", priority: 10)),
    (editor("z", before: ["absent"]), editor("a", after: ["absent"], priority: 10)),
  )

  expect order_of(others + [first, second]) == ["b", "z", "a", "m", "x"]
}

// The order that editors run in, which mustn't depend on who subscribes first.
fn order_however_declared(take waiting: List<Editor>) -> Text {
  var editors = List<Editor>()
  while not waiting.is_empty() { editors.push(waiting.remove(each(0..waiting.size))) }
  order_of(editors).join(" ")
}

test "the editor whose priority is nearer 0 gives way to a declaration" {
  ward = editor("ward", priority: -100)
  zeal = editor("zeal")
  hud = editor("hud", after: ["ward"])
  a = editor("a", after: ["z"], priority: 10)
  (editors, order): (List<Editor>, Text) = each(
    ([ward, zeal, hud], "zeal ward hud"),
    ([a, editor("m", priority: 5), editor("z")], "z a m"),
    ([a, editor("m"), editor("z", priority: -10)], "z a m"),
    ([a, editor("m"), editor("z", priority: -11)], "m z a"),
    (
      [editor("ward", before: ["ghost"], priority: -100), zeal, editor("hud", after: ["ghost"])],
      "zeal ward hud",
    ),
    (
      [
        ward,
        zeal,
        hud,
        editor("bar", after: ["hud"]),
        editor("tax", priority: -50),
        editor("floor", priority: -200),
      ],
      "zeal tax ward hud bar floor",
    ),
    (
      [
        editor("aegis", priority: -100),
        editor("cap", priority: -100),
        zeal,
        editor("hud", after: ["aegis"]),
      ],
      "zeal aegis hud cap",
    ),
    (
      [ward, zeal, editor("base", priority: 50), editor("hud", before: ["base"], after: ["ward"])],
      "zeal ward hud base",
    ),
  )

  expect order_however_declared(editors) == order
}

fn order_without(mod: Name, editors: [Editor]) -> List<Name> {
  var lineup = Lineup()
  for one in editors { lineup.declare(one) }
  lineup.withdraw(mod)
  if lineup.is_stale { lineup.refresh() }
  lineup.names()
}

test "an editor that was moved up goes back when the one that needed it leaves" {
  editors = [
    editor("a", after: ["z"], priority: 10),
    editor("m", priority: 5),
    editor("x"),
    editor("y"),
    editor("z", after: ["y"]),
  ]
  expect order_of(editors) == ["y", "z", "a", "m", "x"]
  expect order_without("a", editors) == ["m", "x", "y", "z"]
  expect order_without("z", editors) == ["a", "m", "x", "y"]
  expect order_without("m", editors) == ["y", "z", "a", "x"]
}

test "when any other editor leaves, the rest keep their order" {
  ties = [editor("a", after: ["c"]), editor("b"), editor("c")]
  expect order_without("a", ties) == ["c", "b"]

  clash = [editor("y", after: ["z"], priority: 9), editor("z", priority: 5)]
  expect order_without("a", ties[..] + clash) == ["z", "y", "c", "b"]
}

type Mod = a | b | c | d | e
type Few = List<Mod> where it.size <= 2
type SmallPriority = Int where -1 <= it <= 1
type Step = declare(mod: Mod, before: Few, after: Few, priority: SmallPriority) | withdraw(Mod)

// Each pair of names that a declaration puts in order, whether or not they're both editors.
fn declared_pairs(editors: [Editor]) -> List<(Name, Name)> {
  editors.flat_map(one => {
    one.before.map(later => (one.name, later)) + one.after.map(earlier => (earlier, one.name))
  })
}

// Drops the pairs that nothing leads to, over and over. Only a circle keeps any alive.
fn has_circle(editors: [Editor]) -> Bool {
  var pairs = declared_pairs(editors)
  for _ in Mod.all {
    pairs = pairs.filter(pair => pairs.any(other => other.1 == pair.0))
  }

  not pairs.is_empty()
}

// The highest priority first, with each one's editors placed as if they were alone and had none.
fn order_by_priority(editors: [Editor]) -> List<Name> {
  [1, 0, -1].flat_map(priority => {
    order_of(editors
      .filter(one => one.priority == priority)
      .map(one => Editor { ..one, priority: 0 }))
  })
}

fn honors(names: [Name], editors: [Editor]) -> Bool {
  editors.all(first => editors.all(second => {
    not must_precede(first, second)
      or names.find(first.name) is some(at) and names[at + 1..].has(second.name)
  }))
}

// An editor, and those later in the list that a chain of declarations links it to.
fn chain_from(editors: [Frozen<Editor>], is_linked: fn(Editor, Editor) -> Bool) -> List<Editor> {
  var chain: List<Editor> = [editors[0].value]
  for next in editors[1..] {
    if chain.any(one => is_linked(one, next.value)) { chain.push(next.value) }
  }

  chain
}

// An editor is ahead of a higher priority only if a declaration takes one of the two past the
// other, for the sake of a priority that's at least as far from 0 as its own.
fn check_who_gave_way(editors: [Frozen<Editor>]) {
  for j, high in editors {
    for i, low in editors[..j] {
      if low.priority >= high.priority { continue }
      is_moved_up = chain_from(editors[i..], must_precede)
        .any(one => one.priority >= high.priority and one.priority.abs() >= low.priority.abs())
      is_moved_down = chain_from(editors[..=j].reversed(), (a, b) => must_precede(b, a))
        .any(one => one.priority <= low.priority and one.priority.abs() >= high.priority.abs())
      expect is_moved_up or is_moved_down
    }
  }
}

test "a lineup honors every declaration, and refuses just the circular ones" (steps: List<Step>) {
  var lineup = Lineup(), model = List<Editor>()
  for step in steps {
    match step {
      :declare(mod, before, after, priority) => {
        new = editor(mod.name, before.map(one => one.name), after.map(one => one.name), priority)
        wanted = model.filter(one => one.name != mod.name) + [new]
        if has_circle(wanted) {
          expect lineup.declare(new) fails Circle { .. }
        } else {
          lineup.declare(new)
          model = wanted
          expect lineup.names() == order_of(model.reversed())

          // Only a declaration that it would break overrides the order of priorities.
          by_priority = order_by_priority(model)
          expect (lineup.names() == by_priority) == honors(by_priority, model)
        }
      }
      :withdraw(mod) => {
        lineup.withdraw(mod.name)
        if lineup.is_stale { lineup.refresh() }
        model.retain(one => one.name != mod.name)
      }
    }

    names = lineup.names()
    expect names.sorted() == model.map(one => one.name).sorted()
    for (earlier, later) in declared_pairs(model) {
      if names.find(earlier) is some(i) and names.find(later) is some(j) { expect i < j }
    }

    check_who_gave_way(lineup.editors)
  }
}

type Link = after | before | around_absent
type Gap = Int where 1 <= it <= 7
type Links = List<(Gap, Link)> where it.size <= 2
type WiderPriority = Int where -3 <= it <= 3

// An editor only follows those that were drawn before it, so there's never a circle.
data Drawn { initial: Mod, priority: WiderPriority, links: Links, leaves: Bool }
type Drawing = List<Drawn> where it.size <= 8

fn editors_in(drawing: Drawing) -> List<Editor> {
  var editors = List<Editor>()
  for at, drawn in drawing {
    var new = editor("{drawn.initial.name}{at}", priority: drawn.priority)
    for (gap, link) in drawn.links {
      if at == 0 { break }
      edit earlier = editors[gap % at]
      match link {
        :after => new.after.add(earlier.name)
        :before => earlier.before.add(new.name)
        :around_absent => {
          earlier.before.add("absent-{at}")
          new.after.add("absent-{at}")
        }
      }
    }

    editors.push(new)
  }

  editors
}

fn order_in_model(editors: [Editor]) -> List<Name>? {
  members = editors.map(one => Member {
    mod: one.name,
    asked: Subscribe {
      topic: "hit",
      role: :editor,
      before: one.before.keys(),
      after: one.after.keys(),
      priority: one.priority,
    },
  })

  plain.placed(members)?.map(member => member.mod)
}

test "a priority gives way only to one as far from 0, and only while it has to" (drawing: Drawing) {
  editors = editors_in(drawing)
  var lineup = Lineup()
  for one in editors { lineup.declare(one) }
  check_who_gave_way(lineup.editors)
  expect lineup.names() == order_in_model(editors)

  for at, drawn in drawing {
    if drawn.leaves { lineup.withdraw(editors[at].name) }
    if lineup.is_stale { lineup.refresh() }
    check_who_gave_way(lineup.editors)
  }
}

test "with no negative priority, editors only move up to make way" (drawing: Drawing) {
  editors = editors_in(drawing).map(one => Editor { ..one, priority: one.priority.abs() })
  var waiting = editors.sorted_by(one => (-one.priority, one.name)).map(one => Frozen.of(one))
  var placed = Editors()
  while not waiting.is_empty() { place_first(edit waiting, edit placed) }
  expect order_of(editors) == placed.map(one => one.name)
}
