// Puts a topic's editors in an order that honors their declarations, and then their priorities.
import ./name { Name }

// The higher it is, the earlier an editor runs.
pub type Priority = Int where -1000 <= it <= 1000

// An editor's declaration: it has to run before some mods, and after others.
pub data Editor { name: Name, before: Set<Name>, after: Set<Name>, priority: Priority }

// Editors of which each must precede the next, and the last must precede the first.
pub data Circle { editors: List<Frozen<Editor>> }

// The last case orders two editors around a third mod, whether or not it's there. Without it, a
// circle through an absent mod would be accepted, and that mod would be refused when it came.
pub fn must_precede(first: Editor, second: Editor) -> Bool {
  // It never invents an order that neither editor asked for, which would refuse an innocent mod.
  claim if result and not first.before.has(second.name) and not second.after.has(first.name) {
    any third in second.after { first.before.has(third) }
  }

  first.before.has(second.name)
    or second.after.has(first.name)
    or first.before.has_any(second.after)
}

// No editor must precede one that's ahead of it, or itself.
pub spec fn is_honored(editors: [Frozen<Editor>]) -> Bool {
  every j in 0..editors.size {
    every i in 0..=j { not must_precede(editors[j].value, editors[i].value) }
  }
}

// No editor is ahead of one with a higher priority.
spec fn is_by_priority(editors: [Frozen<Editor>]) -> Bool {
  every j in 0..editors.size {
    every i in 0..j { editors[i].priority >= editors[j].priority }
  }
}

// None of these editors must precede one of the others that has a higher priority.
spec fn none_overrules(editors: [Frozen<Editor>], others: [Frozen<Editor>]) -> Bool {
  every one in editors {
    every other in others {
      if must_precede(one.value, other.value) { one.priority >= other.priority }
    }
  }
}

spec fn none_outranks(editors: [Frozen<Editor>], others: [Frozen<Editor>]) -> Bool {
  every one in editors {
    every other in others { one.priority <= other.priority }
  }
}

spec fn is_circle(editors: [Frozen<Editor>]) -> Bool {
  editors.size > 0
    and must_precede(editors[editors.size - 1].value, editors[0].value)
    and every i in 1..editors.size { must_precede(editors[i - 1].value, editors[i].value) }
}

spec fn none_must_precede(later: [Frozen<Editor>], earlier: [Frozen<Editor>]) -> Bool {
  every one in later {
    every other in earlier { not must_precede(one.value, other.value) }
  }
}

// A topic's editors, in the order that they run.
pub type Lineup {
  pub readonly editors: List<Frozen<Editor>> = [],
  pub readonly is_stale: Bool = false,  // whether it needs a `refresh` before it's used
}
  claim is_honored(@editors)
  claim if none_overrules(@editors, @editors) and not @is_stale { is_by_priority(@editors) }
  claim @editors.all_distinct(editor => editor.name)

pub fn Lineup.new() -> Lineup { Lineup {} }

pub fn Lineup.names(self) -> List<Name> { @editors.map(editor => editor.name) }

// Adds an editor, or replaces its declaration. The order doesn't depend on who declared first.
pub fn Lineup.declare(edit self, editor: Editor) fails Circle {
  claim if succeeds { is_permutation(@editors, (old self).editors_with(editor)) }
  claim if succeeds { not @is_stale } else { identical(self, old self) }

  // A refusal names a real circle, among the editors that the topic would have had.
  claim if fails Circle(circle) {
    is_circle(circle.editors)
      and every one in circle.editors { @editors_with(editor).count_of(one) > 0 }
  }

  @editors = arrange(@editors_with(editor))
  @is_stale = false
}

// Returns the editors in order of rank, with `editor` in place of any that has its name.
fn Lineup.editors_with(self, editor: Editor) -> List<Frozen<Editor>> {
  claim is_permutation(
    result,
    @editors.filter(other => other.name != editor.name) + [Frozen.of(editor)],
  )
  claim if none_overrules(result, result) { is_by_priority(result) }

  var editors = @editors.filter(other => other.name != editor.name)
  editors.push(Frozen.of(editor))
  ranked(editors)
}

// Sorts editors by the priority that they run at, then by their own, and then by name.
fn ranked(take editors: List<Frozen<Editor>>) -> List<Frozen<Editor>> {
  claim is_permutation(result, old editors)
  claim if none_overrules(result, result) { is_by_priority(result) }

  // With no negative priority, editors only move up, and `arrange` does that in half the time.
  moved = if editors.any(one => one.priority < 0) { moved_priorities(editors) } else { Map() }
  editors.sort_by(editor => {
    runs_at = moved.get(editor.name) else editor.priority
    (-runs_at, -editor.priority, editor.name[..])
  })

  editors
}

// Returns the priority that each editor runs at, if that isn't its own.
//
// Of the editors that are waiting, the farthest from 0 keeps its priority. If that's positive, all
// that must precede it move up to it, and if it's negative, all that must follow it move down.
fn moved_priorities(editors: [Frozen<Editor>]) -> Map<Name, Priority> {
  claim if none_overrules(editors, editors) { result.is_empty() }

  // An editor gives way only to one whose priority is at least as far from 0.
  claim every name, runs_at in result {
    (any one in editors { one.name == name and one.priority.abs() <= runs_at.abs() })
      and any leader in editors { leader.priority == runs_at }
  }

  var moved = Map<Name, Priority>(), waiting = List.filled_by(editors.size, at => at)
  while waiting.find_max_by(at => (editors[at].priority.abs(), editors[at].priority))
      is some(next) {
    invariant every at in waiting { 0 <= at < editors.size }

    leader = waiting.swap_remove(next)
    priority = editors[leader].priority
    if priority == 0 { break }
    for at in take_pulled(editors, leader, edit waiting) {
      if editors[at].priority != priority { moved[editors[at].name] = priority }
    }
  }

  moved
}

// Takes from `waiting` the editors that `leader` pulls along, directly or through others. Each is a
// position in `editors`.
fn take_pulled(editors: [Frozen<Editor>], leader: Int, edit waiting: List<Int>) -> List<Int> {
  proved require 0 <= leader < editors.size and every at in waiting {
    0 <= at < editors.size and editors[at].priority.abs() <= editors[leader].priority.abs()
  }

  claim every at in waiting { (old waiting).has(at) }
  claim every at in result { at == leader or (old waiting).has(at) }
  claim if none_overrules(editors, editors) {
    every at in result { editors[at].priority == editors[leader].priority }
  }

  var pulled: List<Int> = [leader], done = 0
  while pulled.get(done) is some(puller) {
    done += 1
    found = waiting.filter(at => if editors[leader].priority > 0 {
      must_precede(editors[at].value, editors[puller].value)
    } else {
      must_precede(editors[puller].value, editors[at].value)
    })

    waiting.retain(at => not found.has(at))
    pulled.extend(found)
  }

  pulled
}

// The others keep their order, so a mod that crashes doesn't reshuffle the rest. But one that ran
// out of rank may have been all that kept another from its own priority. That's left to
// `refresh`, since a mod can leave a thousand topics at once.
pub fn Lineup.withdraw(edit self, mod: Name) {
  claim identical(@editors, (old @editors).filter(editor => editor.name != mod))
  claim if is_by_priority(old @editors) { @is_stale == old @is_stale }

  if runs_out_of_rank(@editors, mod) { @is_stale = true }
  @editors.retain(editor => editor.name != mod)
}

// Places the editors afresh.
pub fn Lineup.refresh(edit self) {
  claim is_permutation(@editors, old @editors) and not @is_stale

  @editors = arrange(ranked(@editors)) catch _ { panic("editors in an order have no circle") }
  @is_stale = false
}

// Whether a mod runs behind a lower priority, or ahead of a higher one.
fn runs_out_of_rank(editors: [Frozen<Editor>], mod: Name) -> Bool {
  at = editors.find_where(editor => editor.name == mod) else return false
  priority = editors[at].priority
  editors[..at].any(other => other.priority < priority)
    or editors[at + 1..].any(other => other.priority > priority)
}

// What a mod's author counts on, said without `must_precede`.
pub proof fn each_mod_runs_where_it_asked(lineup: Lineup, mine: Size, theirs: Size) {
  require mine < lineup.editors.size and theirs < lineup.editors.size
  claim if lineup.editors[mine].before.has(lineup.names()[theirs]) { mine < theirs }
  claim if lineup.editors[mine].after.has(lineup.names()[theirs]) { theirs < mine }

  // That goes for two editors on either side of a mod that isn't there, too.
  claim every third in lineup.editors[mine].before {
    if lineup.editors[theirs].after.has(third) { mine < theirs }
  }
}

// Takes the editors in turn, and places each one after first placing those that must precede it.
fn arrange(editors: [Frozen<Editor>]) -> List<Frozen<Editor>> fails Circle {
  claim if succeeds { is_honored(result) and is_permutation(result, editors) }
  spec keeps_priorities = is_by_priority(editors) and none_overrules(editors, editors)
  claim if succeeds and keeps_priorities { is_by_priority(result) }

  claim if fails Circle(circle) {
    is_circle(circle.editors) and every one in circle.editors { editors.count_of(one) > 0 }
  }

  // This is a depth-first search, in which each editor on `path` is waiting for the next.
  var placed = List<Frozen<Editor>>(), path = List<Frozen<Editor>>(), unvisited = copy editors
  loop {
    invariant is_permutation(placed + path + unvisited, editors)
    invariant is_honored(placed)
    invariant none_must_precede(path, placed) and none_must_precede(unvisited, placed)
    invariant every i in 1..path.size { must_precede(path[i].value, path[i - 1].value) }

    // Unless a priority is overruled, `path` only has editors of the highest that's left.
    invariant if keeps_priorities { is_by_priority(placed) and is_by_priority(unvisited) }
    invariant if keeps_priorities {
      none_outranks(path, placed) and none_outranks(unvisited, placed)
    }

    invariant if keeps_priorities { none_outranks(path, path) and none_outranks(unvisited, path) }
    invariant if keeps_priorities {
      none_overrules(unvisited, path) and none_overrules(unvisited, unvisited)
    }

    if path.is_empty() {
      if unvisited.is_empty() { return placed }
      path.push(unvisited.remove(0))
    }

    editor = path[path.size - 1]
    if path.find_where(other => must_precede(other.value, editor.value)) is some(start) {
      prove every one in path { editors.count_of(one) > 0 } by {
        permutation_count_of(placed + path + unvisited, editors, one)
      }

      fail Circle { editors: path[start..].reversed() }
    }

    if unvisited.find_where(other => must_precede(other.value, editor.value)) is some(at) {
      path.push(unvisited.remove(at))
    } else {
      placed.push(path.remove(path.size - 1))
    }
  }
}
