// Puts a topic's editors in an order that honors their declarations, and then their priorities.
import ./name { Name }

// The higher it is, the earlier an editor runs.
pub type Priority = Int where -1000 <= it <= 1000

// An editor's declaration: it has to run before some mods, and after others.
pub data Editor { name: Name, before: Set<Name>, after: Set<Name>, priority: Priority }

pub type Editors = List<Frozen<Editor>>

// Editors of which each must precede the next, and the last must precede the first.
pub data Circle { editors: Editors }

// The last case orders two editors around a third mod, whether or not it's there. Without it, a
// circle through an absent mod would be accepted, and that mod would be refused when it came.
pub fn must_precede(first: Editor, second: Editor) -> Bool {
  // It never invents an order that neither editor asked for, which would refuse an innocent mod.
  claim if result and not first.before.has(second.name) and not second.after.has(first.name) {
    any third in second.after { first.before.has(third) }
  }

  first.before.has(second.name)
    or second.after.has(first.name)
    or first.before.has_any(second.after)
}

// Puts editors in the order that they run.
pub fn arrange(take editors: Editors) -> Editors fails Circle {
  claim if succeeds { is_honored(result) and is_permutation(result, old editors) }
  spec keeps_priorities = none_overrules(old editors, old editors)
  claim if succeeds and keeps_priorities { is_by_priority(result) }
  claim if fails Circle(circle) { is_circle_among(circle.editors, old editors) }

  var (placed, back) = front_and_back(editors)
  while not back.is_empty() {
    invariant is_permutation(placed + back, old editors)
    invariant if keeps_priorities { stays_by_priority(placed, back) }

    // Each editor at the back took its followers along, so none has to get past the front.
    invariant is_honored(placed) and none_must_precede(back, placed)

    place_first(edit back, edit placed)
  }

  placed
}

// This is the rule of priority. Of the editors that are waiting, the one whose priority is farthest
// from 0 goes next: to the back if that's negative, and otherwise to the front. It takes along any
// that a declaration puts in its way, which README.md says then run at its priority.
//
// The front is in its final order. The back has yet to be placed by its declarations.
fn front_and_back(take editors: Editors) -> (Editors, Editors) fails Circle {
  // An editor gives way only to one whose priority is at least as far from 0.
  claim before place_first(waiting, _) { is_farthest_from_0(0, waiting) }
  claim before take_lowest(waiting) { is_farthest_from_0(waiting.size - 1, waiting) }

  claim if succeeds { is_permutation(result.0 + result.1, old editors) }
  claim if succeeds {
    is_honored(result.0) and none_must_precede(result.1, result.0)
  }

  spec keeps_priorities = none_overrules(old editors, old editors)
  claim if succeeds and keeps_priorities { stays_by_priority(result.0, result.1) }
  claim if fails Circle(circle) { is_circle_among(circle.editors, old editors) }

  var waiting = by_priority(editors), front = Editors(), back = Editors()
  while not waiting.is_empty() {
    invariant is_permutation(front + waiting + back, old editors)
    invariant is_honored(front) and is_by_priority(waiting)
    invariant none_must_precede(waiting, front)
    invariant none_must_precede(back, front) and none_must_precede(back, waiting)
    invariant if keeps_priorities { is_by_priority(front) and none_is_higher(waiting, front) }
    invariant if keeps_priorities {
      is_by_priority(back) and none_is_higher(back, front) and none_is_higher(back, waiting)
    }

    if waiting[0].priority >= -waiting[waiting.size - 1].priority {
      place_first(edit waiting, edit front)
    } else {
      back = take_lowest(edit waiting) + back
    }
  }

  (front, back)
}

// Sorts editors from the highest priority to the lowest, and then by name.
fn by_priority(take editors: Editors) -> Editors {
  claim is_permutation(result, old editors) and is_by_priority(result)

  editors.sort_by(editor => (-editor.priority, editor.name[..]))
  editors
}

// Takes the editors of the lowest priority, and all that must follow them, directly or through
// others.
fn take_lowest(edit waiting: Editors) -> Editors {
  proved require not waiting.is_empty() and is_by_priority(waiting)
  claim is_permutation(waiting + result, old waiting)
  claim is_by_priority(waiting) and is_by_priority(result)
  claim none_must_precede(result, waiting)
  claim every one in waiting {
    one.priority > (old waiting)[(old waiting).size - 1].priority
  }

  spec keeps_priorities = none_overrules(old waiting, old waiting)
  claim if keeps_priorities { none_is_higher(result, waiting) }

  lowest = waiting[waiting.size - 1].priority
  var taken = waiting.split_off(waiting.partition_point(one => one.priority > lowest)), done = 0
  while done < taken.size {
    invariant is_permutation(waiting + taken, old waiting) and is_by_priority(waiting)
    invariant none_must_precede(taken[..done], waiting)
    invariant if keeps_priorities {
      every one in taken { one.priority == lowest }
    }

    taken.append(take_followers(taken[done].value, edit waiting))
    done += 1
  }

  by_priority(taken)
}

fn take_followers(leader: Editor, edit waiting: Editors) -> Editors {
  claim is_permutation(waiting + result, old waiting)
  claim if is_by_priority(old waiting) { is_by_priority(waiting) }
  claim every one in result { must_precede(leader, one.value) }
  claim every one in waiting { not must_precede(leader, one.value) }

  var followers = Editors()
  for at in reverse 0..waiting.size {
    if must_precede(leader, waiting[at].value) { followers.push(waiting.remove(at)) }
  }

  followers
}

// Places the first editor that's waiting, after first placing all that must precede it.
fn place_first(edit waiting: Editors, edit placed: Editors) fails Circle {
  proved require not waiting.is_empty()
    and is_honored(placed)
    and none_must_precede(waiting, placed)
  claim if succeeds { identical(placed.last(), (old waiting).first()) }
  claim if succeeds { is_honored(placed) and none_must_precede(waiting, placed) }
  claim if succeeds { is_permutation(placed + waiting, old placed + old waiting) }
  claim every one in waiting { (old waiting).count_of(one) > 0 }
  claim if is_by_priority(old waiting) { is_by_priority(waiting) }
  spec keeps_priorities = stays_by_priority(old placed, old waiting)
  claim if succeeds and keeps_priorities { stays_by_priority(placed, waiting) }
  claim if fails Circle(circle) { is_circle_among(circle.editors, old waiting) }

  // This is a depth-first search, in which each editor on `path` has to follow the next.
  var path: Editors = [waiting.remove(0)]
  while not path.is_empty() {
    invariant is_permutation(placed + path + waiting, old placed + old waiting)
    invariant every one in path { (old waiting).count_of(one) > 0 }
    invariant every one in waiting { (old waiting).count_of(one) > 0 }
    invariant identical(path.first() else placed.last(), (old waiting).first())
    invariant is_honored(placed)
    invariant none_must_precede(path, placed) and none_must_precede(waiting, placed)
    invariant every i in 1..path.size { must_precede(path[i].value, path[i - 1].value) }
    invariant if is_by_priority(old waiting) { is_by_priority(waiting) }

    // Unless a priority is overruled, `path` only has editors of the highest that's left.
    invariant if keeps_priorities { stays_by_priority(placed, waiting) }
    invariant if keeps_priorities { none_is_higher(path, placed) and none_is_higher(path, path) }
    invariant if keeps_priorities {
      none_is_higher(waiting, path) and none_overrules(waiting, path)
    }

    editor = path[path.size - 1]
    if path.find_where(other => must_precede(other.value, editor.value)) is some(start) {
      fail Circle { editors: path[start..].reversed() }
    }

    if waiting.find_where(other => must_precede(other.value, editor.value)) is some(at) {
      path.push(waiting.remove(at))
    } else {
      placed.push(path.remove(path.size - 1))
    }
  }
}

// The rest are terms for the claims.

// No editor must precede one that's ahead of it, or itself.
pub spec fn is_honored(editors: [Frozen<Editor>]) -> Bool {
  every j in 0..editors.size {
    every i in 0..=j { not must_precede(editors[j].value, editors[i].value) }
  }
}

// No editor is ahead of one with a higher priority.
pub spec fn is_by_priority(editors: [Frozen<Editor>]) -> Bool {
  every j in 0..editors.size {
    every i in 0..j { editors[i].priority >= editors[j].priority }
  }
}

// None of these editors must precede one of the others that has a higher priority.
pub spec fn none_overrules(editors: [Frozen<Editor>], others: [Frozen<Editor>]) -> Bool {
  every one in editors {
    every other in others {
      if must_precede(one.value, other.value) { one.priority >= other.priority }
    }
  }
}

// None of these editors has a higher priority than any of the others.
spec fn none_is_higher(editors: [Frozen<Editor>], others: [Frozen<Editor>]) -> Bool {
  every one in editors {
    every other in others { one.priority <= other.priority }
  }
}

pub spec fn is_circle(editors: [Frozen<Editor>]) -> Bool {
  editors.size > 0
    and must_precede(editors[editors.size - 1].value, editors[0].value)
    and every i in 1..editors.size { must_precede(editors[i - 1].value, editors[i].value) }
}

spec fn none_must_precede(later: [Frozen<Editor>], earlier: [Frozen<Editor>]) -> Bool {
  every one in later {
    every other in earlier { not must_precede(one.value, other.value) }
  }
}

spec fn is_farthest_from_0(at: Int, editors: [Frozen<Editor>]) -> Bool {
  editors.get(at) is some(leader)
    and every one in editors { one.priority.abs() <= leader.priority.abs() }
}

spec fn is_circle_among(circle: [Frozen<Editor>], editors: [Frozen<Editor>]) -> Bool {
  is_circle(circle) and every one in circle { editors.count_of(one) > 0 }
}

// Whether `placed` and then `waiting` go by priority, and no declaration will upset that.
spec fn stays_by_priority(placed: [Frozen<Editor>], waiting: [Frozen<Editor>]) -> Bool {
  is_by_priority(placed)
    and is_by_priority(waiting)
    and none_is_higher(waiting, placed)
    and none_overrules(waiting, waiting)
}
