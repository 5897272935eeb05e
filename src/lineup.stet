// A topic's editors, in the order that they run, as they come and go.
import ./name { Name }
import ./order {
  Circle, Editor, Editors, arrange, is_by_priority, is_circle, is_honored, none_overrules,
}

pub type Lineup {
  pub readonly editors: Editors = [],
  pub readonly is_stale: Bool = false,  // whether it needs a `refresh` before it's used
}
  claim is_honored(@editors)
  claim if none_overrules(@editors, @editors) and not @is_stale { is_by_priority(@editors) }
  claim @editors.all_distinct(editor => editor.name)

pub fn Lineup.new() -> Lineup { Lineup {} }

pub fn Lineup.names(self) -> List<Name> { @editors.map(editor => editor.name) }

// Adds an editor, or replaces its declaration. The order doesn't depend on who declared first.
pub fn Lineup.declare(edit self, editor: Editor) fails Circle {
  claim if succeeds { is_permutation(@editors, (old self).editors_with(editor)) }
  claim if succeeds { not @is_stale } else { identical(self, old self) }

  // A refusal names a real circle, among the editors that the topic would have had.
  claim if fails Circle(circle) {
    is_circle(circle.editors)
      and every one in circle.editors { @editors_with(editor).count_of(one) > 0 }
  }

  @editors = arrange(@editors_with(editor))
  @is_stale = false
}

// Returns the editors, with `editor` in place of any that has its name.
fn Lineup.editors_with(self, editor: Editor) -> Editors {
  claim is_permutation(
    result,
    @editors.filter(other => other.name != editor.name) + [Frozen.of(editor)],
  )

  var editors = @editors.filter(other => other.name != editor.name)
  editors.push(Frozen.of(editor))
  editors
}

// The others keep their order, so a mod that crashes doesn't reshuffle the rest. But one that ran
// out of priority order may have been all that kept another from its own priority. That's left to
// `refresh`, since a mod can leave a thousand topics at once.
pub fn Lineup.withdraw(edit self, mod: Name) {
  claim identical(@editors, (old @editors).filter(editor => editor.name != mod))
  claim if is_by_priority(old @editors) { @is_stale == old @is_stale }

  if @is_out_of_priority_order(mod) { @is_stale = true }
  @editors.retain(editor => editor.name != mod)
}

// Whether a mod runs behind a lower priority than the one that it gave, or ahead of a higher one.
fn Lineup.is_out_of_priority_order(self, mod: Name) -> Bool {
  at = @editors.find_where(editor => editor.name == mod) else return false
  priority = @editors[at].priority
  @editors[..at].any(other => other.priority < priority)
    or @editors[at + 1..].any(other => other.priority > priority)
}

// Places the editors afresh.
pub fn Lineup.refresh(edit self) {
  claim is_permutation(@editors, old @editors) and not @is_stale

  @editors = arrange(@editors) catch _ { panic("editors in an order have no circle") }
  @is_stale = false
}

// What a mod's author counts on, said without `must_precede`.
pub proof fn each_mod_runs_where_it_asked(lineup: Lineup, mine: Size, theirs: Size) {
  require mine < lineup.editors.size and theirs < lineup.editors.size
  claim if lineup.editors[mine].before.has(lineup.names()[theirs]) { mine < theirs }
  claim if lineup.editors[mine].after.has(lineup.names()[theirs]) { theirs < mine }

  // That goes for two editors on either side of a mod that isn't there, too.
  claim every third in lineup.editors[mine].before {
    if lineup.editors[theirs].after.has(third) { mine < theirs }
  }
}
