// Which entries are excluded.
//
// A path is matched a folder at a time, so an entry is judged by its name and its folder's scope.
// If a move leaves a folder's scope as it was, the same entries are excluded all the way down.
part patterns/meaning

import system
import ./wildcards { Character, Flaw, Token }

// A part is deep if any number of folders may come before it. That's how `**` is kept, and a
// pattern that matches a name at any depth.
data Part { tokens: List<Token>, is_deep: Bool }

data Pattern { parts: List<Part>, is_negated: Bool, needs_folder: Bool }

// A part of a pattern, whose earlier parts have been matched.
pub data Step { pattern: Size, part: Size }

// The steps that a folder's names are matched against, apart from those that every folder has. For
// most folders it's empty.
pub type Scope = Set<Step>

pub type Patterns {
  all: List<Pattern> = [],
  everywhere: Scope = Set(),
  pub readonly top: Scope = Set(),
}
  claim is_scope(@top, @everywhere, @all, [])
  claim every step: Step {
    @everywhere.has(step)
      == (step.part == 0
        and @all.get(step.pattern) is some(pattern)
        and pattern.parts.first() is some(first)
        and first.is_deep)
  }

pub data WrongPattern { text: Text, flaw: Flaw }

pub WrongPattern is Shown {
  fn text(self) -> LogLine {
    "the pattern '{system.unquoted_line(@text)}' is wrong: {@flaw.reason}"
  }
}

pub fn Patterns.new() -> Patterns { Patterns {} }

// The patterns are spelled as file names are, with any byte that isn't UTF-8 escaped.
pub fn Patterns.of(texts: [Text]) -> Patterns {
  var patterns = Patterns {}
  for text in texts {
    pattern = parse(system.raw_name_bytes(text)) catch flaw { fail WrongPattern { text, flaw } }
    patterns.add(pattern)
  }

  patterns
}

fn Patterns.add(edit self, take pattern: Pattern) {
  first = Step { pattern: @all.size, part: 0 }
  if pattern.parts[0].is_deep { @everywhere.add(first) } else { @top.add(first) }
  @all.push(pattern)
}

fn parse(text: [u8]) -> Pattern {
  positive = text.strip_prefix("!") else text
  path = positive.strip_suffix("/") else positive
  spellings = (path.strip_prefix("/") else path).split('/').list()
  var parts = List<Part>(), is_deep = not path.has('/')
  for at, spelling in spellings {
    if spelling == "**" and at + 1 < spellings.size {
      is_deep = true
    } else {
      parts.push(Part { tokens: wildcards.parse(spelling), is_deep: replace(edit is_deep, false) })
    }
  }

  Pattern { parts, is_negated: text.starts_with("!"), needs_folder: text.ends_with("/") }
}

pub fn Patterns.is_empty(self) -> Bool { @all.is_empty() }

// Whether an entry is excluded, given the scope of the included folder that it's in.
pub fn Patterns.excludes(self, scope: Scope, name: Str, is_folder: Bool) -> Bool {
  claim every folders: [[Character]] {
    if @is_scope_of(scope, folders) { result == @rule_out(folders, characters_of(name), is_folder) }
  }

  proof matches_are_steps(self, scope, is_folder)
  if scope.is_empty() and @everywhere.is_empty() { return false }
  characters = characters_of(name)
  last =
    max(@last_match(scope, characters, is_folder), @last_match(@everywhere, characters, is_folder))

  last >= 0 and not @all[last].is_negated
}

// Returns the last pattern that ends with one of the steps and matches the entry, or else -1.
fn Patterns.last_match(self, steps: Scope, name: [Character], is_folder: Bool) -> Int {
  claim every step in steps {
    not @ends_at(step, name, is_folder) or step.pattern <= result
  }

  claim result == -1
    or any step in steps { step.pattern == result and @ends_at(step, name, is_folder) }

  var last = -1
  for step in steps {
    Pattern { parts, needs_folder, .. } = @all[step.pattern]
    if step.part + 1 == parts.size
        and (is_folder or not needs_folder)
        and wildcards.matches(parts[step.part].tokens, name) {
      last = max(last, step.pattern)
    }
  }

  last
}

// Returns a folder's scope, given that of the folder that it's in.
pub fn Patterns.enter(self, outer: Scope, name: Str) -> Scope {
  claim every folders: [[Character]] {
    if @is_scope_of(outer, folders) { @is_scope_of(result, folders + [characters_of(name)]) }
  }

  proof steps_follow(self, outer)
  var inner = Scope()
  if outer.is_empty() and @everywhere.is_empty() { return inner }
  characters = characters_of(name)
  @advance(outer, characters, edit inner)
  @advance(@everywhere, characters, edit inner)
  inner
}

fn Patterns.advance(self, steps: Scope, folder: [Character], edit inner: Scope) {
  claim every next: Step {
    inner.has(next) == ((old inner).has(next) or @follows(steps, folder, next))
  }

  for step in steps {
    invariant every next: Step {
      inner.has(next)
        == ((old inner).has(next)
          or (@waits_at(next) and steps.has(next) and not _rest.has(next))
          or (@moves_on_to(next, folder)
            and steps.has(next.before())
            and not _rest.has(next.before())))
    }

    parts = @all[step.pattern].parts
    if step.part > 0 and parts[step.part].is_deep { inner.add(step) }
    if step.part + 1 < parts.size and wildcards.matches(parts[step.part].tokens, folder) {
      inner.add(Step { ..step, part: step.part + 1 })
    }
  }
}

// Whether the entry at a path below the top is excluded, or is inside a folder that is.
pub fn Patterns.excludes_path(self, names: [Text], is_folder: Bool) -> Bool {
  var scope = copy @top
  for at, name in names {
    if @excludes(scope, name, is_folder or at + 1 < names.size) { return true }
    scope = @enter(scope, name)
  }

  false
}

fn characters_of(name: Str) -> List<Character> { wildcards.characters(system.raw_name_bytes(name)) }
