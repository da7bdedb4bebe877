// What the patterns mean, in terms of whole paths. `folders` are the names above an entry.
part of patterns

spec fn Part.fits(self, name: [Character]) -> Bool { wildcards.fits(@tokens, name, 0, 0) }

// Whether the parts before `next` stand for the folders, apart from any that a deep part skips.
spec fn leads_to(parts: [Part], next: Int, folders: [[Character]]) -> Bool {
  decreases folders.size

  if not (0 <= next < parts.size) { return false }
  innermost = folders.last() else return next == 0
  above = folders[..folders.size - 1]
  (parts[next].is_deep and leads_to(parts, next, above))
    or (next > 0 and parts[next - 1].fits(innermost) and leads_to(parts, next - 1, above))
}

spec fn Pattern.matches(self, folders: [[Character]], name: [Character], is_folder: Bool) -> Bool {
  (is_folder or not @needs_folder)
    and leads_to(@parts, @parts.size - 1, folders)
    and @parts[@parts.size - 1].fits(name)
}

// The last pattern that matches decides, and an entry that none matches is included.
spec fn Patterns.rule_out(
  self,
  folders: [[Character]],
  name: [Character],
  is_folder: Bool,
) -> Bool {
  any last in 0..@all.size {
    @all[last].matches(folders, name, is_folder)
      and not @all[last].is_negated
      and every later in last + 1..@all.size { not @all[later].matches(folders, name, is_folder) }
  }
}

spec fn is_scope(scope: Scope, everywhere: Scope, all: [Pattern], folders: [[Character]]) -> Bool {
  every step: Step {
    (scope.has(step) or everywhere.has(step))
      == (step.pattern < all.size and leads_to(all[step.pattern].parts, step.part, folders))
  }
}

spec fn Patterns.is_scope_of(self, scope: Scope, folders: [[Character]]) -> Bool {
  is_scope(scope, @everywhere, @all, folders)
}

// Whether a step is its pattern's last, and matches the entry.
spec fn Patterns.ends_at(self, step: Step, name: [Character], is_folder: Bool) -> Bool {
  @all.get(step.pattern) is some(pattern)
    and step.part + 1 == pattern.parts.size
    and (is_folder or not pattern.needs_folder)
    and pattern.parts[step.part].fits(name)
}

spec fn Step.before(self) -> Step { Step { ..self, part: max(@part - 1, 0) } }

// Whether a step is still due inside any folder that it's due in.
spec fn Patterns.waits_at(self, step: Step) -> Bool {
  @all.get(step.pattern) is some(pattern)
    and 0 < step.part < pattern.parts.size
    and pattern.parts[step.part].is_deep
}

// Whether the step before this one matches the folder.
spec fn Patterns.moves_on_to(self, step: Step, folder: [Character]) -> Bool {
  @all.get(step.pattern) is some(pattern)
    and 0 < step.part < pattern.parts.size
    and pattern.parts[step.part - 1].fits(folder)
}

// Whether one of the steps leads to `next` inside the folder.
spec fn Patterns.follows(self, steps: Scope, folder: [Character], next: Step) -> Bool {
  (@waits_at(next) and steps.has(next)) or (@moves_on_to(next, folder) and steps.has(next.before()))
}

proof fn matches_are_steps(patterns: Patterns, scope: Scope, is_folder: Bool) {
  claim every folders: [[Character]] {
    every name: [Character] {
      every at in 0..patterns.all.size {
        if patterns.is_scope_of(scope, folders)
            and patterns.all[at].matches(folders, name, is_folder) {
          scope.has(Step { pattern: at, part: patterns.all[at].parts.size - 1 })
            or patterns.everywhere.has(Step { pattern: at, part: patterns.all[at].parts.size - 1 })
        }
      }
    }
  }
}

proof fn steps_follow(patterns: Patterns, outer: Scope) {
  claim every folders: [[Character]] {
    every folder: [Character] {
      every next: Step {
        if patterns.is_scope_of(outer, folders) {
          (next.pattern < patterns.all.size
              and leads_to(patterns.all[next.pattern].parts, next.part, folders + [folder]))
            == (patterns.everywhere.has(next)
              or patterns.follows(outer, folder, next)
              or patterns.follows(patterns.everywhere, folder, next))
        }
      }
    }
  }
}
