// What patterns mean, written from README.md. It's slow, and only for patterns that aren't wrong.

// Whether the entry is excluded, or is inside a folder that is.
pub fn is_excluded(patterns: [Text], path: Str, is_folder: Bool) -> Bool {
  if path.cut_last('/') is (folder, some(_)) and is_excluded(patterns, folder, true) { return true }
  last =
    patterns.last_where(pattern => matches(pattern.strip_prefix("!") else pattern, path, is_folder))
  last is some(pattern) and not pattern.starts_with("!")
}

fn matches(pattern: Str, path: Str, is_folder: Bool) -> Bool {
  if pattern.strip_suffix("/") is some(rest) { return is_folder and matches(rest, path, true) }
  names = path.split('/').list()
  if not pattern.has('/') { return path_matches([pattern], names.last_items(1)) }
  path_matches(pattern.trim_prefix("/").split('/').list(), names)
}

fn path_matches(parts: [Str], names: [Str]) -> Bool {
  if parts.is_empty() or names.is_empty() { return parts.size == names.size }
  if parts[0] == "**" and parts.size > 1 {
    return path_matches(parts[1..], names) or path_matches(parts, names[1..])
  }

  name_matches(parts[0].char_list(), names[0].char_list()) and path_matches(parts[1..], names[1..])
}

pub fn name_matches(part: [Char], name: [Char]) -> Bool {
  match part {
    [] => name.is_empty()
    ['*', ..] => name_matches(part[1..], name) or (name.size > 0 and name_matches(part, name[1..]))
    ['?', ..] => name.size > 0 and name_matches(part[1..], name[1..])
    ['\\', plain, ..] => name.first() == plain and name_matches(part[2..], name[1..])
    [plain, ..] => name.first() == plain and name_matches(part[1..], name[1..])
  }
}

// Patterns for tests to generate, about entries that are named a, b or c.
table Part | text: Str {
  a        | "a"
  b        | "b"
  c        | "c"
  star     | "*"
  stars    | "**"
}

type Parts = List<Part> where 1 <= it.size <= 4

pub data Rule { is_negated: Bool, has_leading_slash: Bool, parts: Parts, needs_folder: Bool }
pub type Rules = List<Rule> where it.size <= 4

pub fn spell(rules: Rules) -> List<Text> {
  rules.map(rule => {
    start =
      "{if rule.is_negated { "!" } else { "" }}{if rule.has_leading_slash { "/" } else { "" }}"
    path = rule.parts.map(part => part.text).join("/")
    "{start}{path}{if rule.needs_folder { "/" } else { "" }}"
  })
}
