// What patterns mean, written from README.md. It's slow, and only for patterns that aren't wrong.

pub fn name_matches(part: [Char], name: [Char]) -> Bool {
  match part {
    [] => name.is_empty()
    ['*', ..] => name_matches(part[1..], name) or (name.size > 0 and name_matches(part, name[1..]))
    ['?', ..] => name.size > 0 and name_matches(part[1..], name[1..])
    ['\\', plain, ..] => name.first() == plain and name_matches(part[2..], name[1..])
    [plain, ..] => name.first() == plain and name_matches(part[1..], name[1..])
  }
}
