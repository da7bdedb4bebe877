// Rule 1: applying an answer to the listing at its bookmark gives the current listing.
part of changes

// The three steps of "Applying an answer" in README.md.
spec fn applied(before: [Entry], answer: Changes) -> [Line] {
  kept = before.filter(entry => not answer.removed.has(entry.path))
  carried = kept.map(entry => carry(entry, answer))
  unedited = carried.filter(line => not is_overwritten(line.path, answer))
  unedited + (answer.added + answer.edited).map(entry => line_of(entry))
}

spec fn carry(entry: Entry, answer: Changes) -> Line {
  Line { path: destination(entry.path.bytes, answer.moved), details: entry.details.value }
}

spec fn is_overwritten(path: [u8], answer: Changes) -> Bool {
  any entry in answer.edited { entry.path.bytes == path }
}

// A move takes along what's inside it, and if several cover a path, the innermost counts.
spec fn destination(path: [u8], moved: [Move]) -> [u8] {
  opaque

  decreases path.size

  if path.is_empty() { return [] }
  if moved.first_where(move => move.from.bytes == path) is some(move) { return move.to.bytes }
  (folder, name) = paths.split(path)
  paths.below(destination(folder, moved), name)
}

spec fn has_same_lines(lines: [Line], listed: [Entry]) -> Bool {
  opaque

  lines.all_distinct(line => line.path)
    and (every line in lines {
      any entry in listed { line_of(entry) == line }
    })
    and (every entry in listed { lines.has(line_of(entry)) })
}

// `first` is the picture when the bookmark was given, and `last` is the picture at any later time.
pub proof fn answer_leads_to_current_listing(first: Tree, bookmark: Int, last: Tree) {
  require first.is_at(bookmark), last.is_settled(), last.continues(first)
  claim if listing(first) returns before
      and since(last, bookmark) returns some(answer)
      and listing(last) returns after {
    has_same_lines(applied(before, answer), after)
  }

  if listing(first) returns before
      and since(last, bookmark) returns some(answer)
      and listing(last) returns after {
    tree.is_tree_if_settled(first)
    tree.is_tree_if_settled(last)
    then = last.journal.listings[bookmark]
    listing_ignores_order(before, first.journal.nodes, then)
    net_effect_applies(before, answer, after, then, last.journal.nodes)
  }
}
