// Rule 10: applying an answer about one folder to its listing at the bookmark gives its current
// listing. That's rule 1 for the folder's contents, with the folder's path before each of theirs.
part of changes

// `first` is the picture when the bookmark was given, and `last` is the picture at any later time.
pub proof fn answer_under_leads_to_current_listing(
  first: Tree,
  bookmark: Int,
  last: Tree,
  folder: Subfolder,
) {
  require first.is_at(bookmark), last.is_settled(), last.continues(first)
  claim if listing_under(first, folder) returns before
      and since_under(last, bookmark, folder) returns some(answer)
      and listing_under(last, folder) returns after {
    has_same_lines(applied(before, answer), after)
  }

  if listing_under(first, folder) returns before
      and since_under(last, bookmark, folder) returns some(answer)
      and listing_under(last, folder) returns after {
    tree.is_tree_if_settled(first)
    tree.is_tree_if_settled(last)
    then = last.journal.listings[bookmark]
    listing_under_ignores_order(before, first.journal.nodes, then, folder)
    net_effect_under_applies(before, answer, after, then, last.journal.nodes, folder)
  }
}

proof fn listing_under_ignores_order(
  listed: [Entry],
  entries: Entries,
  same: Entries,
  folder: Subfolder,
) {
  require is_tree(entries),
    is_tree(same),
    entries == same,
    is_listing_under(listed, entries, folder)
  claim is_listing_under(listed, same, folder)

  prove every id, node in entries {
    same.get(id) == node and path_in(entries, id) == path_in(same, id)
  } by {
    paths.order_is_ignored(entries, same, id)
  }
}

proof fn net_effect_under_applies(
  before: [Entry],
  answer: Changes,
  after: [Entry],
  then: Entries,
  now: Entries,
  folder: Subfolder,
) {
  require is_tree(then), is_tree(now), is_net_effect_under(answer, then, now, folder)
  require is_listing_under(before, then, folder), is_listing_under(after, now, folder)
  claim has_same_lines(applied(before, answer), after)

  prefix = folder.prefix.bytes
  inner_before = unprefixed(before, folder)
  inner_after = unprefixed(after, folder)
  inner_then = contents_of(then, folder)
  inner_now = contents_of(now, folder)
  lists_contents(before, then, folder)
  lists_contents(after, now, folder)
  prove every inner: Changes {
    if is_net_effect(inner, inner_then, inner_now) and is_prefixed(answer, inner, prefix) {
      has_same_lines(applied(before, answer), after)
    }
  } by {
    net_effect_applies(inner_before, inner, inner_after, inner_then, inner_now)
    paths_are_relative(inner_before, inner, inner_then, inner_now)
    applying_keeps_prefix(before, answer, inner_before, inner, folder)
    prefix_keeps_lines(applied(inner_before, inner), after, inner_after, prefix)
  }
}

spec fn unprefixed(listed: [Entry], folder: Subfolder) -> [Entry] {
  opaque

  claim if every entry in listed { folder.has_inside(entry.path.bytes) } {
    are_entries_prefixed(listed, result, folder.prefix.bytes)
  }

  listed.map(entry => Entry { ..entry, path: entry.path.trim_prefix(folder.prefix) })
}

proof fn lists_contents(listed: [Entry], entries: Entries, folder: Subfolder) {
  require is_tree(entries), is_listing_under(listed, entries, folder)
  claim is_tree(contents_of(entries, folder))
  claim is_listing(unprefixed(listed, folder), contents_of(entries, folder))
  claim are_entries_prefixed(listed, unprefixed(listed, folder), folder.prefix.bytes)

  inner = unprefixed(listed, folder)
  contents = contents_of(entries, folder)
  excerpt_is_tree(contents, entries, folder)
  prove are_entries_prefixed(listed, inner, folder.prefix.bytes)
  prove inner.all_distinct(entry => entry.path)
  prove every at in 0..inner.size {
    every id, node in entries {
      if line_of(listed[at]) == line_in(entries, id, node) {
        contents.get(id) is some(seen) and line_of(inner[at]) == line_in(contents, id, seen)
      }
    }
  }
}

spec fn is_relative(path: [u8]) -> Bool { not path.is_empty() and path[0] != '/' }

proof fn path_is_relative(entries: Entries, id: Id) {
  require is_tree(entries), entries.has(id)
  claim is_relative(path_in(entries, id))
  decreases path_in(entries, id).size

  if entries[id].place.folder != top { path_is_relative(entries, entries[id].place.folder) }
}

proof fn paths_are_relative(listed: [Entry], answer: Changes, then: Entries, now: Entries) {
  require is_tree(then), is_tree(now), is_listing(listed, then), is_net_effect(answer, then, now)
  claim every entry in listed { is_relative(entry.path.bytes) }
  claim every move in answer.moved { not move.to.is_empty() }

  prove every id, _ in then { is_relative(path_in(then, id)) } by { path_is_relative(then, id) }
}

// No move covers the folder, or one above it.
proof fn stays_above(path: [u8], moved: [Move]) {
  require path.is_empty() or is_relative(path)
  require every move in moved { move.from.size > path.size }
  claim destination(path, moved) == path
  decreases path.size

  if not path.is_empty() { stays_above(paths.split(path).0, moved) }
}

proof fn destination_keeps_prefix(path: [u8], moved: [Move], inner: [Move], folder: Subfolder) {
  require is_relative(path), are_moves_prefixed(moved, inner, folder.prefix.bytes)
  require every move in inner { not move.to.is_empty() }
  claim destination(folder.prefix.bytes + path, moved)
    == folder.prefix.bytes + destination(path, inner)
  claim not destination(path, inner).is_empty()
  decreases path.size

  prefix = folder.prefix.bytes
  if inner.find_where(move => move.from.bytes == path) is none {
    split_after_prefix(prefix, path)
    if path.has('/') {
      destination_keeps_prefix(paths.split(path).0, moved, inner, folder)
    } else {
      stays_above(prefix[..prefix.size - 1], moved)
    }
  }
}

proof fn split_after_prefix(prefix: [u8], path: [u8]) {
  require prefix.size > 1, prefix[prefix.size - 1] == '/', is_relative(path)
  claim paths.split(prefix + path).1 == paths.split(path).1
  claim if path.has('/') {
    is_relative(paths.split(path).0)
      and paths.split(prefix + path).0 == prefix + paths.split(path).0
  } else {
    paths.split(path) == ([], path) and paths.split(prefix + path).0 == prefix[..prefix.size - 1]
  }
}

spec fn survives(entry: Entry, answer: Changes) -> Bool {
  not answer.removed.has(entry.path) and not is_overwritten(carry(entry, answer).path, answer)
}

proof fn applies_in_turn(before: [Entry], answer: Changes) {
  require not before.is_empty()
  claim applied(before, answer)
    == (if survives(before[0], answer) { [carry(before[0], answer)] } else { [] })
      + applied(before[1..], answer)
}

proof fn applying_keeps_prefix(
  before: [Entry],
  answer: Changes,
  inner_before: [Entry],
  inner: Changes,
  folder: Subfolder,
) {
  require are_entries_prefixed(before, inner_before, folder.prefix.bytes)
  require is_prefixed(answer, inner, folder.prefix.bytes)
  require every entry in inner_before { is_relative(entry.path.bytes) }
  require every move in inner.moved { not move.to.is_empty() }
  claim applied(before, answer) == all_prefixed(applied(inner_before, inner), folder.prefix.bytes)
  decreases before.size

  if not before.is_empty() {
    applying_keeps_prefix(before[1..], answer, inner_before[1..], inner, folder)
    applies_in_turn(before, answer)
    fate_keeps_prefix(before[0], answer, inner_before[0], inner, folder)
  }
}

proof fn fate_keeps_prefix(
  entry: Entry,
  answer: Changes,
  inner_entry: Entry,
  inner: Changes,
  folder: Subfolder,
) {
  require line_of(entry) == prefixed(line_of(inner_entry), folder.prefix.bytes)
  require is_prefixed(answer, inner, folder.prefix.bytes), is_relative(inner_entry.path.bytes)
  require every move in inner.moved { not move.to.is_empty() }
  claim carry(entry, answer) == prefixed(carry(inner_entry, inner), folder.prefix.bytes)
  claim survives(entry, answer) == survives(inner_entry, inner)

  destination_keeps_prefix(inner_entry.path.bytes, answer.moved, inner.moved, folder)
}

spec fn all_prefixed(lines: [Line], prefix: [u8]) -> [Line] {
  lines.map(line => prefixed(line, prefix))
}

proof fn prefix_keeps_lines(lines: [Line], listed: [Entry], inner: [Entry], prefix: [u8]) {
  require has_same_lines(lines, inner), are_entries_prefixed(listed, inner, prefix)
  claim has_same_lines(all_prefixed(lines, prefix), listed)
}
