// Rule 10: what a listing and an answer about one folder have to be.
part of changes

// Whether a listing has each of the entries inside the folder, and nothing else.
pub spec fn is_listing_under(listed: [Entry], entries: Entries, folder: Subfolder) -> Bool {
  opaque

  listed.all_distinct(entry => entry.path)
    and (every entry in listed {
      folder.has_inside(entry.path.bytes) and is_line_of(line_of(entry), entries)
    })
    and (every id, node in entries {
      not folder.has_inside(path_in(entries, id))
        or any entry in listed { line_of(entry) == line_in(entries, id, node) }
    })
}

// Whether what's inside the folder is unknown, since it or a folder above it can't be read.
pub spec fn is_hidden(entries: Entries, folder: Subfolder) -> Bool {
  opaque

  any id, node in entries {
    node.details.kind is :unreadable_folder and folder.is_at_or_below(path_in(entries, id))
  }
}

// How an entry is in a tree whose top is the folder, or none if it's outside.
spec fn seen_in(entries: Entries, id: Id, folder: Subfolder) -> Node? {
  node = try entries.get(id)
  if not folder.has_inside(path_in(entries, id)) { return none }
  if folder.has_inside(path_in(entries, node.place.folder)) { return node }
  Node { ..node, place: Place { ..node.place, folder: top } }
}

// What's inside the folder, as a tree of its own.
spec fn contents_of(entries: Entries, folder: Subfolder) -> Entries {
  opaque

  claim every id: Id { result.get(id) == seen_in(entries, id, folder) }

  seen_among(entries.entry_list().map(pair => pair.key), entries, folder)
}

// The size is limited because a Map's is.
spec fn seen_among(ids: [Id], entries: Entries, folder: Subfolder) -> Entries {
  opaque

  require ids.size < 1 << 32
  claim every id: Id {
    result.get(id) == if ids.has(id) { seen_in(entries, id, folder) } else { none }
  }

  inside = ids.filter(id => seen_in(entries, id, folder) is not none)
  map_of(inside.map(id => (id, seen_in(entries, id, folder) else entries[id])))
}

// A spec function can't build a Map itself.
fn map_of(pairs: [(Id, Node)]) -> Entries {
  require pairs.size < 1 << 32
  claim never panics
  claim every pair in pairs { result.has(pair.0) }
  claim every id, node in result { pairs.has((id, node)) }

  var entries = Entries()
  for pair in pairs { entries[pair.0] = pair.1 }
  entries
}

// It's the net effect on the folder's contents, with the folder's path before each of theirs.
pub spec fn is_net_effect_under(
  answer: Changes,
  then: Entries,
  now: Entries,
  folder: Subfolder,
) -> Bool {
  opaque

  any inner: Changes {
    is_net_effect(inner, contents_of(then, folder), contents_of(now, folder))
      and is_prefixed(answer, inner, folder.prefix.bytes)
  }
}

spec fn is_prefixed(answer: Changes, inner: Changes, prefix: [u8]) -> Bool {
  are_paths_prefixed(answer.removed, inner.removed, prefix)
    and are_moves_prefixed(answer.moved, inner.moved, prefix)
    and are_entries_prefixed(answer.added, inner.added, prefix)
    and are_entries_prefixed(answer.edited, inner.edited, prefix)
}

spec fn are_paths_prefixed(outer: [Text], inner: [Text], prefix: [u8]) -> Bool {
  outer.size == inner.size
    and every at in 0..outer.size { outer[at].bytes == prefix + inner[at].bytes }
}

spec fn are_moves_prefixed(outer: [Move], inner: [Move], prefix: [u8]) -> Bool {
  outer.size == inner.size and every at in 0..outer.size {
    outer[at].from.bytes == prefix + inner[at].from.bytes
      and outer[at].to.bytes == prefix + inner[at].to.bytes
  }
}

spec fn are_entries_prefixed(outer: [Entry], inner: [Entry], prefix: [u8]) -> Bool {
  outer.size == inner.size
    and every at in 0..outer.size { line_of(outer[at]) == prefixed(line_of(inner[at]), prefix) }
}

spec fn prefixed(line: Line, prefix: [u8]) -> Line { Line { ..line, path: prefix + line.path } }

pub spec fn names_nothing_outside(answer: Changes, folder: Subfolder) -> Bool {
  (every path in answer.removed { folder.has_inside(path.bytes) })
    and (every move in answer.moved {
      folder.has_inside(move.from.bytes) and folder.has_inside(move.to.bytes)
    })
    and (every entry in answer.added { folder.has_inside(entry.path.bytes) })
    and (every entry in answer.edited { folder.has_inside(entry.path.bytes) })
}
