// The steps of the proofs in narrowing.stet.
part of changes

// Whether the entries are some of the folder's contents, with each folder that they're in.
spec fn is_excerpt(some_of: Entries, entries: Entries, folder: Subfolder) -> Bool {
  every id, node in some_of {
    seen_in(entries, id, folder) == node
      and (node.place.folder == top or some_of.has(node.place.folder))
  }
}

// How an entry's path goes on from its folder's.
proof fn step_down(entries: Entries, id: Id, folder: Subfolder) {
  require is_tree(entries), entries.has(id)
  claim path_in(entries, id).size > path_in(entries, entries[id].place.folder).size
  claim if folder.has_inside(path_in(entries, entries[id].place.folder)) {
    folder.has_inside(path_in(entries, id))
      and path_in(entries, id).size > folder.prefix.size + entries[id].place.name.size
  } else if folder.has_inside(path_in(entries, id)) {
    path_in(entries, id) == folder.prefix.bytes + entries[id].place.name.bytes
      and path_in(entries, entries[id].place.folder) + ['/'] == folder.prefix.bytes
  }

  claim if folder.is_near(path_in(entries, id)) and entries[id].place.folder != top {
    folder.is_near(path_in(entries, entries[id].place.folder))
  }

  subfolder.step_down(folder, path_in(entries, entries[id].place.folder), entries[id].place.name)
}

// An entry's path in an excerpt is its own, without the folder's.
proof fn path_in_excerpt(
  some_of: Entries,
  entries: Entries,
  folder: Subfolder,
  unused: SpecMap<Id, Node>,
  id: Id,
) {
  require is_tree(entries), is_excerpt(some_of, entries, folder), some_of.has(id)
  require every other: Id {
    unused.get(other) == some_of.get(other)
      or (not unused.has(other) and path_in(entries, other).size > path_in(entries, id).size)
  }

  claim path_in(entries, id) == folder.prefix.bytes + paths.path_among(unused, id)
  claim not paths.path_among(unused, id).is_empty()
  decreases path_in(entries, id).size

  step_down(entries, id, folder)
  above = some_of[id].place.folder
  prove not unused.has(top)
  if above != top {
    path_in_excerpt(some_of, entries, folder, unused.without(id), above)
  }
}

proof fn excerpt_is_tree(some_of: Entries, entries: Entries, folder: Subfolder) {
  require is_tree(entries), is_excerpt(some_of, entries, folder)
  claim is_tree(some_of)
  claim every id, _ in some_of {
    path_in(entries, id) == folder.prefix.bytes + path_in(some_of, id)
  }

  prove every id, _ in some_of {
    path_in(entries, id) == folder.prefix.bytes + path_in(some_of, id)
      and not path_in(some_of, id).is_empty()
  } by {
    path_in_excerpt(some_of, entries, folder, SpecMap.of(some_of), id)
  }

  prove not some_of.has(top)
  prove every id, node in some_of {
    path_in(some_of, id) == paths.below(path_in(some_of, node.place.folder), node.place.name)
  } by {
    step_down(entries, id, folder)
  }

  prove every id, node in some_of {
    every other, its in some_of { id == other or node.place != its.place }
  } by {
    paths.all_paths_differ(entries)
  }
}

proof fn contents_are_excerpt(entries: Entries, folder: Subfolder) {
  require is_tree(entries)
  claim is_excerpt(contents_of(entries, folder), entries, folder)
}

// Whether the entries that go along with this one are seen alike from the folder, then and now.
spec fn is_steady(id: Id, then: Entries, now: Entries, folder: Subfolder) -> Bool {
  before = path_in(then, id)
  after = path_in(now, id)
  before == after
    or (folder.has_inside(before) and folder.has_inside(after))
    or not (folder.is_near(before) or folder.is_near(after))
}

// Whether the set has each entry that changed, and what's in each of its folders that isn't steady.
spec fn has_affected(ids: Set<Id>, then: Entries, now: Entries, folder: Subfolder) -> Bool {
  opaque

  (every id: Id { ids.has(id) or then.get(id) == now.get(id) })
    and (every id, node in now {
      ids.has(id)
        or not ids.has(node.place.folder)
        or is_steady(node.place.folder, then, now, folder)
    })
}

// An entry that isn't affected looks the same from the folder, then and now.
proof fn the_rest_is_steady(ids: Set<Id>, then: Entries, now: Entries, folder: Subfolder, id: Id) {
  require is_tree(then), is_tree(now), has_affected(ids, then, now, folder), not ids.has(id)
  claim is_steady(id, then, now, folder)
  claim seen_in(then, id, folder) == seen_in(now, id, folder)
  decreases path_in(now, id).size

  if now.get(id) is some(node) {
    step_down(then, id, folder)
    step_down(now, id, folder)
    if not ids.has(node.place.folder) {
      the_rest_is_steady(ids, then, now, folder, node.place.folder)
    }

    prove is_steady(node.place.folder, then, now, folder)
  }
}

// Whether an entry is in both smaller trees just as in the larger ones, or else hasn't changed.
spec fn leaves_out_no_change(
  some_then: Entries,
  some_now: Entries,
  then: Entries,
  now: Entries,
) -> Bool {
  (every id: Id {
    if some_then.has(id) or some_now.has(id) {
      some_then.get(id) == then.get(id) and some_now.get(id) == now.get(id)
    } else {
      then.get(id) == now.get(id)
    }
  })
    and (every id, _ in some_then { path_in(some_then, id) == path_in(then, id) })
    and (every id, _ in some_now { path_in(some_now, id) == path_in(now, id) })
}

proof fn unchanged_entries_add_nothing(
  answer: Changes,
  some_then: Entries,
  some_now: Entries,
  then: Entries,
  now: Entries,
  replaced: Replaced,
) {
  require is_tree(then), is_tree(now), leaves_out_no_change(some_then, some_now, then, now)
  require is_net_effect_given(answer, some_then, some_now, replaced)
  claim is_net_effect_given(answer, then, now, replaced)

  prove every id, _ in replaced { now.has(id) and not then.has(id) }
  prove has_replacements(replaced, then, now)
  prove has_removals(answer.removed, then, now, replaced)
  prove every id: Id {
    is_moved(id, then, now, replaced) == is_moved(id, some_then, some_now, replaced)
  }

  prove has_moves(answer.moved, then, now, replaced)
  prove has_additions(answer.added, then, now, replaced)
  prove every id, node in now {
    is_edited(id, node, then, replaced)
      == (some_now.has(id) and is_edited(id, node, some_then, replaced))
  }

  prove has_edits(answer.edited, then, now, replaced)
}

// Comparing two excerpts gives the answer for all of the folder's contents.
proof fn excerpt_has_net_effect(
  answer: Changes,
  some_then: Entries,
  some_now: Entries,
  then: Entries,
  now: Entries,
  folder: Subfolder,
) {
  require is_tree(then), is_tree(now), is_net_effect(answer, some_then, some_now)
  require are_excerpts(some_then, some_now, then, now, folder)
  claim is_net_effect(answer, contents_of(then, folder), contents_of(now, folder))

  all_then = contents_of(then, folder)
  all_now = contents_of(now, folder)
  paths_agree(some_then, then, folder)
  paths_agree(some_now, now, folder)
  prove every replaced: Replaced {
    if is_net_effect_given(answer, some_then, some_now, replaced) {
      is_net_effect(answer, all_then, all_now)
    }
  } by {
    unchanged_entries_add_nothing(answer, some_then, some_now, all_then, all_now, replaced)
  }
}

proof fn paths_agree(some_of: Entries, entries: Entries, folder: Subfolder) {
  require is_tree(entries), is_excerpt(some_of, entries, folder)
  claim is_tree(contents_of(entries, folder))
  claim every id, _ in some_of {
    path_in(some_of, id) == path_in(contents_of(entries, folder), id)
  }

  excerpt_is_tree(some_of, entries, folder)
  excerpt_is_tree(contents_of(entries, folder), entries, folder)
}

// Whether two excerpts have the same entries, then and now, and all that differ among them.
spec fn are_excerpts(
  some_then: Entries,
  some_now: Entries,
  then: Entries,
  now: Entries,
  folder: Subfolder,
) -> Bool {
  is_excerpt(some_then, then, folder) and is_excerpt(some_now, now, folder) and every id: Id {
    if some_then.has(id) or some_now.has(id) {
      some_then.get(id) == seen_in(then, id, folder)
        and some_now.get(id) == seen_in(now, id, folder)
    } else {
      seen_in(then, id, folder) == seen_in(now, id, folder)
    }
  }
}

// A walk that enters each folder near the one that's asked about misses nothing inside it.
proof fn near_entries_are_reached(ids: Set<Id>, entries: Entries, folder: Subfolder, id: Id) {
  require is_tree(entries), entries.has(id), folder.is_near(path_in(entries, id))
  require every other, node in entries {
    if node.place.folder == top
        or (ids.has(node.place.folder) and folder.is_near(path_in(entries, node.place.folder))) {
      ids.has(other)
    }
  }

  claim ids.has(id)
  decreases path_in(entries, id).size

  above = entries[id].place.folder
  if above != top { near_entries_are_reached(ids, entries, folder, above) }
}

// Whether the first `size` bytes of the folder's prefix lead to `above`, which can be read.
spec fn leads_to(entries: Entries, above: Id, size: Int, folder: Subfolder) -> Bool {
  nodes.is_folder(entries, above)
    and if above == top {
      size == 0
    } else {
      size == path_in(entries, above).size + 1 and folder.is_at_or_below(path_in(entries, above))
    }
}

// Whether the entry is at a place, or is inside a folder there. The name begins at `start`.
spec fn passes_through(entries: Entries, place: Place, start: Int, id: Id) -> Bool {
  any other, node in entries {
    node.place == place
      and (other == id
        or (node.details.kind is :folder and path_in(entries, id).size > start + place.name.size))
  }
}

proof fn goes_on_by_name(entries: Entries, id: Id, start: Int, folder: Subfolder) {
  require is_tree(entries), entries.has(id)
  require leads_to(entries, entries[id].place.folder, start, folder)
  require folder.has_name_at(start, entries[id].place.name)
  claim folder.is_at_or_below(path_in(entries, id))
  claim path_in(entries, id).size == start + entries[id].place.name.size
}

// An entry that's further along the folder's path is reached through the next name in that path.
proof fn next_name_is_on_the_way(
  entries: Entries,
  place: Place,
  start: Int,
  folder: Subfolder,
  id: Id,
) {
  require is_tree(entries), leads_to(entries, place.folder, start, folder)
  require folder.has_name_at(start, place.name)
  require entries.has(id), folder.is_at_or_below(path_in(entries, id))
  require path_in(entries, id).size >= start
  claim passes_through(entries, place, start, id)
  decreases path_in(entries, id).size

  above = entries[id].place.folder
  if above != top and path_in(entries, above).size >= start {
    next_name_is_on_the_way(entries, place, start, folder, above)
  } else {
    prove path_in(entries, above) == path_in(entries, place.folder)
    paths.paths_differ(entries, above, place.folder)
    prove entries[id].place.name == place.name
  }
}
