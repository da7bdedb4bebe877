// The steps of the proof in applying.stet.
part of changes

proof fn listing_ignores_order(listed: [Entry], entries: Entries, same: Entries) {
  require is_tree(entries), is_tree(same), entries == same, is_listing(listed, entries)
  claim is_listing(listed, same)

  prove every id, node in entries {
    same.get(id) == node and line_in(entries, id, node) == line_in(same, id, node)
  } by {
    paths.order_is_ignored(entries, same, id)
  }
}

proof fn net_effect_applies(
  before: [Entry],
  answer: Changes,
  after: [Entry],
  then: Entries,
  now: Entries,
) {
  require is_tree(then), is_tree(now), is_net_effect(answer, then, now)
  require is_listing(before, then), is_listing(after, now)
  claim has_same_lines(applied(before, answer), after)

  prove every replaced: Replaced {
    if is_net_effect_given(answer, then, now, replaced) {
      has_same_lines(applied(before, answer), after)
    }
  } by {
    applies_given(before, answer, after, then, now, replaced)
  }
}

// Each line that results is a current one, each current one results, and none is there twice.
proof fn applies_given(
  before: [Entry],
  answer: Changes,
  after: [Entry],
  then: Entries,
  now: Entries,
  replaced: Replaced,
) {
  require is_tree(then), is_tree(now), is_net_effect_given(answer, then, now, replaced)
  require is_listing(before, then), is_listing(after, now)
  claim has_same_lines(applied(before, answer), after)

  prove every entry in before {
    if not answer.removed.has(entry.path) {
      is_overwritten(destination(entry.path.bytes, answer.moved), answer)
        or is_line_of(carry(entry, answer), now)
    }
  } by {
    carried_line_is_current(entry, answer, then, now, replaced)
  }

  prove every id, node in now { applied(before, answer).has(line_in(now, id, node)) } by {
    current_line_is_there(id, before, answer, then, now, replaced)
  }

  no_path_is_taken_twice(before, answer, then, now, replaced)
}

proof fn carried_line_is_current(
  entry: Entry,
  answer: Changes,
  then: Entries,
  now: Entries,
  replaced: Replaced,
) {
  require is_tree(then), is_tree(now), is_net_effect_given(answer, then, now, replaced)
  require is_line_of(line_of(entry), then), not answer.removed.has(entry.path)
  claim is_overwritten(carry(entry, answer).path, answer) or is_line_of(carry(entry, answer), now)

  kept_line_has_an_entry(entry, answer, then, now, replaced)
}

proof fn current_line_is_there(
  id: Id,
  before: [Entry],
  answer: Changes,
  then: Entries,
  now: Entries,
  replaced: Replaced,
) {
  require is_tree(then), is_tree(now), is_net_effect_given(answer, then, now, replaced)
  require is_listing(before, then), now.has(id)
  claim applied(before, answer).has(line_in(now, id, now[id]))

  if is_added(id, then, replaced) or is_edited(id, now[id], then, replaced) {
    prove any entry in answer.added + answer.edited { line_of(entry) == line_in(now, id, now[id]) }
  } else {
    previous = earlier_id(id, replaced)
    lands_at_current_path(id, answer.moved, then, now, replaced)
    paths.all_paths_differ(then)
    paths.all_paths_differ(now)
    prove not is_overwritten(path_in(now, id), answer)
    prove every path in answer.removed { path.bytes != path_in(then, previous) }
    prove any entry in before {
      not answer.removed.has(entry.path) and carry(entry, answer) == line_in(now, id, now[id])
    }
  }
}

proof fn no_path_is_taken_twice(
  before: [Entry],
  answer: Changes,
  then: Entries,
  now: Entries,
  replaced: Replaced,
) {
  require is_tree(then),
    is_tree(now),
    is_net_effect_given(answer, then, now, replaced),
    is_listing(before, then)
  claim applied(before, answer).all_distinct(line => line.path)

  kept = before.filter(entry => not answer.removed.has(entry.path))
  paths.all_paths_differ(now)
  prove every entry in kept {
    any id, _ in now { is_carried_to(entry, id, answer, then, now, replaced) }
  } by {
    kept_line_has_an_entry(entry, answer, then, now, replaced)
  }

  prove kept.all_distinct(entry => entry.path)
  prove every a in kept {
    every b in kept {
      a.path == b.path or carry(a, answer).path != carry(b, answer).path
    }
  }

  prove (answer.added + answer.edited).all_distinct(entry => entry.path)
  prove every entry in kept {
    every added in answer.added { carry(entry, answer).path != added.path.bytes }
  }
}

// Whether a line of the earlier listing is that of the entry `id`, or of the one it stands in for.
spec fn is_carried_to(
  entry: Entry,
  id: Id,
  answer: Changes,
  then: Entries,
  now: Entries,
  replaced: Replaced,
) -> Bool {
  previous = earlier_id(id, replaced)
  then.get(previous) is some(was)
    and line_of(entry) == line_in(then, previous, was)
    and carry(entry, answer).path == path_in(now, id)
}

proof fn kept_line_has_an_entry(
  entry: Entry,
  answer: Changes,
  then: Entries,
  now: Entries,
  replaced: Replaced,
) {
  require is_tree(then), is_tree(now), is_net_effect_given(answer, then, now, replaced)
  require is_line_of(line_of(entry), then), not answer.removed.has(entry.path)
  claim any id, _ in now { is_carried_to(entry, id, answer, then, now, replaced) }

  prove every previous, was in then {
    if line_of(entry) == line_in(then, previous, was) {
      any id, _ in now { is_carried_to(entry, id, answer, then, now, replaced) }
    }
  } by {
    id = replaced.entry_list().first_where(pair => pair.value == previous)?.key else previous
    lands_at_current_path(id, answer.moved, then, now, replaced)
  }
}

// The moves take every entry that's kept to where it is now.
proof fn lands_at_current_path(
  id: Id,
  moved: [Move],
  then: Entries,
  now: Entries,
  replaced: Replaced,
) {
  require is_tree(then),
    is_tree(now),
    has_replacements(replaced, then, now),
    has_moves(moved, then, now, replaced)
  require id == nodes.top or (now.has(id) and not is_added(id, then, replaced))
  claim destination(path_in(then, earlier_id(id, replaced)), moved) == path_in(now, id)
  decreases path_in(now, id).size

  if id != nodes.top {
    previous = earlier_id(id, replaced)
    path = path_in(then, previous)
    paths.all_paths_differ(then)
    if not is_moved(id, then, now, replaced) {
      prove every move in moved { move.from.bytes != path }
      prove stays(then[previous], now[id], replaced)
      paths.splits_back(path_in(then, then[previous].place.folder), then[previous].place.name)
      lands_at_current_path(now[id].place.folder, moved, then, now, replaced)
    }
  }
}
