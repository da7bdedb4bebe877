// Rule 4: what the net effect is, given only how the entries were and how they are.
part of changes

// For each new entry that stands in for a removed one, that one.
type Replaced = Map<Id, Id>

pub spec fn is_net_effect(answer: Changes, then: Entries, now: Entries) -> Bool {
  opaque

  any replaced: Replaced { is_net_effect_given(answer, then, now, replaced) }
}

spec fn is_net_effect_given(
  answer: Changes,
  then: Entries,
  now: Entries,
  replaced: Replaced,
) -> Bool {
  has_replacements(replaced, then, now)
    and has_removals(answer.removed, then, now, replaced)
    and has_moves(answer.moved, then, now, replaced)
    and has_additions(answer.added, then, now, replaced)
    and has_edits(answer.edited, then, now, replaced)
}

spec fn earlier_id(id: Id, replaced: Replaced) -> Id { replaced.get(id) else id }

// Whether an entry has the name that it had, in the same folder or one that stands in for it.
spec fn stays(was: Node, node: Node, replaced: Replaced) -> Bool {
  was.place.name == node.place.name and was.place.folder == earlier_id(node.place.folder, replaced)
}

// A new entry stands in for a removed one if it has its place and is of its kind.
spec fn replaces(id: Id, previous: Id, then: Entries, now: Entries, replaced: Replaced) -> Bool {
  now.get(id) is some(node)
    and then.get(previous) is some(was)
    and not then.has(id)
    and not now.has(previous)
    and was.details.kind == node.details.kind
    and stays(was, node, replaced)
}

spec fn has_replacements(replaced: Replaced, then: Entries, now: Entries) -> Bool {
  opaque

  (every id, previous in replaced { replaces(id, previous, then, now, replaced) })
    and (every id, _ in now {
      every previous, _ in then {
        replaced.has(id) or not replaces(id, previous, then, now, replaced)
      }
    })
    and is_one_to_one(replaced)
}

spec fn is_one_to_one(replaced: Replaced) -> Bool {
  every id, previous in replaced {
    every other, its in replaced { id == other or previous != its }
  }
}

spec fn is_removed(id: Id, now: Entries, replaced: Replaced) -> Bool {
  not now.has(id) and every _, previous in replaced { previous != id }
}

spec fn is_moved(id: Id, then: Entries, now: Entries, replaced: Replaced) -> Bool {
  then.get(id) is some(was) and now.get(id) is some(node) and not stays(was, node, replaced)
}

spec fn is_added(id: Id, then: Entries, replaced: Replaced) -> Bool {
  not then.has(id) and not replaced.has(id)
}

// A folder has no contents of its own, so one that stands in for another may be no edit at all.
spec fn is_edited(id: Id, node: Node, then: Entries, replaced: Replaced) -> Bool {
  was = then.get(earlier_id(id, replaced)) else return false
  was.details != node.details
    or if replaced.has(id) { node.details.kind is not :folder } else { was.writes != node.writes }
}

spec fn has_removals(removed: [Text], then: Entries, now: Entries, replaced: Replaced) -> Bool {
  opaque

  removed.all_distinct(path => path)
    and (every path in removed {
      any id, _ in then {
        is_removed(id, now, replaced) and path.bytes == path_in(then, id)
      }
    })
    and (every id, _ in then {
      not is_removed(id, now, replaced) or any path in removed { path.bytes == path_in(then, id) }
    })
}

spec fn is_move_of(move: Move, id: Id, then: Entries, now: Entries) -> Bool {
  move.from.bytes == path_in(then, id) and move.to.bytes == path_in(now, id)
}

spec fn has_moves(moved: [Move], then: Entries, now: Entries, replaced: Replaced) -> Bool {
  opaque

  moved.all_distinct(move => move.from)
    and (every move in moved {
      any id, _ in then {
        is_moved(id, then, now, replaced) and is_move_of(move, id, then, now)
      }
    })
    and (every id, _ in then {
      not is_moved(id, then, now, replaced) or any move in moved { is_move_of(move, id, then, now) }
    })
}

spec fn has_additions(added: [Entry], then: Entries, now: Entries, replaced: Replaced) -> Bool {
  opaque

  added.all_distinct(entry => entry.path)
    and (every entry in added {
      any id, node in now {
        is_added(id, then, replaced) and line_of(entry) == line_in(now, id, node)
      }
    })
    and (every id, node in now {
      not is_added(id, then, replaced)
        or any entry in added { line_of(entry) == line_in(now, id, node) }
    })
}

spec fn has_edits(edited: [Entry], then: Entries, now: Entries, replaced: Replaced) -> Bool {
  opaque

  edited.all_distinct(entry => entry.path)
    and (every entry in edited {
      any id, node in now {
        is_edited(id, node, then, replaced) and line_of(entry) == line_in(now, id, node)
      }
    })
    and (every id, node in now {
      not is_edited(id, node, then, replaced)
        or any entry in edited { line_of(entry) == line_in(now, id, node) }
    })
}
