// Why every path leads to the top: the entries can be put in an order in which each comes before
// the folder that it's in. This is only for proofs.
import ./nodes { Entries, Id, Node, top }
import ./paths { below, path_among, path_in }

// An entry may be in the order several times, and the last one counts.
pub spec fn height(order: [Id], id: Id) -> Int {
  opaque

  claim -1 <= result < order.size and (result >= 0) == order.has(id)
  claim result < 0 or order[result] == id
  claim every at in 0..order.size { order[at] != id or at <= result }

  order.find_last_where(other => other == id) else -1
}

pub spec fn is_ordered(entries: Entries, detached: Set<Id>, order: [Id]) -> Bool {
  opaque

  every id, node in entries {
    order.has(id)
      and (detached.has(id)
        or node.place.folder == top
        or height(order, id) < height(order, node.place.folder))
  }
}

pub proof fn heights_after_joining(first: [Id], second: [Id]) {
  claim every id: Id {
    height(first + second, id)
      == if second.has(id) { first.size + height(second, id) } else { height(first, id) }
  }
}

// Returns the folder that an entry is in. A detached one isn't in any, so the chain ends there.
pub spec fn outside(entries: Entries, detached: Set<Id>, id: Id) -> Id {
  if entries.get(id) is some(node) and not detached.has(id) { node.place.folder } else { top }
}

// Whether `ids` is an entry, and then each folder that it's in, short of `end`.
pub spec fn is_chain(entries: Entries, detached: Set<Id>, ids: [Id], end: Id) -> Bool {
  opaque

  every at, id in ids {
    entries.has(id) and outside(entries, detached, id) == (ids.get(at + 1) else end)
  }
}

// A folder can be put after any entry that it isn't inside, along with the folders above it.
pub proof fn raising_keeps_order(entries: Entries, detached: Set<Id>, order: [Id], above: [Id]) {
  require is_ordered(entries, detached, order), is_chain(entries, detached, above, top)
  claim is_ordered(entries, detached, order + above)
}

// With nothing detached, each entry's path is its folder's and its own name.
pub proof fn paths_lead_to_top(entries: Entries, detached: Set<Id>, order: [Id]) {
  require is_ordered(entries, detached, order), detached.is_empty(), not entries.has(top)
  claim every id, node in entries {
    path_in(entries, id) == below(path_in(entries, node.place.folder), node.place.name)
  } by {
    lower_entries_are_unused(
      entries,
      detached,
      order,
      SpecMap.of(entries).without(id),
      SpecMap.of(entries),
      node.place.folder,
    )
  }
}

proof fn lower_entries_are_unused(
  entries: Entries,
  detached: Set<Id>,
  order: [Id],
  fewer: SpecMap<Id, Node>,
  more: SpecMap<Id, Node>,
  id: Id,
) {
  require is_ordered(entries, detached, order), detached.is_empty(), not entries.has(top)
  require every other: Id { not more.has(other) or more.get(other) == entries.get(other) }
  require every other: Id {
    fewer.get(other) == more.get(other)
      or (not fewer.has(other) and (id == top or height(order, other) < height(order, id)))
  }

  claim path_among(fewer, id) == path_among(more, id)
  decreases more.size()

  if more.get(id) is some(node) {
    lower_entries_are_unused(
      entries,
      detached,
      order,
      fewer.without(id),
      more.without(id),
      node.place.folder,
    )
  }
}
