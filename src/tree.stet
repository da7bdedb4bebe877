// The watcher's picture of the tree. Every change to it goes through the journal.
//
// The system reports a move in two halves, and the second never comes if the entry has left the
// tree. In between, the entry is *detached*: it keeps its Id and all that's inside it, but its name
// is free.
part tree/terms

import ./heights
import ./inodes
import ./journal { Journal }
import ./nodes { Details, Entries, Id, Inode, Name, Node, Place, top }
import ./paths

pub type Tree {
  pub readonly journal: Journal,
  children: Children,  // for each folder
  by_inode: inodes.Index = inodes.Index.new(),
  pub readonly detached: Set<Id> = Set(),
  names_freed: Map<Id, Int> = Map(),  // how many have left each folder since the last bookmark
  last_id: Size = 0,
  order: ProofOnly<List<Id>> = proof_only([]),  // each entry before its folder
}
  // The names, the index of inodes and the journal's entries agree.
  claim every id, _ in @journal.nodes { 1 <= Int(id) <= @last_id }
  claim every id in @detached { @journal.nodes.has(id) }
  claim has_every_folder(@children, @journal.nodes)
  claim has_every_name(@children, @journal.nodes, @detached)
  claim has_only_true_names(@children, @journal.nodes, @detached)
  claim has_every_inode(@by_inode, @journal.nodes)

  // A folder is never written to, so it's edited only if its entry differs.
  claim every _, node in @journal.nodes { node.details.kind.has_contents() or node.writes == 0 }

  // No folder is inside itself.
  claim heights.is_ordered(@journal.nodes, @detached, @order)
  claim every id in @order { Int(id) <= @last_id }

  // Each bookmark stands for a whole tree, and always for the same one.
  claim every bookmark in 0..@journal.next { paths.is_tree(@journal.listings[bookmark]) }
  claim every method { @continues(old self) }

  // No Id is used again, so a new entry is never taken for one that moved.
  claim every method { @last_id >= old @last_id }

type Children = Map<Id, Map<Name, Id>>

pub fn Tree.new(journal_limit: Size) -> Tree {
  Tree { journal: Journal.new(journal_limit), children: Map.of_pairs([(top, Map<Name, Id>())]) }
}

pub fn Tree.has(self, id: Id) -> Bool { @journal.nodes.has(id) }

pub fn Tree.node(self, id: Id) -> read Node { @journal.nodes[id] }

pub fn Tree.at(self, place: Place) -> Id? {
  claim every id: Id {
    (result == id) == (@has(id) and @node(id).place == place and not @is_detached(id))
  }

  @children[place.folder].get(place.name)
}

// Returns the entries that are directly inside a folder.
pub fn Tree.inside(self, folder: Id) -> List<Id> {
  claim every id: Id {
    result.has(id) == (@journal.nodes.get(id)?.place.folder == folder and not @is_detached(id))
  }

  names = @children[folder]
  prove every name, child in names { named(@children, Place { folder, name }) == child }

  names.values()
}

pub fn Tree.is_folder(self, id: Id) -> Bool {
  claim result == nodes.is_folder(@journal.nodes, id)

  @children.has(id)
}

pub fn Tree.is_detached(self, id: Id) -> Bool { @detached.has(id) }

pub fn Tree.is_settled(self) -> Bool { @detached.is_empty() }

// Returns the entries that are names for an inode.
pub fn Tree.names_of(self, inode: Inode) -> List<Id> {
  claim every id: Id {
    result.has(id) == (@has(id) and @node(id).details.inode_key() == inode)
  }

  @by_inode.names_of(inode)
}

pub fn Tree.detached_like(self, details: Details) -> Id? {
  if @detached.is_empty() { return none }
  names = @names_of(details.inode_key())
  names.first_where(id => @is_detached(id) and @node(id).details == details)
}

// Returns the entry, and then each folder that it's in, short of the top.
pub fn Tree.ancestry(self, id: Id) -> List<Id> {
  claim terminates
  claim (result.first() else top) == id
  claim heights.is_chain(@journal.nodes, @detached, result, top)

  var ids = List<Id>(), at = id
  while at != top {
    invariant (ids.first() else at) == id
    invariant heights.is_chain(@journal.nodes, @detached, ids, at)
    decreases if at == top { 0 } else { @order.size + 1 - heights.height(@order, at) }

    ids.push(at)
    if @is_detached(at) { break }
    at = @node(at).place.folder
  }

  ids
}

// Returns none if the entry is detached, or is inside a folder that is.
pub fn Tree.path(self, id: Id) -> Text? {
  if @ancestry(id).any(above => @is_detached(above)) { return none }
  paths.path_of(id, above => @journal.nodes.get(above)?.place)
}

pub fn Tree.add(edit self, place: Place, details: Details) -> Id {
  require @at(place) is none
  claim Int(result) > old @last_id and not (old self).has(result)
  claim is_only_change(old @journal.nodes, @journal.nodes, result, Node { place, details })
  claim @detached == old @detached

  @last_id += 1
  id = Id(@last_id)
  @journal.set(id, Node { place, details })
  give_name(edit @children, place, id)
  @by_inode.add(details.inode_key(), id)
  if details.kind is :folder { @children[id] = Map() }
  proof heights.heights_after_joining([id], @order)
  @order = proof_only([id] + @order)
  id
}

pub fn Tree.update(edit self, id: Id, details: Details) {
  require details.is_same_inode(@node(id).details)
  claim is_only_change(old @journal.nodes, @journal.nodes, id, Node {
    ..(old self).node(id),
    details,
  })

  claim @detached == old @detached

  @journal.set(id, Node { ..@node(id), details })
}

// It does nothing to a folder, though the system reports setting a folder's time as a write.
pub fn Tree.note_write(edit self, id: Id) {
  claim @has(id)
  claim (@node(id).writes > (old self).node(id).writes) == @node(id).details.kind.has_contents()
  claim is_only_change(old @journal.nodes, @journal.nodes, id, Node {
    ..(old self).node(id),
    writes: @node(id).writes,
  })

  claim @detached == old @detached

  node = @node(id)
  if node.details.kind.has_contents() { @journal.set(id, Node { ..node, writes: node.writes + 1 }) }
}

pub fn Tree.detach(edit self, id: Id) {
  claim every other: Id {
    @is_detached(other) == (other == id or (old self).is_detached(other))
  }

  claim identical(@journal, old @journal)

  place = @journal.nodes[id].place
  if @detached.add(id) {
    @children[place.folder].swap_remove(place.name)
    @names_freed.increment(place.folder)
  }
}

// Puts a detached entry at a free place. Returns false if that would put a folder inside itself, as
// news that's out of date can ask for.
pub fn Tree.attach(edit self, id: Id, place: Place) -> Bool {
  require @is_detached(id), @at(place) is none
  claim result == not (old self).ancestry(place.folder).has(id)
  claim if result {
    is_only_change(old @journal.nodes, @journal.nodes, id, Node { ..(old self).node(id), place })
      and every other: Id {
        @is_detached(other) == (other != id and (old self).is_detached(other))
      }
  } else {
    identical(self, old self)
  }

  above = @ancestry(place.folder)
  if above.has(id) { return false }
  proof heights.raising_keeps_order(@journal.nodes, @detached, @order, above)
  prove place.folder == top
      or heights.height(@order + above, id) < heights.height(@order + above, place.folder) by {
    heights.heights_after_joining(@order, above)
  }

  @order = proof_only(@order + above)
  @journal.set(id, Node { ..@node(id), place })
  @detached.swap_remove(id)
  give_name(edit @children, place, id)
  prove named(old @children, place) is none
  prove every other, node in @journal.nodes {
    other == id or @detached.has(other) or named(old @children, node.place) == other
  }

  true
}

fn give_name(edit children: Children, place: Place, id: Id) {
  claim every folder: Id { children.has(folder) == (old children).has(folder) }
  claim every other: Place {
    named(children, other) == if other == place { id } else { named(old children, other) }
  }

  children[place.folder][place.name] = id
}

// Removes an entry and all that's inside it. Returns the folders among them.
pub fn Tree.remove(edit self, id: Id) -> List<Id> {
  claim not @has(id)
  claim is_removal(old @journal.nodes, @journal.nodes, id)
  claim every other: Id {
    @is_detached(other) == (other != id and (old self).is_detached(other))
  }

  claim every other: Id {
    result.has(other)
      == (nodes.is_folder(old @journal.nodes, other) and not nodes.is_folder(@journal.nodes, other))
  }

  @detach(id)
  var folders = List<Id>(), left: List<Id> = [id]
  while left.pop() is some(next) {
    invariant left.has(id) or not @journal.nodes.has(id)
    invariant is_removal(old @journal.nodes, @journal.nodes, id)
    invariant every other in left {
      other == id
        or (was_inside(old @journal.nodes, @journal.nodes, other)
          and not (old @detached).has(other))
    }

    invariant every other: Id {
      @detached.has(other)
        == ((other != id and (old @detached).has(other))
          or (left.has(other) and @journal.nodes.has(other)))
    }

    invariant every other: Id {
      folders.has(other)
        == (nodes.is_folder(old @journal.nodes, other)
          and not nodes.is_folder(@journal.nodes, other))
    }

    inside = @remove_one(next) else continue
    folders.push(next)
    left.append(inside)
  }

  folders
}

// Removes a detached entry. If it's a folder, this detaches what's inside it, and returns that.
fn Tree.remove_one(edit self, id: Id) -> List<Id>? {
  require @is_detached(id)
  claim is_only_change(old @journal.nodes, @journal.nodes, id, none)
  claim (result is not none) == nodes.is_folder(old @journal.nodes, id)
  claim if result is some(inside) {
    every other in inside {
      @journal.nodes.get(other) is some(node)
        and node.place.folder == id
        and not (old @detached).has(other)
    }
  }

  claim every other: Id {
    @detached.has(other)
      == ((other != id and (old @detached).has(other))
        or (result is some(inside) and inside.has(other)))
  }

  @by_inode.remove(@journal.nodes[id].details.inode_key(), id)
  @journal.set(id, none)
  @detached.swap_remove(id)
  inside = (try @children.swap_remove(id)).values()
  @names_freed.swap_remove(id)
  @detached.extend(inside)
  prove every name, child in (old @children)[id] {
    named(old @children, Place { folder: id, name }) == child
  }

  inside
}

pub fn Tree.bookmark(edit self) -> Size {
  // The journal still has a detached entry at its old place, which another may have taken.
  require @is_settled()
  claim @is_at(result) and identical(@journal.nodes, old @journal.nodes)

  // A folder gives back the room of its short-lived names, if they were enough to pay for that.
  for folder, count in replace(edit @names_freed, Map()) {
    if count > @children[folder].size { shrink(edit @children, folder) }
  }

  proof is_tree_if_settled(self)
  @journal.bookmark()
}

fn shrink(edit children: Children, folder: Id) {
  claim every other: Id { children.has(other) == (old children).has(other) }
  claim every place: Place { named(children, place) == named(old children, place) }

  children[folder].shrink_to_fit()
}
