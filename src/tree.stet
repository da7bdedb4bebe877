// The watcher's picture of the tree. Every change to it goes through the journal.
//
// The system reports a move in two halves, and the second never comes if the entry has left the
// tree. In between, the entry is *detached*: it keeps its Id and all that's inside it, but its name
// is free.
import ./journal { Journal }
import ./nodes { Details, Id, Inode, Node, Place, top }

// Nearly every inode has one name, but it may have tens of thousands.
type Names = one(Id) | many(Box<Set<Id>>)

pub type Tree {
  pub readonly journal: Journal,
  children: Map<Id, Map<Text, Id>>,  // for each folder
  by_inode: Map<Inode, Names> = Map(),
  detached: Set<Id> = Set(),
  last_id: Int = 0,
}

pub fn Tree.new(journal_limit: Size) -> Tree {
  Tree { journal: Journal.new(journal_limit), children: Map.of_pairs([(top, Map<Text, Id>())]) }
}

pub fn Tree.has(self, id: Id) -> Bool { @journal.nodes.has(id) }

pub fn Tree.node(self, id: Id) -> read Node { @journal.nodes[id] }

pub fn Tree.at(self, place: Place) -> Id? { @children[place.folder].get(place.name) }

pub fn Tree.is_detached(self, id: Id) -> Bool { @detached.has(id) }

// Returns the entries that are names for an inode.
pub fn Tree.names_of(self, inode: Inode) -> List<Id> {
  match @by_inode.get(inode) {
    none => []
    some(:one(id)) => [id]
    some(:many(ids)) => ids.keys()
  }
}

pub fn Tree.detached_like(self, details: Details) -> Id? {
  if @detached.is_empty() { return none }
  names = @names_of(details.inode_key())
  names.first_where(id => @is_detached(id) and @node(id).details == details)
}

// Returns the entry, and then each folder that it's in, short of the top.
pub fn Tree.ancestry(self, id: Id) -> List<Id> {
  var ids = List<Id>(), at = id
  while at != top {
    ids.push(at)
    if @is_detached(at) { break }
    at = @node(at).place.folder
  }

  ids
}

// Returns none if the entry is detached, or is inside a folder that is.
pub fn Tree.path(self, id: Id) -> Text? {
  if @ancestry(id).any(above => @is_detached(above)) { return none }
  nodes.path_of(id, above => @node(above).place)
}

pub fn Tree.add(edit self, place: Place, details: Details) -> Id {
  require @at(place) is none

  @last_id += 1
  id = Id(@last_id)
  @journal.set(id, Node { place, details })
  @children[place.folder][place.name] = id
  @index(id)
  if details.kind is :folder { @children[id] = Map() }
  id
}

pub fn Tree.update(edit self, id: Id, details: Details) {
  require details.is_same_inode(@node(id).details)

  @journal.set(id, Node { ..@node(id), details })
}

pub fn Tree.note_write(edit self, id: Id) {
  node = @node(id)
  @journal.set(id, Node { ..node, writes: node.writes + 1 })
}

pub fn Tree.detach(edit self, id: Id) {
  if not @detached.add(id) { return }
  place = @node(id).place
  @children[place.folder].swap_remove(place.name)
}

// Puts a detached entry at a free place. Returns false if that would put a folder inside itself, as
// news that's out of date can ask for.
pub fn Tree.attach(edit self, id: Id, place: Place) -> Bool {
  require @is_detached(id), @at(place) is none

  if @ancestry(place.folder).has(id) { return false }
  @detached.swap_remove(id)
  @journal.set(id, Node { ..@node(id), place })
  @children[place.folder][place.name] = id
  true
}

// Removes an entry and all that's inside it. Returns the folders among them.
pub fn Tree.remove(edit self, id: Id) -> List<Id> {
  @detach(id)
  @detached.swap_remove(id)

  var folders = List<Id>(), left: List<Id> = [id]
  while left.pop() is some(next) {
    @unindex(next)
    @journal.set(next, none)
    inside = @children.swap_remove(next) else continue
    folders.push(next)
    for _, child in inside { left.push(child) }
  }

  folders
}

fn Tree.index(edit self, id: Id) {
  inode = @node(id).details.inode_key()
  edit names = @by_inode.get_or_insert(inode, :one(id))
  match edit names {
    :one(first) => if first != id { names = :many(Box.of(Set.of([first, id]))) }
    :many(ids) => _ = ids.add(id)
  }
}

fn Tree.unindex(edit self, id: Id) {
  inode = @node(id).details.inode_key()
  if edit @by_inode[inode] is :many(ids) and ids.size > 1 {
    ids.swap_remove(id)
  } else {
    @by_inode.swap_remove(inode)
  }
}

// Returns the folders that were removed.
pub fn Tree.remove_detached(edit self, spared: Set<Id>) -> List<Id> {
  var folders = List<Id>()
  for id in @detached.difference(spared) { folders.append(@remove(id)) }
  folders
}

pub fn Tree.bookmark(edit self) -> Size {
  // The journal still has a detached entry at its old place, which another may have taken.
  require @detached.is_empty()

  @journal.bookmark()
}
