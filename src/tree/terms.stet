// The terms that the tree's claims use.
part of tree

spec fn has_every_folder(children: Children, entries: Entries) -> Bool {
  every id: Id { children.has(id) == nodes.is_folder(entries, id) }
}

spec fn named(children: Children, place: Place) -> Id? {
  opaque

  (try children.get(place.folder)).get(place.name)
}

spec fn has_every_name(children: Children, entries: Entries, detached: Set<Id>) -> Bool {
  every id, node in entries { detached.has(id) or named(children, node.place) == id }
}

spec fn has_only_true_names(children: Children, entries: Entries, detached: Set<Id>) -> Bool {
  every place: Place {
    if named(children, place) is some(id) {
      entries.get(id)?.place == place and not detached.has(id)
    }
  }
}

spec fn has_every_inode(index: inodes.Index, entries: Entries) -> Bool {
  every inode: Inode {
    every id: Id {
      index.has(inode, id) == (entries.get(id) is some(node) and node.details.inode_key() == inode)
    }
  }
}

spec fn is_only_change(before: Entries, after: Entries, id: Id, node: Node?) -> Bool {
  every other: Id {
    after.get(other) == if other == id { node } else { before.get(other) }
  }
}

// Whether the entry was in a folder that has been removed.
spec fn was_inside(before: Entries, after: Entries, id: Id) -> Bool {
  before.get(id) is some(node)
    and before.has(node.place.folder)
    and not after.has(node.place.folder)
}

// Whether nothing has changed but that entries are gone, each of them `id` or inside one that is.
spec fn is_removal(before: Entries, after: Entries, id: Id) -> Bool {
  every other: Id {
    after.get(other) == before.get(other)
      or (not after.has(other) and (other == id or was_inside(before, after, other)))
  }
}

// Whether each bookmark that an earlier picture had given still stands for the same entries.
pub spec fn Tree.continues(self, earlier: Tree) -> Bool {
  @journal.next >= earlier.journal.next and every bookmark in 0..earlier.journal.next {
    identical(@journal.listings[bookmark], earlier.journal.listings[bookmark])
  }
}

// Whether the bookmark is honored, and stands for the entries as they are now.
pub spec fn Tree.is_at(self, bookmark: Int) -> Bool {
  @is_settled() and @journal.honors(bookmark) and @journal.listings[bookmark] == @journal.nodes
}

pub proof fn is_tree_if_settled(picture: Tree) {
  require picture.is_settled()
  claim paths.is_tree(picture.journal.nodes)

  heights.paths_lead_to_top(picture.journal.nodes, picture.detached, picture.order)
}
