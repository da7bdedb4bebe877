// Finds the entries that are names for an inode.
import ./nodes { Id, Inode }

// Nearly every inode has one name, but it may have tens of thousands.
type Names = one(Id) | many(Box<Set<Id>>)

pub type Index { names: Map<Inode, Names> = Map() }
  // An inode that has lost its last name takes no room.
  claim every _, names in @names { names is not :many(ids) or not ids.is_empty() }

pub fn Index.new() -> Index {
  claim every inode: Inode {
    every id: Id { not result.has(inode, id) }
  }

  Index {}
}

pub spec fn Index.has(self, inode: Inode, id: Id) -> Bool {
  match @names.get(inode) {
    none => false
    some(:one(only)) => only == id
    some(:many(ids)) => ids.has(id)
  }
}

pub fn Index.names_of(self, inode: Inode) -> List<Id> {
  claim every id: Id { result.has(id) == @has(inode, id) }

  match @names.get(inode) {
    none => []
    some(:one(id)) => [id]
    some(:many(ids)) => ids.keys()
  }
}

pub fn Index.add(edit self, inode: Inode, id: Id) {
  claim every key: Inode {
    every name: Id {
      @has(key, name) == ((old self).has(key, name) or (key, name) == (inode, id))
    }
  }

  edit names = @names.get_or_insert(inode, :one(id))
  match edit names {
    :one(first) => if first != id { names = :many(Box.of(Set.of([first, id]))) }
    :many(ids) => _ = ids.add(id)
  }
}

pub fn Index.remove(edit self, inode: Inode, id: Id) {
  proved require @has(inode, id)
  claim every key: Inode {
    every name: Id {
      @has(key, name) == ((old self).has(key, name) and (key, name) != (inode, id))
    }
  }

  if edit @names[inode] is :many(ids) and ids.size > 1 {
    ids.swap_remove(id)

    // Names that came and went leave no room behind. Freeing it only now and then spreads the cost.
    if ids.size.is_power_of_two() { ids.shrink_to_fit() }
  } else {
    @names.swap_remove(inode)
  }
}
