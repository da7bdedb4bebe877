// The paths of entries that are known by Id, and what it takes for them to form a tree.
import ./nodes { Entries, Id, Node, Place, top }

// Every entry is in a folder, no two have the same place, and each has a path from the top.
pub spec fn is_tree(entries: Entries) -> Bool {
  opaque

  not entries.has(top)
    and (every _, node in entries { nodes.is_folder(entries, node.place.folder) })
    and (every id, node in entries {
      every other, its in entries { id == other or node.place != its.place }
    })
    and (every id, node in entries {
      path_in(entries, id) == below(path_in(entries, node.place.folder), node.place.name)
    })
}

// An entry's path, such as a/b.txt. The top's is empty.
pub spec fn path_in(entries: Entries, id: Id) -> [u8] {
  opaque

  claim if not entries.has(id) { result == [] }

  path_among(SpecMap.of(entries), id)
}

// Each entry is used only once, so this has a value even if folders are inside each other.
pub spec fn path_among(unused: SpecMap<Id, Node>, id: Id) -> [u8] {
  decreases unused.size()

  node = unused.get(id) else return []
  below(path_among(unused.without(id), node.place.folder), node.place.name)
}

pub spec fn below(folder: [u8], name: [u8]) -> [u8] {
  if folder.is_empty() { name } else { folder + ['/'] + name }
}

// Returns an entry's path, given a way to find each entry's place.
pub fn path_of(id: Id, place_of: fn(Id) -> Place?) -> Text {
  claim every entries: Entries {
    if is_tree(entries) and entries.has(id) and agrees(entries, place_of) {
      result.bytes == path_in(entries, id)
    }
  }

  var names = List<Text>(), at = id
  while at != top {
    invariant every entries: Entries {
      if is_tree(entries) and entries.has(id) and agrees(entries, place_of) {
        (at == top or entries.has(at))
          and path_in(entries, id) == descend(path_in(entries, at), names)
      }
    }

    place = place_of(at) else panic("a folder exists while what's inside it does")
    spec name = place.name
    prove every entries: Entries {
      descend(path_in(entries, place.folder), names + [name])
        == descend(below(path_in(entries, place.folder), name.bytes), names)
    } by {
      descends_through_last(path_in(entries, place.folder), names, name)
    }

    at = place.folder
    names.push(take place.name)
  }

  proof descends_to_join(names)
  names.reverse()
  names.join("/")
}

pub spec fn agrees(entries: Entries, place_of: fn(Id) -> Place?) -> Bool {
  every id, node in entries { place_of(id) == node.place }
}

// Goes down from a folder through some names, last first.
spec fn descend(folder: [u8], names: [Text]) -> [u8] {
  first = names.first() else return folder
  below(descend(folder, names[1..]), first.bytes)
}

proof fn descends_through_last(folder: [u8], names: [Text], last: Text) {
  claim descend(folder, names + [last]) == descend(below(folder, last.bytes), names)
}

proof fn descends_to_join(names: [Text]) {
  require every inner in names { not inner.is_empty() }
  claim descend([], names) == names.reversed().join("/")

  if not names.is_empty() { descends_to_join(names[1..]) }
}

// No two entries have the same path.
pub proof fn paths_differ(entries: Entries, a: Id, b: Id) {
  require is_tree(entries), a == top or entries.has(a), b == top or entries.has(b)
  require path_in(entries, a) == path_in(entries, b)
  claim a == b
  decreases path_in(entries, a).size

  if a != top and b != top {
    first = entries[a].place
    second = entries[b].place
    splits_back(path_in(entries, first.folder), first.name)
    splits_back(path_in(entries, second.folder), second.name)
    paths_differ(entries, first.folder, second.folder)
  }
}

pub proof fn all_paths_differ(entries: Entries) {
  require is_tree(entries)
  claim every a, _ in entries {
    every b, _ in entries { a == b or path_in(entries, a) != path_in(entries, b) }
  }

  prove every a, _ in entries {
    every b, _ in entries {
      if path_in(entries, a) == path_in(entries, b) { a == b }
    }
  } by {
    paths_differ(entries, a, b)
  }
}

// What's before a path's last slash, and what's after it.
pub spec fn split(path: [u8]) -> ([u8], [u8]) {
  slash = path.find_last_where(byte => byte == '/') else return ([], path)
  (path[..slash], path[slash + 1..])
}

pub proof fn splits_back(folder: [u8], name: [u8]) {
  require not name.has('/')
  claim split(below(folder, name)) == (folder, name)
}

pub proof fn folder_sorts_first(entries: Entries, id: Id) {
  require is_tree(entries), entries.has(id)
  claim path_in(entries, entries[id].place.folder).less(path_in(entries, id))

  folder = path_in(entries, entries[id].place.folder)
  less_past(folder, path_in(entries, id), folder.size)
}

// Paths don't depend on the order that a Map keeps its entries in.
pub proof fn order_is_ignored(entries: Entries, same: Entries, id: Id) {
  require is_tree(entries), is_tree(same), entries == same
  claim path_in(entries, id) == path_in(same, id)
  decreases path_in(entries, id).size

  if entries.get(id) is some(node) { order_is_ignored(entries, same, node.place.folder) }
}
