// Turns the journal's entries, which are known by Id, into listings and changes by path.
import format
import ./journal { Journal }
import ./nodes { Details, Entries, Id, Node, Place }
import ./paths { is_tree, path_in }
import ./tree { Tree }

pub data Entry { path: Text, details: format.Flat<Details> }

// A move takes along whatever is inside, unless that has a move or a removal of its own.
pub data Move { from: Text, to: Text }

// The changes all happen at once. `removed` and each `from` are paths at the bookmark, and the rest
// are paths now. Each list is sorted by path, so a folder comes before what's inside it.
pub data Changes {
  removed: List<Text> = [],
  moved: List<Move> = [],
  added: List<Entry> = [],
  edited: List<Entry> = [],
}

// An Entry, as claims see it.
pub spec data Line { path: [u8], details: Details }

spec fn line_of(entry: Entry) -> Line {
  Line { path: entry.path.bytes, details: entry.details.value }
}

spec fn line_in(entries: Entries, id: Id, node: Node) -> Line {
  Line { path: path_in(entries, id), details: node.details }
}

// Whether a listing has each of the entries, and nothing else.
pub spec fn is_listing(listed: [Entry], entries: Entries) -> Bool {
  listed.size == entries.size
    and (every entry in listed {
      any id, node in entries { line_of(entry) == line_in(entries, id, node) }
    })
    and (every id, node in entries {
      any entry in listed { line_of(entry) == line_in(entries, id, node) }
    })
}

pub fn listing(picture: Tree) -> List<Entry> {
  require picture.is_settled()
  claim is_listing(result, picture.journal.nodes)

  proof tree.is_tree_if_settled(picture)
  history = picture.journal
  var entries = history.nodes.map((id, _) => entry_now(history, id))
  entries.sort_by(entry => entry.path[..])
  entries
}

// Returns the net changes since the bookmark, or none if it isn't honored.
pub fn since(picture: Tree, bookmark: Int) -> Changes? {
  require picture.is_settled()
  claim (result is not none) == picture.journal.honors(bookmark)

  earlier = try picture.journal.since(bookmark)
  net_changes(picture.journal, earlier)
}

fn net_changes(history: Journal, earlier: journal.Earlier) -> Changes {
  var gone = Map<Place, (Id, Details)>(), arrived = List<(Entry, Id)>()
  for id, then in earlier {
    match then {
      none => arrived.push((entry_now(history, id), id))
      some(node) => if not history.nodes.has(id) { gone[node.place] = (id, node.details) }
    }
  }

  // An entry that took the place of one of its own kind counts as the same entry, since that's how
  // editors save. The sort has each folder matched before what's inside it.
  var changes = Changes {}, replaced = Map<Id, Id>()
  arrived.sort_by(((entry, _)) => entry.path[..])
  for (entry, id) in take arrived {
    node = history.nodes[id]
    place = place_by_earlier_ids(node.place, replaced)
    if gone.get(place) is some((previous, details)) and details.kind == node.details.kind {
      replaced[id] = previous
      if details.kind is not :folder or details != node.details { changes.edited.push(entry) }
      gone.swap_remove(place)
    } else {
      changes.added.push(entry)
    }
  }

  changes.removed = gone.map((_, (id, _)) => path_then(history, earlier, id))
  for id, then in earlier {
    before = then else continue
    now = history.nodes.get(id) else continue
    if place_by_earlier_ids(now.place, replaced) != before.place {
      changes.moved.push(Move { from: path_then(history, earlier, id), to: path_now(history, id) })
    }

    if is_edited(before, now) { changes.edited.push(entry_now(history, id)) }
  }

  changes.removed.sort()
  changes.moved.sort_by(move => move.from[..])
  changes.edited.sort_by(entry => entry.path[..])
  changes
}

fn is_edited(before: Node, now: Node) -> Bool {
  before.details != now.details or before.writes != now.writes
}

// Spells a place as it was known at the bookmark, by the folder that its own has replaced.
fn place_by_earlier_ids(place: Place, replaced: Map<Id, Id>) -> Place {
  Place { ..place, folder: replaced.get(place.folder) else place.folder }
}

fn entry_now(history: Journal, id: Id) -> Entry {
  Entry { path: path_now(history, id), details: format.Flat { value: history.nodes[id].details } }
}

fn path_now(history: Journal, id: Id) -> Text {
  claim if is_tree(history.nodes) and history.nodes.has(id) {
    result.bytes == path_in(history.nodes, id)
  }

  paths.path_of(id, above => history.nodes.get(above)?.place)
}

fn path_then(history: Journal, earlier: journal.Earlier, id: Id) -> Text {
  paths.path_of(id, above => match earlier.get(above) {
    none => history.nodes.get(above)?.place
    some(then) => then?.place
  })
}
