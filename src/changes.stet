// Turns the journal's entries, which are known by Id, into listings and changes by path.
part changes/comparing, changes/net, changes/applying, changes/lemmas
part changes/narrowing, changes/contents, changes/narrowing_lemmas, changes/applying_under

import format
import ./journal { Earlier }
import ./nodes { Details, Entries, Id, Node, Place, top }
import ./paths { is_tree, path_in }
import ./subfolder { Subfolder }
import ./tree { Tree }

pub data Entry { path: Text, details: format.Flat<Details> }

// A move takes along whatever is inside, unless that has a move or a removal of its own.
pub data Move { from: Text, to: Text }

// The changes all happen at once. `removed` and each `from` are paths at the bookmark, and the rest
// are paths now. Each list is sorted by path, so a folder comes before what's inside it.
pub data Changes {
  removed: List<Text> = [],
  moved: List<Move> = [],
  added: List<Entry> = [],
  edited: List<Entry> = [],
}

// An Entry, as claims see it.
pub spec data Line { path: [u8], details: Details }

spec fn line_of(entry: Entry) -> Line {
  Line { path: entry.path.bytes, details: entry.details.value }
}

spec fn line_in(entries: Entries, id: Id, node: Node) -> Line {
  Line { path: path_in(entries, id), details: node.details }
}

spec fn is_line_of(line: Line, entries: Entries) -> Bool {
  any id, node in entries { line == line_in(entries, id, node) }
}

// Whether a listing has each of the entries, and nothing else.
pub spec fn is_listing(listed: [Entry], entries: Entries) -> Bool {
  opaque

  listed.all_distinct(entry => entry.path)
    and (every entry in listed { is_line_of(line_of(entry), entries) })
    and (every id, node in entries {
      any entry in listed { line_of(entry) == line_in(entries, id, node) }
    })
}

pub fn listing(picture: Tree) -> List<Entry> {
  require picture.is_settled()
  claim is_listing(result, picture.journal.nodes)

  proof tree.is_tree_if_settled(picture)
  now = picture.journal.nodes
  var entries = now.map((id, _) => entry_in(now, id))
  proof paths.all_paths_differ(now)
  prove entries.all_distinct(entry => entry.path)
  entries.sort_by(entry => entry.path[..])
  entries
}

// Returns the net changes since the bookmark, or none if it isn't honored.
pub fn since(picture: Tree, bookmark: Int) -> Changes? {
  require picture.is_settled()
  claim (result is not none) == picture.journal.honors(bookmark)
  claim if result is some(answer) {
    is_net_effect(answer, picture.journal.listings[bookmark], picture.journal.nodes)
  }

  proof tree.is_tree_if_settled(picture)
  earlier = try picture.journal.since(bookmark)
  spec then = picture.journal.listings[bookmark]
  Comparison { now: picture.journal.nodes, earlier, then: proof_only(then) }.net_changes()
}

fn entry_in(entries: Entries, id: Id) -> Entry {
  claim if is_tree(entries) {
    entries.get(id) is some(node) and line_of(result) == line_in(entries, id, node)
  }

  Entry { path: path_to(entries, id), details: format.Flat { value: entries[id].details } }
}

fn path_to(entries: Entries, id: Id) -> Text {
  claim if is_tree(entries) and entries.has(id) { result.bytes == path_in(entries, id) }

  paths.path_of(id, above => entries.get(above)?.place)
}
