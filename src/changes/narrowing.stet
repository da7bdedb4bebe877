// Listings and changes of what's inside one folder.
part of changes

pub fn listing_under(picture: Tree, folder: Subfolder) -> List<Entry> {
  require picture.is_settled()

  now = picture.journal.nodes
  var entries = List<Entry>()
  for id in picture.reach(picture.inside(top), id => folder.overlaps(path_to(now, id))) {
    entry = entry_in(now, id)
    if folder.holds(entry.path) { entries.push(entry) }
  }

  entries.sort_by(entry => entry.path[..])
  entries
}

// Returns the net changes since the bookmark, or none if it isn't honored.
//
// The whole tree's answer can't just be filtered, since a move in or out is one line there, and
// here it adds or removes all that it takes along. So the folder is compared as a tree of its own.
pub fn since_under(picture: Tree, bookmark: Int, folder: Subfolder) -> Changes? {
  require picture.is_settled()

  earlier = try picture.journal.since(bookmark)
  spec then = picture.journal.listings[bookmark]
  whole = Comparison { now: picture.journal.nodes, earlier, then: proof_only(then) }
  affected = picture.reach(whole.earlier.keys(), id => whole.shifts_contents(id, folder))
  excerpt = whole.excerpt(affected.keys(), folder)
  var answer =
    Comparison { now: excerpt.now, earlier: excerpt.earlier, then: proof_only(then) }.net_changes()

  answer.prepend(folder.prefix)
  answer
}

// Whether the entries in a folder may have come into `folder` or left it, or come to its top level
// or left that, just by going along with it.
fn Comparison.shifts_contents(self, id: Id, folder: Subfolder) -> Bool {
  if @node_then(id) is none { return false }  // All that's in it has changed anyway.
  before = @path_then(id)
  after = path_to(@now, id)
  before != after
    and (folder.overlaps(before) or folder.overlaps(after))
    and not (folder.holds(before) and folder.holds(after))
}

// Part of one folder's contents, with that folder as the top: how some entries were, and how they
// are.
data Excerpt { earlier: Earlier = Map(), now: Entries = Map() }

// Takes the given entries and the folders that they're in, so the rest of a large folder costs
// nothing.
fn Comparison.excerpt(self, take left: List<Id>, folder: Subfolder) -> Excerpt {
  var excerpt = Excerpt {}
  while left.pop() is some(id) {
    if excerpt.earlier.has(id) { continue }
    was = if @node_then(id) is some(node) { seen_from(folder, node, @path_then(id)) } else { none }
    now = if @now.get(id) is some(node) { seen_from(folder, node, path_to(@now, id)) } else { none }
    if was is none and now is none { continue }
    if was is some(node) { left.push(node.place.folder) }
    if now is some(node) {
      left.push(node.place.folder)
      excerpt.now[id] = node
    }

    excerpt.earlier[id] = was
  }

  excerpt
}

// Returns the entry at a path as it is in a tree whose top is `folder`, or none if it's outside.
fn seen_from(folder: Subfolder, node: Node, path: Str) -> Node? {
  if not folder.holds(path) { return none }
  is_at_top = path.size == folder.prefix.size + node.place.name.size
  if is_at_top { Node { ..node, place: Place { ..node.place, folder: top } } } else { node }
}

fn Comparison.node_then(self, id: Id) -> Node? {
  if @earlier.has(id) { @earlier[id] } else { @now.get(id) }
}

fn Changes.prepend(edit self, prefix: Str) {
  for edit path in @removed { path.insert(0, prefix) }
  for edit move in @moved {
    move = Move { from: prefix + move.from, to: prefix + move.to }
  }

  for edit entry in @added { entry.path.insert(0, prefix) }
  for edit entry in @edited { entry.path.insert(0, prefix) }
}
