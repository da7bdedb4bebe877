// Listings and changes of what's inside one folder.
part of changes

// Follows the folder's path down from the top, to see whether it meets an unreadable folder.
pub fn hides(picture: Tree, folder: Subfolder) -> Bool {
  require picture.is_settled()
  claim result == is_hidden(picture.journal.nodes, folder)

  proof tree.is_tree_if_settled(picture)
  now = picture.journal.nodes
  var above = top, start = 0
  while folder.name_from(start) is some(name) {
    invariant leads_to(now, above, start, folder)
    invariant every id, node in now {
      if node.details.kind is :unreadable_folder and folder.is_at_or_below(path_in(now, id)) {
        path_in(now, id).size >= start
      }
    }

    prove every id, _ in now {
      if folder.is_at_or_below(path_in(now, id)) and path_in(now, id).size >= start {
        passes_through(now, Place { folder: above, name }, start, id)
      }
    } by {
      next_name_is_on_the_way(now, Place { folder: above, name }, start, folder, id)
    }

    next = picture.at(Place { folder: above, name }) else return false
    proof goes_on_by_name(now, next, start, folder)
    if not picture.is_folder(next) { return now[next].details.kind is :unreadable_folder }
    above = next
    start += name.size + 1
  }

  false
}

pub fn listing_under(picture: Tree, folder: Subfolder) -> List<Entry> {
  require picture.is_settled()
  claim is_listing_under(result, picture.journal.nodes, folder)

  proof tree.is_tree_if_settled(picture)
  now = picture.journal.nodes
  near = entries_near(picture, folder)
  proof paths.all_paths_differ(now)
  var entries = List<Entry>()
  for id in near {
    invariant entries.all_distinct(entry => entry.path)
    invariant every entry in entries {
      folder.has_inside(entry.path.bytes) and any other, node in now {
        not _rest.has(other) and line_of(entry) == line_in(now, other, node)
      }
    }

    invariant every other, node in now {
      _rest.has(other)
        or not folder.has_inside(path_in(now, other))
        or any entry in entries { line_of(entry) == line_in(now, other, node) }
    }

    entry = entry_in(now, id)
    if folder.holds(entry.path) { entries.push(entry) }
  }

  entries.sort_by(entry => entry.path[..])
  entries
}

// Walks down from the top, and enters only the folders that overlap this one.
fn entries_near(picture: Tree, folder: Subfolder) -> Set<Id> {
  require picture.is_settled()
  claim every id in result { picture.has(id) }
  claim every id, _ in picture.journal.nodes {
    if folder.has_inside(path_in(picture.journal.nodes, id)) { result.has(id) }
  }

  proof tree.is_tree_if_settled(picture)
  now = picture.journal.nodes
  var near = Set<Id>(), left = picture.inside(top)
  while left.pop() is some(id) {
    invariant every other: Id {
      if near.has(other) or left.has(other) { now.has(other) }
    }

    invariant every other, node in now {
      if node.place.folder == top
          or (near.has(node.place.folder) and folder.is_near(path_in(now, node.place.folder))) {
        near.has(other) or left.has(other)
      }
    }

    near.add(id)
    if picture.is_folder(id) and folder.overlaps(path_to(now, id)) {
      left.append(picture.inside(id))
    }
  }

  prove every id, _ in now {
    if folder.has_inside(path_in(now, id)) { near.has(id) }
  } by {
    near_entries_are_reached(near, now, folder, id)
  }

  near
}

// Returns the net changes since the bookmark, or none if it isn't honored.
//
// The whole tree's answer can't just be filtered, since a move in or out is one line there, and
// here it adds or removes all that it takes along. So the folder is compared as a tree of its own.
pub fn since_under(picture: Tree, bookmark: Int, folder: Subfolder) -> Changes? {
  require picture.is_settled()
  claim (result is not none) == picture.journal.honors(bookmark)
  claim if result is some(answer) {
    is_net_effect_under(answer, picture.journal.listings[bookmark], picture.journal.nodes, folder)
      and names_nothing_outside(answer, folder)
  }

  proof tree.is_tree_if_settled(picture)
  earlier = try picture.journal.since(bookmark)
  spec then = picture.journal.listings[bookmark]
  whole = Comparison { now: picture.journal.nodes, earlier, then: proof_only(then) }
  var answer = whole.net_changes_among(whole.affected(picture, folder), folder)
  answer.prepend(folder.prefix)
  answer
}

// Returns the entries that changed, and those that a move took along in a way that `folder` may
// see.
fn Comparison.affected(self, picture: Tree, folder: Subfolder) -> Set<Id> {
  proved require picture.is_settled(), identical(picture.journal.nodes, @now)
  claim has_affected(result, @then, @now, folder)

  var affected = Set<Id>(), left = @earlier.keys()
  while left.pop() is some(id) {
    invariant every other, _ in @earlier { affected.has(other) or left.has(other) }
    invariant every other, node in @now {
      affected.has(other)
        or left.has(other)
        or @earlier.has(other)
        or not affected.has(node.place.folder)
        or is_steady(node.place.folder, @then, @now, folder)
    }

    if affected.add(id) and picture.is_folder(id) and @shifts_contents(id, folder) {
      left.append(picture.inside(id))
    }
  }

  affected
}

// Whether the entries in a folder may have come into `folder` or left it, or come to its top level
// or left that, just by going along with it.
fn Comparison.shifts_contents(self, id: Id, folder: Subfolder) -> Bool {
  claim if @then.has(id) and @now.has(id) { result != is_steady(id, @then, @now, folder) }

  if @node_then(id) is none { return false }  // All that's in it has changed anyway.
  before = @path_then(id)
  after = path_to(@now, id)
  before != after
    and (folder.overlaps(before) or folder.overlaps(after))
    and not (folder.holds(before) and folder.holds(after))
}

// The paths in this answer start at the folder.
fn Comparison.net_changes_among(self, affected: Set<Id>, folder: Subfolder) -> Changes {
  proved require has_affected(affected, @then, @now, folder)
  claim is_net_effect(result, contents_of(@then, folder), contents_of(@now, folder))

  Excerpt { earlier, now } = @excerpt(affected.keys(), folder)
  spec then = seen_among(earlier.entry_list().map(pair => pair.key), @then, folder)
  prove every id: Id {
    then.get(id) == if earlier.has(id) { earlier[id] } else { none }
  }

  prove every id: Id {
    if not affected.has(id) { seen_in(@then, id, folder) == seen_in(@now, id, folder) }
  } by {
    the_rest_is_steady(affected, @then, @now, folder, id)
  }

  proof contents_are_excerpt(@then, folder)
  proof contents_are_excerpt(@now, folder)
  prove is_excerpt(then, @then, folder) and is_excerpt(now, @now, folder)
  prove are_excerpts(then, now, @then, @now, folder)
  proof excerpt_is_tree(then, @then, folder)
  proof excerpt_is_tree(now, @now, folder)
  answer = Comparison { now, earlier, then: proof_only(then) }.net_changes()
  proof excerpt_has_net_effect(answer, then, now, @then, @now, folder)
  answer
}

// Part of one folder's contents, with that folder as the top: how some entries were, and how they
// are.
data Excerpt { earlier: Earlier = Map(), now: Entries = Map() }

// Whether the excerpt has an entry, or has no need to.
spec fn Comparison.is_taken(self, id: Id, excerpt: Excerpt, folder: Subfolder) -> Bool {
  excerpt.earlier.has(id)
    or (seen_in(@then, id, folder) is none and seen_in(@now, id, folder) is none)
}

// Whether the excerpt is right, and has the folder that each of its entries is in, but for `left`.
spec fn Comparison.is_excerpt_but_for(
  self,
  left: [Id],
  excerpt: Excerpt,
  folder: Subfolder,
) -> Bool {
  (every id: Id {
    excerpt.now.get(id) == if excerpt.earlier.has(id) { seen_in(@now, id, folder) } else { none }
  })
    and (every id, was in excerpt.earlier { was == seen_in(@then, id, folder) })
    and (every _, was in excerpt.earlier {
      if was is some(node) {
        left.has(node.place.folder) or @is_taken(node.place.folder, excerpt, folder)
      }
    })
    and (every _, node in excerpt.now {
      left.has(node.place.folder) or @is_taken(node.place.folder, excerpt, folder)
    })
}

// Takes the given entries and the folders that they're in, so the rest of a large folder costs
// nothing.
fn Comparison.excerpt(self, take left: List<Id>, folder: Subfolder) -> Excerpt {
  claim @is_excerpt_but_for([], result, folder)
  claim every id in old left { @is_taken(id, result, folder) }

  var excerpt = Excerpt {}
  while left.pop() is some(id) {
    invariant @is_excerpt_but_for(left, excerpt, folder)
    invariant every other in old left { left.has(other) or @is_taken(other, excerpt, folder) }

    if excerpt.earlier.has(id) { continue }
    (was, now) = @seen_from(folder, id)
    if was is none and now is none { continue }
    if was is some(node) { left.push(node.place.folder) }
    if now is some(node) {
      left.push(node.place.folder)
      excerpt.now[id] = node
    }

    excerpt.earlier[id] = was
  }

  excerpt
}

// Returns how an entry was and how it is, in a tree whose top is `folder`.
fn Comparison.seen_from(self, folder: Subfolder, id: Id) -> (Node?, Node?) {
  claim result.0 == seen_in(@then, id, folder) and result.1 == seen_in(@now, id, folder)

  proof if @then.has(id) { step_down(@then, id, folder) }
  proof if @now.has(id) { step_down(@now, id, folder) }
  was = if @node_then(id) is some(node) { rerooted(node, @path_then(id), folder) } else { none }
  now = if @now.get(id) is some(node) { rerooted(node, path_to(@now, id), folder) } else { none }
  (was, now)
}

// Returns none if the entry's path is outside the folder.
fn rerooted(node: Node, path: Str, folder: Subfolder) -> Node? {
  if not folder.holds(path) { return none }
  is_at_top = path.size == folder.prefix.size + node.place.name.size
  if is_at_top { Node { ..node, place: Place { ..node.place, folder: top } } } else { node }
}

fn Changes.prepend(edit self, prefix: Str) {
  claim is_prefixed(self, old self, prefix.bytes)

  for edit path in @removed { path = prefix + path }
  for edit move in @moved {
    move = Move { from: prefix + move.from, to: prefix + move.to }
  }

  for edit entry in @added { entry.path = prefix + entry.path }
  for edit entry in @edited { entry.path = prefix + entry.path }
}
