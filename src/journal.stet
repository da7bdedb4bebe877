// The tree's entries as they are now, and enough history to say how they were at each bookmark.
//
// History is kept in spans, one from each bookmark to the next. A span has one record for each
// entry that differs between its two ends, however many times that entry changed in between.
import ./nodes { Id, Node }

// How some entries were at an earlier time. An entry that didn't exist then is none.
pub type Earlier = Map<Id, Node?>

pub type Journal {
  pub readonly nodes: Map<Id, Node> = Map(),
  pub readonly limit: Size,
  pub readonly records: Size = 0,
  // The bookmarks from `oldest` up to but not including `next` are honored.
  pub readonly oldest: Size = 0,
  pub readonly next: Size = 0,
  spans: Map<Int, Earlier> = Map(),  // by the bookmark that each begins at
  undone: Int = 0,                   // how many records the latest span has had and lost
  // A copy of `nodes` from when each bookmark was given.
  pub readonly listings: ProofOnly<SpecMap<Int, Map<Id, Node>>> =
    proof_only(SpecMap<Int, Map<Id, Node>>()),
}
  claim @records <= @limit
  claim @records == @spans.values().sum(span => span.size)
  claim every method { @limit == old @limit }
  claim @oldest <= @next
  claim every bookmark: Int { @spans.has(bookmark) == (@oldest <= bookmark < @next) }
  claim every bookmark: Int { @listings.has(bookmark) == (0 <= bookmark < @next) }

  // Only the latest span can be empty, so the limit bounds the number of spans too.
  claim every bookmark in @oldest..@next {
    bookmark + 1 == @next or not @spans[bookmark].is_empty()
  }

  // A record is kept only for an entry that differs between its span's two ends.
  claim every bookmark in @oldest..@next {
    every id, node in @spans[bookmark] {
      node != (if bookmark + 1 == @next { @nodes } else { @listings[bookmark + 1] }).get(id)
    }
  }

  // Undoing a span leads back to the listing at its bookmark.
  claim every bookmark in @oldest..@next {
    every id: Id {
      @listings[bookmark].get(id) == undo(
        @spans[bookmark],
        if bookmark + 1 == @next { @nodes } else { @listings[bookmark + 1] },
        id,
      )
    }
  }

// How an entry was, given how the entries are later and the earlier state of those that changed.
spec fn undo(earlier: Earlier, later: Map<Id, Node>, id: Id) -> Node? {
  if earlier.has(id) { earlier[id] } else { later.get(id) }
}

pub fn Journal.new(limit: Size) -> Journal {
  claim result.limit == limit

  Journal { limit }
}

pub fn Journal.honors(self, bookmark: Int) -> Bool { @oldest <= bookmark < @next }

// Returns a bookmark for the entries as they are now. If nothing has changed since the last one,
// it's that one again, so asking often takes no room.
pub fn Journal.bookmark(edit self) -> Size {
  claim @honors(result)
  claim every id: Id { @listings[result].get(id) == @nodes.get(id) }
  claim every given in 0..old @next { identical(@listings[given], (old @listings)[given]) }
  claim identical(@nodes, old @nodes) and @oldest == old @oldest and @next >= old @next

  if @oldest < @next {
    edit span = @spans[@next - 1]
    if span.is_empty() { return @next - 1 }

    // A Map keeps the room of what has left it, and this one will never need that again.
    if @undone > span.size { span.shrink_to_fit() }
  }

  @undone = 0
  @spans[@next] = Map()
  @listings = proof_only(@listings.with_entry(@next, @nodes))
  @next += 1
  @next - 1
}

// Adds or changes an entry, or removes it if `node` is none.
pub fn Journal.set(edit self, id: Id, take node: Node?) {
  claim @nodes.get(id) == old node
  claim every other: Id { other == id or @nodes.get(other) == (old @nodes).get(other) }
  claim identical(@listings, old @listings) and @next == old @next

  // No bookmark is dropped while there's room, and then only the oldest is.
  claim if old @records < @limit { @oldest == old @oldest }
  claim if @oldest != old @oldest { old @needs_record(id) and old node != (old @nodes).get(id) }
  claim old @oldest <= @oldest <= old @oldest + 1

  if @nodes.get(id) == node { return }
  if @oldest < @next {
    edit span = @spans[@next - 1]
    if not span.has(id) {
      span[id] = @nodes.get(id)
      @records += 1
    } else if span[id] == node {
      span.swap_remove(id)
      @records -= 1
      @undone += 1
    }
  }

  if take node is some(present) { @nodes[id] = present } else { @nodes.swap_remove(id) }

  // Only whole spans are dropped, since part of one would give a partial answer.
  if @records > @limit {
    dropped = @spans.swap_remove(@oldest) else panic("records are kept in spans")
    @records -= dropped.size
    @oldest += 1
  }
}

// Whether a change to the entry takes more room.
spec fn Journal.needs_record(self, id: Id) -> Bool {
  @oldest < @next and not @spans[@next - 1].has(id)
}

// Returns how the entries that differ now were at the bookmark, or none if it isn't honored.
pub fn Journal.since(self, bookmark: Int) -> Earlier? {
  claim (result is not none) == @honors(bookmark)

  // It has exactly the entries that differ, so one that came and went, or moved and moved back,
  // isn't there.
  claim if result is some(earlier) {
    every id: Id {
      earlier.has(id) == (@listings[bookmark].get(id) != @nodes.get(id))
    }
  }

  claim if result is some(earlier) {
    every id, node in earlier { node == @listings[bookmark].get(id) }
  }

  if not @honors(bookmark) { return none }
  var earlier = Map<Id, Node?>()
  for start in reverse bookmark..@next {
    invariant every id: Id {
      undo(earlier, @nodes, id)
        == if start == @next { @nodes.get(id) } else { @listings[start].get(id) }
    }

    overlay(edit earlier, @spans[start])
  }

  earlier.retain((id, node) => node != @nodes.get(id))
  earlier
}

fn overlay(edit earlier: Earlier, span: Earlier) {
  claim every id: Id {
    earlier.get(id) == if span.has(id) { span.get(id) } else { (old earlier).get(id) }
  }

  for id, node in span { earlier[id] = node }
}
