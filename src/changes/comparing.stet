// Works out an answer's four lists. net.stet says what each has to be.
part of changes

// The entries at a bookmark and now. Of those at the bookmark, the code has only the ones that
// differ.
type Comparison { now: read Entries, earlier: Earlier, then: ProofOnly<Entries> }
  claim is_tree(@then) and is_tree(@now)
  claim every id: Id {
    @then.get(id) == if @earlier.has(id) { @earlier[id] } else { @now.get(id) }
  }

fn Comparison.net_changes(self) -> Changes {
  claim is_net_effect(result, @then, @now)

  arrived = @arrivals()
  var gone = @gone_entries()
  replaced = @match_up(arrived, edit gone)
  Changes {
    removed: @removals(gone, proof_only(replaced)),
    moved: @moves(replaced),
    added: @additions(arrived, replaced),
    edited: @edits(replaced),
  }
}

data Arrival { id: Id, entry: Entry }

spec fn Comparison.is_arrival(self, arrival: Arrival) -> Bool {
  @now.get(arrival.id) is some(node)
    and not @then.has(arrival.id)
    and line_of(arrival.entry) == line_in(@now, arrival.id, node)
}

spec fn Comparison.has_arrivals(self, arrived: [Arrival]) -> Bool {
  arrived.all_distinct(arrival => arrival.id)
    and (every arrival in arrived { @is_arrival(arrival) })
    and (every id, _ in @now {
      @then.has(id) or any arrival in arrived { arrival.id == id }
    })
}

// Returns the new entries, sorted by path.
fn Comparison.arrivals(self) -> List<Arrival> {
  claim @has_arrivals(result)
  claim result.sorted((a, b) => a.entry.path < b.entry.path)

  var arrived = List<Arrival>()
  for id, was in @earlier {
    invariant arrived.all_distinct(arrival => arrival.id)
    invariant every arrival in arrived { @is_arrival(arrival) and not _rest.has(arrival.id) }
    invariant every other, _ in @now {
      @then.has(other) or _rest.has(other) or any arrival in arrived { arrival.id == other }
    }

    if was is none { arrived.push(Arrival { id, entry: entry_in(@now, id) }) }
  }

  arrived.sort_by(arrival => arrival.entry.path[..])
  arrived
}

spec fn Comparison.has_gone_entries(self, gone: Map<Place, Id>, replaced: Replaced) -> Bool {
  (every place, id in gone {
    @then.get(id)?.place == place and is_removed(id, @now, replaced)
  })
    and (every id, was in @then {
      not is_removed(id, @now, replaced) or gone.get(was.place) == id
    })
}

// Returns the entries that no longer exist, by where they were.
fn Comparison.gone_entries(self) -> Map<Place, Id> {
  claim @has_gone_entries(result, Map())

  var gone = Map<Place, Id>()
  for id, was in @earlier {
    invariant every place, other in gone {
      @then.get(other)?.place == place and not @now.has(other)
    }

    invariant every other, node in @then {
      @now.has(other) or _rest.has(other) or gone.get(node.place) == other
    }

    if was is some(node) and not @now.has(id) { gone[node.place] = id }
  }

  gone
}

// An entry that took the place of one of its own kind counts as the same entry, since that's how
// editors save. This takes those out of `gone`. The sort has each folder matched before what's
// inside it.
fn Comparison.match_up(self, arrived: [Arrival], edit gone: Map<Place, Id>) -> Replaced {
  proved require @has_arrivals(arrived), @has_gone_entries(gone, Map())
  proved require arrived.sorted((a, b) => a.entry.path < b.entry.path)
  claim has_replacements(result, @then, @now) and @has_gone_entries(gone, result)

  var replaced = Replaced()
  for at, arrival in arrived {
    invariant @has_gone_entries(gone, replaced) and is_one_to_one(replaced)
    invariant every id, previous in replaced { replaces(id, previous, @then, @now, replaced) }
    invariant every id, _ in replaced {
      any done in 0..at { arrived[done].id == id }
    }

    invariant every done in 0..at {
      every previous, _ in @then {
        replaced.has(arrived[done].id)
          or not replaces(arrived[done].id, previous, @then, @now, replaced)
      }
    }

    prove every done in 0..=at { @now[arrived[done].id].place.folder != arrival.id } by {
      paths.folder_sorts_first(@now, arrived[done].id)
    }

    node = @now[arrival.id]
    place = place_by_earlier_ids(node.place, replaced)
    if gone.get(place) is some(previous) and @details_then(previous).kind == node.details.kind {
      replaced[arrival.id] = previous
      gone.swap_remove(place)
    }
  }

  replaced
}

fn Comparison.removals(self, gone: Map<Place, Id>, replaced: ProofOnly<Replaced>) -> List<Text> {
  proved require @has_gone_entries(gone, replaced)
  claim has_removals(result, @then, @now, replaced)

  var removed = gone.map((_, id) => @path_then(id))
  proof paths.all_paths_differ(@then)
  prove removed.all_distinct(path => path)
  removed.sort()
  removed
}

fn Comparison.moves(self, replaced: Replaced) -> List<Move> {
  proved require has_replacements(replaced, @then, @now)
  claim has_moves(result, @then, @now, replaced)

  proof paths.all_paths_differ(@then)
  var moved = List<Move>()
  for id, was in @earlier {
    invariant moved.all_distinct(move => move.from)
    invariant every move in moved {
      any other, _ in @then {
        not _rest.has(other)
          and is_moved(other, @then, @now, replaced)
          and is_move_of(move, other, @then, @now)
      }
    }

    invariant every other, _ in @then {
      _rest.has(other)
        or not is_moved(other, @then, @now, replaced)
        or any move in moved { is_move_of(move, other, @then, @now) }
    }

    before = was else continue
    node = @now.get(id) else continue
    if place_by_earlier_ids(node.place, replaced) != before.place {
      moved.push(Move { from: @path_then(id), to: path_to(@now, id) })
    }
  }

  moved.sort_by(move => move.from[..])
  moved
}

fn Comparison.additions(self, take arrived: List<Arrival>, replaced: Replaced) -> List<Entry> {
  proved require @has_arrivals(arrived)
  claim has_additions(result, @then, @now, replaced)

  proof paths.all_paths_differ(@now)
  var added = List<Entry>()
  for at, arrival in take arrived {
    invariant added.all_distinct(entry => entry.path)
    invariant every entry in added {
      any done in 0..at { entry.path == (old arrived)[done].entry.path }
    }

    invariant every entry in added {
      any id, node in @now {
        is_added(id, @then, replaced) and line_of(entry) == line_in(@now, id, node)
      }
    }

    invariant every done in (old arrived)[..at] {
      replaced.has(done.id) or any entry in added { line_of(entry) == line_of(done.entry) }
    }

    if not replaced.has(arrival.id) { added.push(take arrival.entry) }
  }

  added
}

fn Comparison.edits(self, replaced: Replaced) -> List<Entry> {
  proved require has_replacements(replaced, @then, @now)
  claim has_edits(result, @then, @now, replaced)

  proof paths.all_paths_differ(@now)
  var edited = List<Entry>()
  for id, was in @earlier {
    invariant edited.all_distinct(entry => entry.path)
    invariant every entry in edited {
      any other, node in @now {
        not _rest.has(other)
          and is_edited(other, node, @then, replaced)
          and line_of(entry) == line_in(@now, other, node)
      }
    }

    invariant every other, node in @now {
      _rest.has(other)
        or not is_edited(other, node, @then, replaced)
        or any entry in edited { line_of(entry) == line_in(@now, other, node) }
    }

    now = @now.get(id) else continue
    has_changed = if was is some(before) {
      before.details != now.details or before.writes != now.writes
    } else {
      replaced.get(id) is some(previous)
        and (now.details.kind is not :folder or now.details != @details_then(previous))
    }

    prove has_changed == is_edited(id, now, @then, replaced)
    if has_changed { edited.push(entry_in(@now, id)) }
  }

  edited.sort_by(entry => entry.path[..])
  edited
}

// Spells a place as it was known at the bookmark, by the folder that its own has replaced.
fn place_by_earlier_ids(place: Place, replaced: Replaced) -> Place {
  Place { ..place, folder: replaced.get(place.folder) else place.folder }
}

// Returns how an entry was at the bookmark.
fn Comparison.node_then(self, id: Id) -> read Node? {
  match @earlier.get(id) {
    none => @now.get(id)
    some(was) => was
  }
}

fn Comparison.details_then(self, id: Id) -> Details {
  claim @then.get(id)?.details == result

  @node_then(id)?.details else panic("it existed then")
}

fn Comparison.path_then(self, id: Id) -> Text {
  claim if @then.has(id) { result.bytes == path_in(@then, id) }

  paths.path_of(id, above => @node_then(above)?.place)
}
