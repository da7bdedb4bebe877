// Keeps the excluded entries out of the picture. Nothing about them is stored, and an excluded
// folder has no watch, so what goes on inside it is never heard of.
part of tracker

fn Tracker.excludes(self, place: Place, is_folder: Bool) -> Bool {
  not @patterns.is_empty()
    and @patterns.excludes(@folders.scope_of(place.folder), place.name, is_folder)
}

// Whether an entry of the picture would be excluded at a place.
fn Tracker.excludes_as(self, id: Id, place: Place) -> Bool {
  @excludes(place, not @picture.node(id).details.kind.has_contents())
}

// Returns the scope that a folder has at its present place.
fn Tracker.scope_at_place(self, folder: Id) -> Scope {
  if folder == top { return @patterns.top }
  place = @picture.node(folder).place
  @patterns.enter(@folders.scope_of(place.folder), place.name)
}

// Removes the entry that has been moved to an excluded name.
fn Tracker.drop_departure(edit self, move_id: Int) {
  departure = @departures.complete(move_id) else return
  if departure.id is some(id) and @picture.is_detached(id) { @let_go([id]) }
}

// Call this whenever an entry has been put at another place. It lets go of what's now excluded
// inside it at once, so that later events there count for nothing. What's now included has to be
// found on the disk, which `list_again` does.
fn Tracker.rescope(edit self, moved: Id, round: Int) {
  if @patterns.is_empty() or not @picture.is_folder(moved) { return }
  var left: List<Id> = [moved], excluded = List<Id>()
  while left.pop() is some(folder) {
    if not @folders.change_scope(folder, @scope_at_place(folder)) { continue }
    @folders.want_listing(folder, round)
    for id in @picture.inside(folder) {
      @events.pace()
      if @excludes_as(id, @picture.node(id).place) {
        excluded.push(id)
      } else if @picture.is_folder(id) {
        left.push(id)
      }
    }
  }

  @let_go(excluded)
}
