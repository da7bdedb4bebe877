// What the tracker keeps about the top, and about each readable folder in the picture.
//
// A folder is *watched* from when it's added. Once it has left the tree it's *unwatched*, so its
// events count for nothing, but it's kept until it has been *dropped* from the picture.
import ./nodes { Id }
import ./patterns { Scope }

data Folder {
  watch: Int?,  // the number that its events carry, until it's unwatched
  scope: Scope,
  // A bound on how many bytes the folders inside it add to its path. It spares most moves a search
  // for those that have crossed the limit.
  reach: Int = 0,
}

pub type Folders {
  by_id: Map<Id, Folder> = Map(),
  by_watch: Map<Int, Id> = Map(),
  // The folders to list again, since their scope has changed or their listing was cut short. Each
  // has the round in which that happened.
  pub readonly unlisted: Map<Id, Int> = Map(),
}
  // A watch leads to a folder just if it's that folder's.
  claim every watch, id in @by_watch { @by_id.get(id)?.watch == watch }
  claim every id, folder in @by_id {
    if folder.watch is some(watch) { @by_watch.get(watch) == id }
  }

pub fn Folders.new() -> Folders { Folders {} }

pub fn Folders.add(edit self, id: Id, watch: Int, take scope: Scope) {
  require @is_dropped(id), @with_watch(watch) is none

  @by_id[id] = Folder { watch, scope }
  @by_watch[watch] = id
}

// Returns the watch that the folder had, if any, for the caller to end.
pub fn Folders.unwatch(edit self, id: Id) -> Int? {
  edit folder = @by_id.get(id) else return none
  watch = try folder.watch.take()
  @by_watch.swap_remove(watch)
  watch
}

pub fn Folders.drop(edit self, id: Id) {
  if @by_id.swap_remove(id)?.watch is some(watch) { @by_watch.swap_remove(watch) }
  @unlisted.swap_remove(id)
}

pub fn Folders.is_dropped(self, id: Id) -> Bool { not @by_id.has(id) }

pub fn Folders.ids(self) -> List<Id> { @by_id.keys() }

pub fn Folders.watch_of(self, id: Id) -> Int? { @by_id[id].watch }

pub fn Folders.with_watch(self, watch: Int) -> Id? { @by_watch.get(watch) }

pub fn Folders.scope_of(self, id: Id) -> read Scope { @by_id[id].scope }

// Returns false if the folder had that scope already.
pub fn Folders.change_scope(edit self, id: Id, take scope: Scope) -> Bool {
  edit folder = @by_id[id]
  if folder.scope == scope { return false }
  folder.scope = scope
  true
}

pub fn Folders.reach_of(self, id: Id) -> Int { @by_id[id].reach }

// Returns false if the folder reached that far already.
pub fn Folders.extend_reach(edit self, id: Id, bytes: Int) -> Bool {
  edit folder = @by_id[id]
  if bytes <= folder.reach { return false }
  folder.reach = bytes
  true
}

// Notes that a folder has to be listed again.
pub fn Folders.want_listing(edit self, id: Id, round: Int) {
  @unlisted[id] = min(round, @unlisted.get(id) else round)
}

pub fn Folders.begin_listing(edit self, id: Id) { @unlisted.swap_remove(id) }

test "an unwatched folder is kept until it's dropped, but its events lead nowhere" {
  var folders = Folders.new()
  folders.add(Id(1), 7, Scope())
  folders.want_listing(Id(1), 3)
  folders.want_listing(Id(1), 5)
  expect folders.with_watch(7) == Id(1) and folders.unlisted[Id(1)] == 3

  expect folders.unwatch(Id(1)) == 7 and folders.unwatch(Id(1)) is none
  expect folders.with_watch(7) is none and not folders.is_dropped(Id(1))

  folders.drop(Id(1))
  expect folders.is_dropped(Id(1)) and folders.unlisted.is_empty()
}
