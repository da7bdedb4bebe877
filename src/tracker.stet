// Keeps the picture of the tree in step with the disk.
//
// Events say which entry is which, and which names to look at. The disk says what's there. The rule
// that ties them together: wherever the picture differs from the disk, that name is marked, or an
// event for it is on its way.
import cores
import io
import system
import tasks
import unix { Change }
import ./disk { Sighting }
import ./feed { Feed, Gap }
import ./journal { Journal }
import ./marks { Mark, Marks }
import ./mounts
import ./nodes { Details, Id, Inode, Place, top }
import ./tree { Tree }

// How many more rounds an answer waits for a moment at which nothing is on the move.
const calm_rounds = 16

// How long the first half of a move waits for the second, unless there's a question to answer.
const departure_grace = 100ms

// The first half of a move. `id` is none if the entry hadn't been looked at yet.
data Departure { id: Id?, from: Place, mark: Mark, at: MonotonicTime }

pub type Tracker {
  root: Path,
  root_details: Details,
  mounts: List<List<u8>>,
  events: Feed,
  pub readonly picture: Tree,
  marks: Marks = Marks.new(),
  round: Int = 0,
  folder_by_watch: Map<Int, Id> = Map(),
  watch_by_folder: Map<Id, Int> = Map(),
  departures: Map<Int, Departure> = Map(),  // by the number that both halves carry
  linked: Set<Inode> = Set(),  // the files that have several names
  fresh_watches: List<Id> = [],  // the folders whose watches were set or checked in this round
}

// Starts watching the top. The first `catch_up` walks the rest.
pub fn Tracker.start(root: Path, state: Path, journal_limit: Size) -> Tracker {
  opened = io.Folder.open_to_read(root)
  var tracker = Tracker {
    root,
    root_details: disk.describe_folder(opened),
    mounts: mounts.within(root),
    events: Feed.open(state),
    picture: Tree.new(journal_limit),
  }

  watch = tracker.events.watch(root)
  tracker.enter(top, watch, opened.list_names(), 0)
  tracker
}

// Brings the picture up to date with every change that finished before this call, and returns a
// bookmark for it. Returns none if entries kept moving out of reach for all of `patience`.
pub fn Tracker.catch_up(edit self, patience: Duration) -> Size? {
  @next_round()
  asked = @round
  if @events.watch(@root) != @watch_by_folder[top] { fail Gap.top_replaced }
  if mounts.within(@root) != @mounts { fail Gap.remounted }
  @mark_linked()

  var give_up_at: MonotonicTime? = none
  loop {
    has_found_folders = @examine_marks()
    oldest = @oldest_mark()
    if oldest is none and not has_found_folders { break }
    if @round - asked >= calm_rounds {
      if not (oldest is some(round) and round <= asked) { break }
      deadline = give_up_at else (Clock.monotonic() + patience)
      if Clock.monotonic() >= deadline { return none }
      give_up_at = deadline
    }

    @next_round()
  }

  @departures.clear()
  @forget_detached()
  @picture.bookmark()
}

// Waits until the system has events, or the task is canceled.
pub fn Tracker.wait(edit self) { @events.wait() }

// Deals with the events that `wait` has read. The sooner a new folder is watched, the fewer moves
// into it go unreported.
pub fn Tracker.keep_up(edit self) {
  @apply_events()
  _ = @examine_marks()
  if not @marks.is_empty() or not @fresh_watches.is_empty() {
    @next_round()
    _ = @examine_marks()
  }

  now = Clock.monotonic()
  @departures.retain((_, departure) => now - departure.at < departure_grace)
  @forget_detached()
}

// Gives up on the detached entries, apart from those whose move may yet be completed.
fn Tracker.forget_detached(edit self) {
  on_the_move = Set.of(@departures.filter_map((_, departure) => departure.id))
  @forget(@picture.remove_detached(on_the_move))
}

// Writing out a large tree takes long enough for the system's queue to overflow. So `write` runs on
// another thread, while this one goes on reading events.
pub fn Tracker.read_journal(edit self, write: pure fn(Journal) -> Text) -> Text {
  Tracker { events, picture, .. } = edit self
  var text: Text? = none
  tasks.cancel_when_with(
    edit text,
    () => events.read_until_canceled(),
    (edit written) => { written = cores.compute(() => write(picture.journal)) },
  )

  text else panic("nothing cancels the watcher")
}

fn Tracker.next_round(edit self) {
  @events.sync()
  @round += 1
  @apply_events()
  @fresh_watches.clear()
}

fn Tracker.apply_events(edit self) {
  var moved = Set<Id>()
  for event in @events.take_events() {
    @events.pace()
    folder = @folder_by_watch.get(event.id) else continue  // It has left the tree.
    if event.kind is :watch_ended { moved.add(folder) }    // A watch outlives a move all the same.
    @apply(folder, event)
  }

  // A watch is set by path. If a folder on that path moved meanwhile, even there and back, the
  // watch may have landed somewhere else.
  if moved.is_empty() { return }
  for id in copy @fresh_watches {
    if @picture.has(id)
        and (moved.has(top) or @picture.ancestry(id).any(above => moved.has(above))) {
      @mark_own_place(id, @round)
    }
  }
}

// A mark inside a detached folder doesn't count, since it may never be in the tree again.
fn Tracker.oldest_mark(self) -> Int? {
  in_tree = @marks.folders().filter(folder => @picture.path(folder) is not none)
  in_tree.filter_map(folder => @marks.oldest_in(folder)).min()
}

fn Tracker.apply(edit self, folder: Id, event: Change) {
  if event.name.is_empty() {
    // It's about the folder itself. An unmount is reported in no other way.
    return @mark_own_place(folder, @round)
  }

  place = Place { folder, name: system.decode_file_name(event.name) }
  known = @picture.at(place)
  match event.kind {
    :written => {
      if known is some(id) {
        for name in @picture.names_of(@picture.node(id).details.inode_key()) {
          @picture.note_write(name)
        }
      }

      @marks.add(place, Mark { round: @round })
    }
    :closed_after_write | :metadata_changed => @marks.add(place, Mark { round: @round })
    :created => @mark_afresh(place, Mark { round: @round })
    :removed => {
      if known is some(id) { @forget(@picture.remove(id)) }
      _ = @marks.remove(place)
    }
    :moved_away => {
      if known is some(id) { @picture.detach(id) }
      mark = @marks.remove(place) else Mark { round: @round }
      @departures[event.move_id] = Departure { id: known, from: place, mark, at: Clock.monotonic() }

      // If two names were swapped in one step, there's still something here.
      @marks.add(place, Mark { round: @round })
    }
    :moved_here => @arrive(place, event.move_id)
    :watch_ended | :events_lost | :unreadable => panic("such an event has no name")
  }
}

fn Tracker.arrive(edit self, place: Place, move_id: Int) {
  may_be_taken = @picture.at(place) is not none or @marks.has(place)
  if @picture.at(place) is some(replaced) {
    // A folder that was only swapped out can be known again by its watch.
    if @watch_by_folder.has(replaced) {
      @picture.detach(replaced)
    } else {
      @forget(@picture.remove(replaced))
    }
  }

  departure =
    @departures.swap_remove(move_id) else return @mark_afresh(place, Mark { round: @round })
  came_from = if may_be_taken { departure.from } else { none }
  @mark_afresh(place, Mark { round: departure.mark.round, came_from })

  // If the entry can't be put here, the mark finds what was.
  id = departure.id else return
  if not @picture.is_detached(id) or not @picture.attach(id, place) { return }

  // A swap of two names is reported just like a move onto the other name and straight back. If it
  // was a swap, the file is really at the other name, and a write there would be missed.
  if departure.mark.came_from == place and not @watch_by_folder.has(id) { @picture.note_write(id) }
}

// Marks a name that has passed to another entry, which explains any doubt about it.
fn Tracker.mark_afresh(edit self, place: Place, mark: Mark) {
  earlier = @marks.remove(place) else mark
  @marks.add(place, Mark { ..mark, round: min(earlier.round, mark.round) })
}

fn Tracker.mark_own_place(edit self, id: Id, round: Int) {
  if id != top and not @picture.is_detached(id) {
    @marks.add(@picture.node(id).place, Mark { round })
  }
}

// A change is reported only under the name that it was made by, which may be outside the tree. So
// a file with several names is looked at for every question.
fn Tracker.mark_linked(edit self) {
  for inode in @linked.keys() {
    names = @picture.names_of(inode)
    if names.is_empty() { @linked.swap_remove(inode) }
    for id in names { @mark_own_place(id, @round) }
  }
}

fn Tracker.note_links(edit self, inode: Inode, links: Int, round: Int) {
  if links <= 1 {
    @linked.swap_remove(inode)
  } else if @linked.add(inode) {
    for id in @picture.names_of(inode) { @mark_own_place(id, round) }
  }
}

// Looks at every marked name that can be reached, and at all that's in the new folders among them.
// Returns true if there were any of those.
fn Tracker.examine_marks(edit self) -> Bool {
  var left = @marks.folders(), has_found_folders = false
  while left.pop() is some(folder) {
    oldest = @marks.oldest_in(folder) else continue
    path = @picture.path(folder) else continue
    expected = if folder == top { @root_details } else { @picture.node(folder).details }
    opened = disk.open_folder(@root, path, expected) else {
      @mark_own_place(folder, oldest)
      continue
    }

    for name, mark in @marks.take_folder(folder) {
      if not @watch_by_folder.has(folder) { break }  // An earlier name led to its removal.
      @events.pace()
      place = Place { folder, name }
      full_path = @on_disk(if folder == top { name } else { "{path}/{name}" })
      seen = disk.look(@events, opened, name, full_path)
      if seen is :leaf(details, links) { @note_links(details.inode_key(), links, mark.round) }
      if @settle(place, mark, seen) is some(found) {
        left.push(found)
        has_found_folders = true
      }
    }
  }

  has_found_folders
}

fn Tracker.on_disk(self, path: Str) -> Path {
  @root.inside(path) else panic("a path is made of names from the system")
}

// Makes the picture agree with what was seen at a place, or else marks the place again. Returns the
// folder that has arrived there, if any, since there may be marks inside it.
fn Tracker.settle(edit self, place: Place, mark: Mark, seen: Sighting) -> Id? {
  if seen is :unsteady {
    @marks.add(place, mark)
    return none
  }

  known = @picture.at(place)
  if known is some(id) and @details_if_same(id, seen) is some(details) {
    @picture.update(id, details)
    if seen is :folder(_, _, _) { @fresh_watches.push(id) }
    return none
  }

  is_surprise = known is not none or seen is :nothing or @is_known_elsewhere(seen)
  if is_surprise and not mark.believes_disk(@round) {
    @marks.add(place, Mark { ..mark, doubted_in: mark.doubted_in else @round })
    return none
  }

  if known is some(id) { @picture.detach(id) }
  match seen {
    :nothing | :unsteady => {}
    :leaf(details, _) => @place_leaf(place, details)
    :folder(details, watch, opened) => {
      if @folder_by_watch.get(watch) is some(id) { return @bring_back(id, place, mark, details) }
      names = disk.names_in(opened) else {
        @events.unwatch(watch)
        @marks.add(place, mark)
        return none
      }

      id = @picture.add(place, details)
      @enter(id, watch, names, mark.round)
      return id
    }
  }

  none
}

// A folder needs the same watch too, since a new one may be given the inode of one that was
// removed.
fn Tracker.details_if_same(self, id: Id, seen: Sighting) -> Details? {
  found = match seen {
    :leaf(details, _) => details
    :folder(details, watch, _) if @folder_by_watch.get(watch) == id => details
    else => return none
  }

  if found.is_same_inode(@picture.node(id).details) { found } else { none }
}

fn Tracker.is_known_elsewhere(self, seen: Sighting) -> Bool {
  seen is :folder(_, watch, _)
    and @folder_by_watch.get(watch) is some(id)
    and not @picture.is_detached(id)
}

// A file that's just like one that went missing is taken to be that one. Nothing would have
// reported a write to it while it was out of sight, so it counts as edited too.
fn Tracker.place_leaf(edit self, place: Place, details: Details) {
  if @picture.detached_like(details) is some(id) and @picture.attach(id, place) {
    @picture.note_write(id)
  } else {
    _ = @picture.add(place, details)
  }
}

// Moves a folder that has been watched all along to where it was found. No event says so if it was
// moved into a folder that had no watch yet.
fn Tracker.bring_back(edit self, id: Id, place: Place, mark: Mark, details: Details) -> Id? {
  if id == top or @picture.path(id) is some(path) and disk.is_at(details, @on_disk(path)) {
    fail Gap.folder_twice
  }

  @mark_own_place(id, mark.round)
  if not details.is_same_inode(@picture.node(id).details) {
    // Names were swapped and swapped back while a watch was set, now or earlier, so it landed on
    // the wrong folder. Both are looked at afresh.
    @marks.add(place, mark)
    @forget(@picture.remove(id))
    return none
  }

  @picture.detach(id)
  if not @picture.attach(id, place) {
    @marks.add(place, mark)
    return none
  }

  @picture.update(id, details)
  @fresh_watches.push(id)
  id
}

// Marks every name in a new folder. They're listed after its watch is set, so none can arrive
// unseen.
fn Tracker.enter(edit self, folder: Id, watch: Int, names: [Text], round: Int) {
  @folder_by_watch[watch] = folder
  @watch_by_folder[folder] = watch
  @fresh_watches.push(folder)
  for name in names { @marks.add(Place { folder, name }, Mark { round }) }
}

// Stops following the folders that have been removed from the picture.
fn Tracker.forget(edit self, folders: [Id]) {
  for folder in folders {
    watch = @watch_by_folder.swap_remove(folder) else panic("every folder is watched")
    @folder_by_watch.swap_remove(watch)
    _ = @marks.take_folder(folder)
    @events.unwatch(watch)
    @events.pace()
  }
}
