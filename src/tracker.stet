// Keeps the picture of the tree in step with the disk.
//
// Events say which entry is which, and which names to look at. The disk says what's there. The rule
// that ties them together: wherever the picture differs from the disk, that name is marked, or an
// event for it is on its way, or its entry is one that's looked at for every question, or its
// folder is yet to be listed again, as after a move that changed what's excluded in it.
//
// Each part has one subject, and its tests are beside it:
//   listening     what an event does to the picture, and which names it marks
//   looking       what a look at a marked name does to the picture
//   folder_names  listing a folder, to mark what's in it
//   catching_up   the rounds before an answer, the first walk, and gaps
//   rechecking    marking the whole tree
//   leaving       unwatching and dropping what has left
//   writing       writes, including those that have no event
//   excluding     patterns, and moves that change what they exclude
//   depth         moves across the limit on a path's length
//   pacing        how long jobs keep up with the events
part tracker/catching_up, tracker/depth, tracker/excluding, tracker/folder_names
part tracker/leaving, tracker/listening, tracker/looking, tracker/pacing
part tracker/rechecking, tracker/writing

import cores
import io
import system
import tasks
import unix { Change }
import ./departures { Departures, departure_grace }
import ./disk { Sighting }
import ./feed { Feed, Gap }
import ./folders { Folders }
import ./marks { Mark, Marks }
import ./mounts
import ./nodes { Details, Id, Inode, Node, Place, top }
import ./patterns { Patterns, Scope }
import ./root { Root }
import ./state_folder { StateFolder }
import ./tree { Tree }

pub type Tracker {
  // These never change.
  root: Root,
  patterns: Patterns,
  mounts: List<List<u8>>,  // as they were at the start

  // Every part works on these, through their own modules' methods.
  events: Feed,
  pub readonly picture: Tree,
  folders: Folders = Folders.new(),
  marks: Marks = Marks.new(),
  departures: Departures = Departures.new(),

  // Each sync with the events begins a new round, in `next_round`.
  round: Int = 0,
  reached_by_path: List<Id> = [],  // the folders that were watched or found unreadable in this one

  // Each of these belongs to one part.
  pace: Pace = Pace {},  // pacing
  unreported: Unreported = Unreported {},  // writing
  leaving: List<Id> = [],  // leaving: unwatched and yet to be dropped, each after its folder
}

// Starts watching the top. The first `catch_up` walks the rest.
pub fn Tracker.start(
  root: Path,
  state: Path,
  journal_limit: Size,
  patterns: Patterns = Patterns.new(),
) -> Tracker {
  opened = io.Folder.open_to_read(root)
  var tracker = Tracker {
    root: Root.new(root, opened),
    patterns,
    mounts: mounts.within(root, patterns),
    events: Feed.open(StateFolder { path: state, tree: root }, is_forgiving: true),
    picture: Tree.new(journal_limit),
  }

  watch = tracker.events.watch(root)
  tracker.enter(top, watch, opened, 0)
  tracker
}

// Waits until the system has events, or the task is canceled. If an entry may have been moved into
// an excluded folder, which no event says, it waits only until that can be let go.
pub fn Tracker.wait(edit self) {
  if @patterns.is_empty() or @picture.is_settled() { return @events.wait() }
  tasks.limit_waits(departure_grace, () => @events.wait())
}

// Deals with the events that `wait` has read. The sooner a new folder is watched, the fewer moves
// into it go unreported.
pub fn Tracker.keep_up(edit self) {
  @apply_events()
  _ = @examine_marks()
  if not @marks.is_empty() or not @folders.unlisted.is_empty() or not @reached_by_path.is_empty() {
    @next_round()
    _ = @examine_marks()
  }

  examined_in = @round
  @forget_detached(:drop)
  if @round != examined_in { _ = @examine_marks() }
}

// Writing out a large tree takes long enough for the system's queue to overflow. So `write` runs on
// another thread, while this one goes on reading events.
pub fn Tracker.read_picture(edit self, write: pure fn(Tree) -> Text) -> Text {
  Tracker { events, picture, .. } = edit self
  var text: Text? = none
  tasks.cancel_when_with(
    edit text,
    () => events.read_until_canceled(),
    (edit written) => { written = cores.compute(() => write(picture)) },
  )

  text else panic("nothing cancels the watcher")
}

fn Tracker.next_round(edit self) {
  @events.sync()
  @round += 1
  @pace.listed_in_round = 0
  @apply_events()
  @reached_by_path.clear()
}

fn Tracker.mark_own_place(edit self, id: Id, round: Int) {
  if id != top and not @picture.is_detached(id) {
    @marks.add(@picture.node(id).place, Mark { round })
  }
}
