// The system's events, and the marker files that show when all the earlier ones have been read.
//
// Linux keeps one queue, in order, for all the folders that a watcher watches. So a marker needn't
// be in the tree, and goes in the state folder.
import io
import system
import tasks
import unix { Change, Watch }
import ./state_folder { StateFolder }

// How many waits of a second the system may stay silent for while a marker's event is due. One long
// wait wouldn't do, since its time runs on while this process is stopped.
const marker_waits = 10

// A watcher that's this far behind isn't going to catch up, and would only run out of memory.
const max_backlog = 1_000_000

// Why some changes may have been missed.
pub table Gap  | reason: LogLine {
  overflow     | "the queue of events overflowed"
  no_marker    | "the marker file's event didn't come through"
  no_watches   | "there are too many folders to watch (raise fs.inotify.max_user_watches)"
  top_replaced | "the tree's path leads to another folder now"
  folder_twice | "one folder was found at two paths, as after a bind mount"
  remounted    | "something was mounted or unmounted in the tree"
}

pub Gap is Shown {
  fn text(self) -> LogLine { @reason }
}

pub type Feed {
  watcher: unix.Watcher,
  state: StateFolder,
  state_watch: Int,
  // the tree's events that have been read, and not yet taken
  pub readonly backlog: List<Change> = [],
  steps: Int = 0,
  pub steps_between_reads: Int = 1024,
  // Losing events is a gap, unless it's forgiven, as it can be while there's no bookmark to honor.
  pub readonly is_forgiving: Bool,
  pub readonly has_forgiven: Bool = false,
}
  // What goes on in the state folder takes no room, so it can't cost anyone a bookmark.
  claim every event in @backlog { event.id != @state_watch }

  // Once it has stopped forgiving, it never starts again, and never forgets whether it had to.
  claim every method {
    if not old @is_forgiving { not @is_forgiving and @has_forgiven == old @has_forgiven }
  }

pub fn Feed.open(state: StateFolder, is_forgiving: Bool = false) -> Feed {
  state.remove_old_markers()
  watcher = match Watch.open() {
    :ok(opened) => opened
    :failed(reason) => fail io.error(state.path, reason)
  }

  state_watch = add_watch(watcher, state.path)
  Feed { watcher, state, state_watch, is_forgiving }
}

// Makes any further loss a gap. Returns true if there has ever been one that wasn't.
pub fn Feed.stop_forgiving(edit self) -> Bool {
  claim not @is_forgiving and @has_forgiven == old @has_forgiven and result == @has_forgiven

  @is_forgiving = false
  @has_forgiven
}

// Returns the number that the folder's events will carry. A folder that's already watched keeps its
// number wherever it has moved, and no other folder ever gets that number.
pub fn Feed.watch(self, folder: Path) -> Int { add_watch(@watcher, folder) }

fn add_watch(watcher: unix.Watcher, folder: Path) -> Int {
  match Watch.add(watcher, folder) {
    :ok(watch) => watch
    :failed(:full) => fail Gap.no_watches
    :failed(reason) => fail io.error(folder, reason)
  }
}

pub fn Feed.unwatch(self, watch: Int) {
  claim before Watch.remove(_, removed) { removed != @state_watch }

  if watch == @state_watch { return }  // A link can lead a watch to the state folder.
  _ = Watch.remove(@watcher, watch)    // It fails if the folder is gone, which ended the watch.
}

// Writes a marker file, and reads events until its own comes through. By then, the event of every
// change that had finished before this call is in the backlog.
pub fn Feed.sync(edit self) {
  claim before Feed.read_until(_, awaited) {
    last StateFolder.write_marker returned name and name.bytes == awaited
  }

  claim if succeeds { Feed.read_until returned true }

  loop {
    name = @state.write_marker()
    if @read_until(name.bytes) { return }
    if not @is_forgiving { fail Gap.overflow }
  }
}

// Returns false if events were lost, since the marker's may be among them.
fn Feed.read_until(edit self, marker: [u8]) -> Bool {
  claim if succeeds and result {
    any Watch.read(_) returned :ok(events) { events.any(event => event.name == marker) }
  }

  claim if succeeds { has_kept_all() }

  var silent_waits = 0
  loop {
    :ok(events) = tasks.limit_waits(1s, () => Watch.read(@watcher)) else {
      silent_waits += 1
      if silent_waits == marker_waits { fail Gap.no_marker }
      continue
    }

    silent_waits = 0
    @keep(events)
    if events.any(event => event.name == marker) { return true }
    if events.any(event => event.kind is :events_lost) { return false }
  }
}

// Call this at each step of a long job. It empties the system's queue now and then, which holds
// only 16,384 events by default.
pub fn Feed.pace(edit self) {
  @steps += 1
  if @steps % @steps_between_reads == 0 { @sync() }
}

// Waits until the backlog has an event, or the task is canceled.
pub fn Feed.wait(edit self) {
  while @backlog.is_empty() and @read_more() {}
}

pub fn Feed.read_until_canceled(edit self) {
  while @read_more() {}
}

// Returns false if the task was canceled, which loses no event.
fn Feed.read_more(edit self) -> Bool {
  claim if succeeds { has_kept_all() }

  match Watch.read(@watcher) {
    :ok(events) => @keep(events)
    :timed_out | :canceled => return false
    :failed(reason) => fail io.error(@state.path, reason)
    :malformed => fail io.error(@state.path, :other)
  }

  true
}

spec fn has_kept_all() -> Bool {
  after Watch.read(_) returned :ok(events) { Feed.keep(_, events) returned _ }
}

fn Feed.keep(edit self, events: [Change]) {
  claim if succeeds {
    @backlog == old @backlog + events.filter(event => event.id != @state_watch)
  }

  if @backlog.size > max_backlog { fail Gap.overflow }
  @backlog.append(events.filter(event => event.id != @state_watch))
}

// Empties the backlog, and returns the tree's events in order.
pub fn Feed.take_events(edit self) -> List<Change> {
  spec has_loss = (old @backlog).any(event => event.kind is :events_lost)
  claim fails == (has_loss and not old @is_forgiving)
  claim if succeeds { result == old @backlog }
  claim if succeeds { @has_forgiven == (has_loss or old @has_forgiven) }
  claim @is_forgiving == old @is_forgiving

  events = replace(edit @backlog, [])
  if events.any(event => event.kind is :events_lost) {
    if not @is_forgiving { fail Gap.overflow }
    @has_forgiven = true
  }

  events
}
