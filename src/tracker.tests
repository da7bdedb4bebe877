// The helpers that the tests of all the tracker's parts share. Those tests are beside the parts, in
// tracker/. The fakes are in tracker/fakes.tests, and what's generated in tracker/histories.tests.
import system { Disks, FakeDisk }
import unix { FakeWatch, FileInfo, Watch }
import ./changes
import ./client_model { Listing, apply, by_path, summary }
import ./nodes { Name }
import ./shell
import ./tracker/fakes { Cue, Meddler, Race }
import ./tracker/histories { Steps, Turn, ending_in_a_question }

with Fs, Disk, Disks, FileInfo, FileControl = FakeDisk.new(), Watch = FakeWatch.new()

// A tool that keeps a listing up to date.
type Tool {
  tracker: Tracker,
  bookmark: Int,
  listing: Listing,
  patterns: List<Text>,
  room: Int = shell.usual_room,
  patience: Duration = 1s,
}

// Slashes pad the tree's path, so that only `room` bytes of the limit are left for what's below it.
fn padded_root(room: Int) -> Path { system.any_path("tree{"/".repeat(4089 - room)}") }

fn Tool.start(setup: Str, room: Int = shell.usual_room, patterns: [Text] = []) -> Tool {
  shell.set_up(setup)
  root: Path = if room == shell.usual_room { "tree" } else { padded_root(room) }
  var tracker = Tracker.start(root, "state", 1000, Patterns.of(patterns))
  bookmark = tracker.catch_up(1s) else panic("the tree is quiet")
  listing = by_path(changes.listing(tracker.picture))
  expect listing == shell.walk(room, patterns)
  Tool { tracker, bookmark, listing, patterns: copy patterns, room }
}

fn Tool.excluding(patterns: Str, setup: Str) -> Tool {
  Tool.start(setup, patterns: patterns.words().map(word => Text(word)))
}

// Applies the changes since the tool last asked, and returns them in a few words.
fn Tool.ask(edit self) -> Text {
  bookmark = @tracker.catch_up(@patience) else panic("the tree is quiet")
  answer = changes.since(@tracker.picture, @bookmark) else panic("the journal has room")
  (@bookmark, @listing) = (bookmark, apply(@listing, answer))
  expect not summary(answer).contains("quiet")  // No command names those entries.
  summary(answer)
}

type Batch = Int where 1 <= it <= 40
type SmallBatch = Int where 1 <= it <= 3

fn Tool.recheck(edit self, batch: Batch = 40) -> Text {
  @tracker.pace.recheck_batch = batch
  expect @tracker.recheck(1s)
  @ask()
}

// As if Linux had reported none of the changes that the tracker hasn't heard of yet.
fn Tool.miss_events(edit self) {
  @tracker.events.sync()
  _ = @tracker.events.take_events()
}

fn Tool.take_turn(edit self, turn: Turn) {
  match turn {
    :read_events => @tracker.next_round()
    :look => _ = @tracker.examine_marks()
    :keep_up => @tracker.keep_up()
    :ask => _ = @ask()
  }
}

// Follows what has happened so far, as the watcher does between questions.
fn Tool.keep_up(edit self) {
  @tracker.next_round()
  @tracker.keep_up()
}

// Makes small trees take as many batches as large ones. Each read of the events takes simulated
// time, so a question gets the watcher's real patience.
fn Tool.hurry(edit self, batch: Int, steps_between_reads: Int = 1) {
  @patience = 10s
  @tracker.pace = Pace { ..@tracker.pace, batch, recheck_batch: batch, long_backlog: batch }
  @tracker.events.steps_between_reads = steps_between_reads
}

// Returns the entry that the picture has at a path.
fn Tool.id_of(self, path: Str) -> Id {
  var id = top
  for name in path.split('/').filter(name => not name.is_empty()) {
    id = @tracker.picture.at(Place { folder: id, name }) else panic("it's in the picture")
  }

  id
}

// Returns the watch of the folder at a path, or the top's if that's empty.
fn Tool.watch_of(self, path: Str) -> Int {
  @tracker.folders.watch_of(@id_of(path)) else panic("it's watched")
}

// The listing is a walk's that skips what's excluded, and just its folders and the top are watched.
fn Tool.expect_exact(self) {
  expect @listing == shell.walk(@room, @patterns)
  kept = @tracker.folders.ids()
  expect kept.size == 1 + @listing.count((_, details) => details.kind is :folder)
  expect kept.all(id => @tracker.folders.watch_of(id) is not none)
  for call in Watch.add.calls {
    if call.result is :ok(watch) and call.args.path.text() != "state" {
      expect @tracker.folders.with_watch(watch) is not none
        or Watch.remove.calls.any(removal => removal.args.id == watch)
    }
  }
}

// A change during one question may be left to the next, so this asks once more.
fn Tool.expect_exact_at_rest(edit self) {
  _ = @ask()
  @expect_exact()
}

fn Tool.expect_exact_despite(edit self, take meddler: Meddler) {
  with Watch = take meddler { _ = @ask() }
  @expect_exact_at_rest()
}

// Has the tracker look at its marks while a race is staged. It fails if the race isn't reached.
fn Tool.look_amid(edit self, cues: [(Cue, Text)]) {
  var race = Race { left: copy cues }
  with FileInfo, Watch = edit race { _ = @tracker.examine_marks() }
  expect race.left.is_empty()
}

// Marks a name as if an earlier look had been a surprise, so that the next one is believed.
fn Tool.doubt(edit self, folder: Str, name: Name) {
  (place, earlier) = (Place { folder: @id_of(folder), name }, @tracker.round - 1)
  @tracker.mark_afresh(place, Mark { round: earlier, doubted_in: earlier })
}

// Takes the steps, and compares the listing with the disk after each question.
fn Tool.expect_exact_through(edit self, steps: Steps, pause_after_keeping_up: Duration = 0s) {
  for step in ending_in_a_question(steps) {
    match step {
      :change(command) => shell.run(command.script())
      :turn(turn) => @take_turn(turn)
    }

    if step is :turn(:keep_up) { _ = tasks.sleep(pause_after_keeping_up) }
    if step is :turn(:ask) { @expect_exact() }
  }
}

// Two names are swapped just before a folder's watch is set, or just after, or both.
fn swaps_around_watch(path: Text) -> List<(Cue, Text)> {
  (before, after) = each(("swap a b", "swap a b"), ("swap a b", ""), ("", "swap a b"))
  [(:before_watch(path), before), (:after_watch(path), after)]
}

// An answer stops waiting for later changes after `calm_rounds`, so a Storm lasts about that long.
type HiddenRounds = Int where calm_rounds - 2 <= it <= calm_rounds + 2
