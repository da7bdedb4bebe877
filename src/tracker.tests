import system { Disks, FakeDisk }
import unix { FakeWatch, FileInfo, Watch }
import ./changes
import ./client_model { Listing, apply, by_path, summary }
import ./nodes { Name }
import ./shell
import ./tracker/fakes {
  BindMount, Cue, Flood, Meddler, Overflow, Race, Stopper, Storm, Writers, lost_events,
}
import ./tracker/histories {
  Commands, Policy, Spot, Steps, Turn, ending_in_a_question, linked_tree, patterns_for, quiet_tree,
  script_of, some_tree,
}

with Fs, Disk, Disks, FileInfo, FileControl = FakeDisk.new(), Watch = FakeWatch.new()

// A tool that keeps a listing up to date.
type Tool {
  tracker: Tracker,
  bookmark: Int,
  listing: Listing,
  patterns: List<Text>,
  room: Int = shell.usual_room,
  patience: Duration = 1s,
}

// Slashes pad the tree's path, so that only `room` bytes of the limit are left for what's below it.
fn padded_root(room: Int) -> Path { system.any_path("tree{"/".repeat(4089 - room)}") }

fn Tool.start(setup: Str, room: Int = shell.usual_room, patterns: [Text] = []) -> Tool {
  shell.set_up(setup)
  root: Path = if room == shell.usual_room { "tree" } else { padded_root(room) }
  var tracker = Tracker.start(root, "state", 1000, Patterns.of(patterns))
  bookmark = tracker.catch_up(1s) else panic("the tree is quiet")
  listing = by_path(changes.listing(tracker.picture))
  expect listing == shell.walk(room, patterns)
  Tool { tracker, bookmark, listing, patterns: copy patterns, room }
}

fn Tool.excluding(patterns: Str, setup: Str) -> Tool {
  Tool.start(setup, patterns: patterns.words().map(word => Text(word)))
}

// Applies the changes since the tool last asked, and returns them in a few words.
fn Tool.ask(edit self) -> Text {
  bookmark = @tracker.catch_up(@patience) else panic("the tree is quiet")
  answer = changes.since(@tracker.picture, @bookmark) else panic("the journal has room")
  (@bookmark, @listing) = (bookmark, apply(@listing, answer))
  expect not summary(answer).contains("quiet")  // No command names those entries.
  summary(answer)
}

type Batch = Int where 1 <= it <= 40

fn Tool.recheck(edit self, batch: Batch = 40) -> Text {
  expect @tracker.recheck(1s, batch)
  @ask()
}

// As if Linux had reported none of the changes that the tracker hasn't heard of yet.
fn Tool.miss_events(edit self) {
  @tracker.events.sync()
  _ = @tracker.events.take_events()
}

fn Tool.take_turn(edit self, turn: Turn) {
  match turn {
    :read_events => @tracker.next_round()
    :look => _ = @tracker.examine_marks()
    :keep_up => @tracker.keep_up()
    :ask => _ = @ask()
  }
}

// Follows what has happened so far, as the watcher does between questions.
fn Tool.keep_up(edit self) {
  @tracker.next_round()
  @tracker.keep_up()
}

// Makes small trees take as many batches as large ones. Each read of the events takes simulated
// time, so a question gets the watcher's real patience.
fn Tool.hurry(edit self, batch: Int, steps_between_reads: Int = 1) {
  @patience = 10s
  @tracker.batch = batch
  @tracker.events.steps_between_reads = steps_between_reads
}

// Returns the entry that the picture has at a path.
fn Tool.id_of(self, path: Str) -> Id {
  var id = top
  for name in path.split('/').filter(name => not name.is_empty()) {
    id = @tracker.picture.at(Place { folder: id, name }) else panic("it's in the picture")
  }

  id
}

// Returns the watch of the folder at a path, or the top's if that's empty.
fn Tool.watch_of(self, path: Str) -> Int {
  @tracker.folders.watch_of(@id_of(path)) else panic("it's watched")
}

// The listing is a walk's that skips what's excluded, and just its folders and the top are watched.
fn Tool.expect_exact(self) {
  expect @listing == shell.walk(@room, @patterns)
  kept = @tracker.folders.ids()
  expect kept.size == 1 + @listing.count((_, details) => details.kind is :folder)
  expect kept.all(id => @tracker.folders.watch_of(id) is not none)
  for call in Watch.add.calls {
    if call.result is :ok(watch) and call.args.path.text() != "state" {
      expect @tracker.folders.with_watch(watch) is not none
        or Watch.remove.calls.any(removal => removal.args.id == watch)
    }
  }
}

// A change during one question may be left to the next, so this asks once more.
fn Tool.expect_exact_at_rest(edit self) {
  _ = @ask()
  @expect_exact()
}

fn Tool.expect_exact_despite(edit self, take meddler: Meddler) {
  with Watch = take meddler { _ = @ask() }
  @expect_exact_at_rest()
}

// Has the tracker look at its marks while a race is staged. It fails if the race isn't reached.
fn Tool.look_amid(edit self, cues: [(Cue, Text)]) {
  var race = Race { left: copy cues }
  with FileInfo, Watch = edit race { _ = @tracker.examine_marks() }
  expect race.left.is_empty()
}

// Marks a name as if an earlier look had been a surprise, so that the next one is believed.
fn Tool.doubt(edit self, folder: Str, name: Name) {
  (place, earlier) = (Place { folder: @id_of(folder), name }, @tracker.round - 1)
  @tracker.mark_afresh(place, Mark { round: earlier, doubted_in: earlier })
}

// Takes the steps, and compares the listing with the disk after each question.
fn Tool.expect_exact_through(edit self, steps: Steps, pause_after_keeping_up: Duration = 0s) {
  for step in ending_in_a_question(steps) {
    match step {
      :change(command) => shell.run(command.script())
      :turn(turn) => @take_turn(turn)
    }

    if step is :turn(:keep_up) { _ = tasks.sleep(pause_after_keeping_up) }
    if step is :turn(:ask) { @expect_exact() }
  }
}

test "the system's queue is emptied while a long backlog is worked through" {
  var tool = Tool.start("")
  for number in 0..2500 {
    Watch.emit(tool.watch_of(""), :removed, false, 0, "{number}")
  }

  tool.tracker.events.sync()
  reads = Watch.read.calls.size
  tool.tracker.apply_events()
  expect Watch.read.calls.size == reads + 2
}

test "another folder at the tree's path is a gap" {
  var tool = Tool.start("write a")
  io.rename("tree", "outside/tree")
  io.make_folders("tree")
  expect tool.ask() fails Gap.top_replaced
}

test "a new mount is a gap, if it's in the tree" {
  var tool = Tool.start("mkdir d")
  shell.set_mount_table("2 1 8:1 / /here/outside rw - ext4 disk rw\n")
  expect tool.ask() == ""
  shell.set_mount_table("2 1 8:1 / /here/tree/d rw - ext4 disk rw\n")
  expect tool.ask() fails Gap.remounted
}

test "a mount that was looked at is a gap, even if it's gone before the question" {
  var tool = Tool.start("")
  shell.run("mkdir d")
  with FileInfo, Watch = BindMount.of("outside") {
    tool.tracker.events.sync()
    expect tool.tracker.keep_up() fails Gap.remounted
  }
}

test "there's no bookmark while an earlier change can't be looked at, and nothing is lost" {
  var tool = Tool.start("mkdir d")
  shell.run("write d/a")
  Fs.denied = ["tree/d/a"]
  expect tool.tracker.catch_up(0s) is none
  Fs.denied = []
  expect tool.ask() == "added d/a"
}

test "changes that are made during a question are in that answer or the next" (
  before: Commands,
  during: Commands,
  swaps: List<Bool>,
) {
  var tool = Tool.start(some_tree)
  shell.run(script_of(before))
  tool.expect_exact_despite(Meddler.of(during, swaps))
}

type Stops = List<Bool> where it.size <= 8

test "a tracker that's stopped now and then keeps its bookmarks" (
  commands: Commands,
  stops: Stops,
) {
  var tool = Tool.start(some_tree)
  with Watch = Stopper { stops } {
    for command in commands {
      shell.run(command.script())
      _ = tool.ask()
    }
  }

  tool.expect_exact()
}

// Two names are swapped just before a folder's watch is set, or just after, or both.
fn swaps_around_watch(path: Text) -> List<(Cue, Text)> {
  (before, after) = each(("swap a b", "swap a b"), ("swap a b", ""), ("", "swap a b"))
  [(:before_watch(path), before), (:after_watch(path), after)]
}

// An answer stops waiting for later changes after `calm_rounds`, so these are around that time.
type HiddenRounds = Int where calm_rounds - 2 <= it <= calm_rounds + 2

fn expect_complete_in_storm(setup: Str, script: Str, take storm: Storm) {
  var tool = Tool.start(setup)
  shell.run(script)
  with Watch = take storm { _ = tool.ask() }
  Fs.denied = []
  shell.run("rm noise")
  tool.expect_exact()
}

test "what was finished before a question is in its answer, however busy the tree is" (
  has_links: Bool,
  before: Commands,
  hidden: Spot,
  rounds: HiddenRounds,
) {
  script = script_of(before)
  storm = Storm { hidden: ["tree/{hidden.path}"], rounds }
  expect_complete_in_storm(if has_links { linked_tree } else { some_tree }, script, storm)
}

test "an answer waits for an earlier change that's out of reach, whatever leads to it" {
  (setup, script, hidden, during) = each(
    ("", "mkdir d; write d/a", "d", ""),
    ("", "mkdir d; write d/a", "d/a", ""),
    ("write a; ln a ../outside/a", "write ../outside/a", "a", ""),
    ("mkdir a; write a/f; mkdir ../outside/a", "swap a ../outside/a", "a", ""),
    ("write a", "write a", "a b", "mv a b"),
    ("write a", "write a", "a b", "write b; mv a b"),
  )

  hidden_paths = hidden.words().map(path => "tree/{path}")
  storm = Storm { hidden: hidden_paths, rounds: calm_rounds + each(0..3), script: during }
  expect_complete_in_storm(setup, script, storm)
}

test "an answer waits for what's inside a folder that was found late" {
  var tool = Tool.start("")
  shell.run("mkdir d; write d/a")
  Watch.add.answer_next(:ok(tool.watch_of("")))
  Watch.add.answer_next(:failed(:missing))
  Fs.denied = ["tree/d/a"]
  expect tool.tracker.catch_up(0s) is none
}

fn mount_at(path: Str) {
  shell.set_mount_table("2 1 8:1 / /here/tree{path} rw - ext4 disk rw\n")
}

const mount_points =
  "mkdir skip; mkdir skip/d; mkdir d; mkdir d/skip; mkdir e; write e/skip; write a.o"

test "a mount on an excluded entry, or inside one, is no gap" {
  var tool = Tool.excluding("skip/ *.o", mount_points)
  Fs.denied = ["tree/skip"]
  mount_at(each("/skip", "/skip/d", "/d/skip", "/a.o"))
  expect tool.ask() == ""

  shell.run("mv d moved")
  mount_at("/moved/skip")
  expect tool.ask() == "moved d moved"
  shell.set_mount_table("")
  expect tool.ask() == ""
}

test "a mount on an included entry is a gap, even a file with an excluded folder's name" {
  var tool = Tool.excluding(each("skip/", "* !*/ !skip"), mount_points)
  mount_at(each("", "/d", "/e/skip"))
  expect tool.ask() fails Gap.remounted
}

test "a mount that a move brings in is a gap" {
  var tool = Tool.excluding("/d/skip", mount_points)
  mount_at("/d/skip")
  expect tool.ask() == ""
  shell.run("mv d moved")
  mount_at("/moved/skip")
  expect tool.ask() fails Gap.remounted
}

table Shape | folders: Int | files: Int {
  flat      | 1            | 2000
  bushy     | 20           | 100
}

type Job = start | move_in | recheck

test "no long job leaves the system's queue unread, whatever the tree's shape" {
  set_time_limit(120s)
  (shape, job) = (each(Shape.all), each(Job.all))
  shell.set_up("")
  for folder in 0..shape.folders {
    io.make_folders("outside/big/{folder}", durable: false)
    for file in 0..shape.files { Fs.files["outside/big/{folder}/{file}"] = [] }
  }

  if job is not :move_in { shell.run("mv ../outside/big big") }
  var tracker = Tracker.start("tree", "state", 1000)
  if job is not :start { expect tracker.catch_up(1s) is not none }
  if job is :move_in { shell.run("mv ../outside/big big") }
  with FileInfo, Watch = Writers { patience: 1500 } {
    if job is :recheck { expect tracker.recheck(1s) }
    expect tracker.catch_up(1s) is not none
  }

  expect tracker.picture.journal.nodes.size == 1 + shape.folders * (1 + shape.files)
}

type FewReads = Int where 0 <= it <= 3

test "the first listing matches the disk, even if events are lost during the first walk" (
  policy: Policy?,
  reads_before: FewReads,
  before: Commands,
  during: List<Commands>,
) {
  shell.set_up(some_tree)
  patterns = patterns_for(policy, [])
  var tracker = Tracker.start("tree", "state", 1000, Patterns.of(patterns))
  shell.run(script_of(before))
  scripts = during.first_items(4).map(commands => script_of(commands))
  bookmark = with Watch = Overflow { reads_before } {
    with Watch = Meddler { scripts } { tracker.catch_up(1s) else panic("the tree comes to rest") }
  }

  listing = by_path(changes.listing(tracker.picture))
  var tool = Tool { tracker, bookmark, listing, patterns }
  tool.expect_exact_at_rest()
}

test "there's no first bookmark until a recheck has made up for lost events" {
  shell.set_up("write a")
  var tracker = Tracker.start("tree", "state", 1000)
  Fs.files["tree/b"] = []  // This isn't reported.
  Watch.read.answer_next(:ok([lost_events]))
  FileInfo.read_names.answer_next(:failed(:denied))
  expect tracker.catch_up(0s) is none
  expect tracker.catch_up(0s) is not none
  expect changes.listing(tracker.picture).map(entry => entry.path) == ["a", "b"]
}

test "a loss late in the first walk is forgiven, even if the tree has no folders" {
  shell.set_up("")
  for file in 0..600 { Fs.files["tree/{file}"] = [] }
  var tracker = Tracker.start("tree", "state", 1000)
  with Watch = Overflow { reads_before: 1 } { expect tracker.catch_up(1s) is not none }
  expect tracker.catch_up(1s) is not none
}

type SmallBatch = Int where 1 <= it <= 3

test "a listing matches the disk, though events are followed in the middle of a walk" (
  policy: Policy?,
  has_links: Bool,
  batch: SmallBatch,
  before: Commands,
  during: Commands,
  swaps: List<Bool>,
) {
  var tool = Tool.start(quiet_tree(has_links), patterns: patterns_for(policy, []))
  tool.hurry(batch)
  shell.run(script_of(before))
  tool.expect_exact_despite(Meddler.of(during, swaps))
}

test "a walk follows the events that arrive meanwhile, even within one folder" {
  var tool = Tool.start("mkdir ../outside/d; write a; write b")
  for file in 0..40 { shell.run("write ../outside/d/{file}") }
  shell.run("mv ../outside/d d")
  tool.tracker.next_round()
  tool.hurry(8)
  with Watch = Meddler { scripts: List.filled(100, Text("write a; write b")) } {
    _ = tool.tracker.examine_marks()
  }

  expect tool.tracker.picture.journal.nodes.size == 43
  expect tool.tracker.events.backlog.size <= 4 * 10  // A script has four events.
}

test "a file that's saved behind a walk is in the picture when that ends" {
  var tool = Tool.start("mkdir ../outside/d; write a")
  for file in 0..8 { shell.run("write ../outside/d/{file}") }
  shell.run("mv ../outside/d d")
  tool.tracker.next_round()
  tool.hurry(2)
  scripts = [Text("save a")] + List.filled(each(8..14), Text(""))
  with Watch = Meddler { scripts } { _ = tool.tracker.examine_marks() }
  expect tool.tracker.picture.at(Place { folder: top, name: "a" }) is not none
}

test "a walk stops listing new folders while events pile up, however small each is" {
  var tool = Tool.start("mkdir ../outside/big; mkdir busy")
  for folder in 0..16 {
    shell.run("mkdir ../outside/big/{folder}")
    for file in 0..15 { shell.run("write ../outside/big/{folder}/{file}") }
  }

  var flood = Flood { watch: tool.watch_of("busy") }
  shell.run("mv ../outside/big big; mv busy ../outside/busy")
  tool.tracker.next_round()
  tool.hurry(16, steps_between_reads: 2)
  listings = FileInfo.read_names.calls.size
  with Watch = edit flood { tool.tracker.keep_up() }

  // Listing them all takes 120 reads.
  expect flood.reads_heard <= 60

  // Nor does it read names that it won't use. A whole listing takes two calls, and it may cut a few
  // short.
  expect FileInfo.read_names.calls.size - listings <= 2 * 17 + 4
  tool.expect_exact_at_rest()
}
