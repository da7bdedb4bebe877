// An answer has all that was finished before its question, or else there's a gap.
import system { Disks, FakeDisk }
import unix { FakeWatch, FileInfo, Watch }
import ../changes
import ../client_model { by_path }
import ../shell
import ./fakes { BindMount, Meddler, Overflow, Stopper, Storm, lost_events }
import ./histories { Commands, Policy, Spot, linked_tree, patterns_for, script_of, some_tree }

with Fs, Disk, Disks, FileInfo, FileControl = FakeDisk.new(), Watch = FakeWatch.new()

test "changes that are made during a question are in that answer or the next" (
  before: Commands,
  during: Commands,
  swaps: List<Bool>,
) {
  var tool = Tool.start(some_tree)
  shell.run(script_of(before))
  tool.expect_exact_despite(Meddler.of(during, swaps))
}

type Stops = List<Bool> where it.size <= 8

test "a tracker that's stopped now and then keeps its bookmarks" (
  commands: Commands,
  stops: Stops,
) {
  var tool = Tool.start(some_tree)
  with Watch = Stopper { stops } {
    for command in commands {
      shell.run(command.script())
      _ = tool.ask()
    }
  }

  tool.expect_exact()
}

test "there's no bookmark while an earlier change can't be looked at, and nothing is lost" {
  var tool = Tool.start("mkdir d")
  shell.run("write d/a")
  Fs.denied = ["tree/d/a"]
  expect tool.tracker.catch_up(0s) is none
  Fs.denied = []
  expect tool.ask() == "added d/a"
}

fn expect_complete_in_storm(setup: Str, script: Str, take storm: Storm) {
  var tool = Tool.start(setup)
  shell.run(script)
  with Watch = take storm { _ = tool.ask() }
  Fs.denied = []
  shell.run("rm noise")
  tool.expect_exact()
}

test "what was finished before a question is in its answer, however busy the tree is" (
  has_links: Bool,
  before: Commands,
  hidden: Spot,
  rounds: HiddenRounds,
) {
  script = script_of(before)
  storm = Storm { hidden: ["tree/{hidden.path}"], rounds }
  expect_complete_in_storm(if has_links { linked_tree } else { some_tree }, script, storm)
}

test "an answer waits for an earlier change that's out of reach, whatever leads to it" {
  (setup, script, hidden, during) = each(
    ("", "mkdir d; write d/a", "d", ""),
    ("", "mkdir d; write d/a", "d/a", ""),
    ("write a; ln a ../outside/a", "write ../outside/a", "a", ""),
    ("mkdir a; write a/f; mkdir ../outside/a", "swap a ../outside/a", "a", ""),
    ("write a", "write a", "a b", "mv a b"),
    ("write a", "write a", "a b", "write b; mv a b"),
  )

  hidden_paths = hidden.words().map(path => "tree/{path}")
  storm = Storm { hidden: hidden_paths, rounds: calm_rounds + each(0..3), script: during }
  expect_complete_in_storm(setup, script, storm)
}

test "an answer waits for what's inside a folder that was found late" {
  var tool = Tool.start("")
  shell.run("mkdir d; write d/a")
  Watch.add.answer_next(:ok(tool.watch_of("")))
  Watch.add.answer_next(:failed(:missing))
  Fs.denied = ["tree/d/a"]
  expect tool.tracker.catch_up(0s) is none
}

type FewReads = Int where 0 <= it <= 3

test "the first listing matches the disk, even if events are lost during the first walk" (
  policy: Policy?,
  reads_before: FewReads,
  before: Commands,
  during: List<Commands>,
) {
  shell.set_up(some_tree)
  patterns = patterns_for(policy, [])
  var tracker = Tracker.start("tree", "state", 1000, Patterns.of(patterns))
  shell.run(script_of(before))
  scripts = during.first_items(4).map(commands => script_of(commands))
  bookmark = with Watch = Overflow { reads_before } {
    with Watch = Meddler { scripts } { tracker.catch_up(1s) else panic("the tree comes to rest") }
  }

  listing = by_path(changes.listing(tracker.picture))
  var tool = Tool { tracker, bookmark, listing, patterns }
  tool.expect_exact_at_rest()
}

test "there's no first bookmark until a recheck has made up for lost events" {
  shell.set_up("write a")
  var tracker = Tracker.start("tree", "state", 1000)
  Fs.files["tree/b"] = []  // This isn't reported.
  Watch.read.answer_next(:ok([lost_events]))
  FileInfo.read_names.answer_next(:failed(:denied))
  expect tracker.catch_up(0s) is none
  expect tracker.catch_up(0s) is not none
  expect changes.listing(tracker.picture).map(entry => entry.path) == ["a", "b"]
}

test "a loss late in the first walk is forgiven, even if the tree has no folders" {
  shell.set_up("")
  for file in 0..600 { Fs.files["tree/{file}"] = [] }
  var tracker = Tracker.start("tree", "state", 1000)
  with Watch = Overflow { reads_before: 1 } { expect tracker.catch_up(1s) is not none }
  expect tracker.catch_up(1s) is not none
}

test "another folder at the tree's path is a gap" {
  var tool = Tool.start("write a")
  io.rename("tree", "outside/tree")
  io.make_folders("tree")
  expect tool.ask() fails Gap.top_replaced
}

test "a new mount is a gap, if it's in the tree" {
  var tool = Tool.start("mkdir d")
  shell.set_mount_table("2 1 8:1 / /here/outside rw - ext4 disk rw\n")
  expect tool.ask() == ""
  shell.set_mount_table("2 1 8:1 / /here/tree/d rw - ext4 disk rw\n")
  expect tool.ask() fails Gap.remounted
}

test "a mount that was looked at is a gap, even if it's gone before the question" {
  var tool = Tool.start("")
  shell.run("mkdir d")
  with FileInfo, Watch = BindMount.of("outside") {
    tool.tracker.events.sync()
    expect tool.tracker.keep_up() fails Gap.remounted
  }
}

fn mount_at(path: Str) {
  shell.set_mount_table("2 1 8:1 / /here/tree{path} rw - ext4 disk rw\n")
}

const mount_points =
  "mkdir skip; mkdir skip/d; mkdir d; mkdir d/skip; mkdir e; write e/skip; write a.o"

test "a mount on an excluded entry, or inside one, is no gap" {
  var tool = Tool.excluding("skip/ *.o", mount_points)
  Fs.denied = ["tree/skip"]
  mount_at(each("/skip", "/skip/d", "/d/skip", "/a.o"))
  expect tool.ask() == ""

  shell.run("mv d moved")
  mount_at("/moved/skip")
  expect tool.ask() == "moved d moved"
  shell.set_mount_table("")
  expect tool.ask() == ""
}

test "a mount on an included entry is a gap, even a file with an excluded folder's name" {
  var tool = Tool.excluding(each("skip/", "* !*/ !skip"), mount_points)
  mount_at(each("", "/d", "/e/skip"))
  expect tool.ask() fails Gap.remounted
}

test "a mount that a move brings in is a gap" {
  var tool = Tool.excluding("/d/skip", mount_points)
  mount_at("/d/skip")
  expect tool.ask() == ""
  shell.run("mv d moved")
  mount_at("/moved/skip")
  expect tool.ask() fails Gap.remounted
}
