// The disk changes while it's being looked at, or can't be read.
import system { Disks, FakeDisk }
import unix { FakeWatch, FileInfo, Watch }
import ../shell
import ./fakes { BindMount, Meddler, Shuffler, Twist }
import ./histories { Commands, script_of, some_tree }

with Fs, Disk, Disks, FileInfo, FileControl = FakeDisk.new(), Watch = FakeWatch.new()

test "a folder that can't be read is listed as such, until it can" {
  var tool = Tool.start("mkdir d; write d/a")
  shell.run("write d/b; chmod {each("000", "300", "600")} d")
  expect tool.ask() == "removed d, removed d/a, added d"
  expect tool.listing["d"].kind is :unreadable_folder

  shell.run("chmod 700 d")
  expect tool.ask() == "removed d, added d, added d/a, added d/b"
}

test "a folder can move out of one that can't be read any more" {
  var tool = Tool.start(some_tree)
  shell.run("swap a/a b/a; chmod 600 a")
  tool.expect_exact_at_rest()
}

test "a folder that seemed unreadable while one above it changed is looked at before the answer" {
  var tool = Tool.start("mkdir a")
  shell.run("mkdir a/d; write a/d/f")
  FileInfo.check_access.answer_next(:failed(:denied))
  scripts: List<Text> = ["chmod 755 {each("a", "../tree")}"]
  with Watch = Meddler { scripts } { expect tool.ask() == "added a/d, added a/d/f" }
}

// Access to a/a is denied only while it's being checked.
fn expect_readable_despite(before: Text, after: Text) {
  var tool = Tool.start(some_tree)
  tool.doubt("a", "a")
  tool.look_amid([(:before_access("a/a"), before), (:after_access("a/a"), after)])
  expect tool.tracker.picture.node(tool.id_of("a/a")).details.kind is :unreadable_folder
  tool.expect_exact_at_rest()
}

test "a folder isn't taken to be unreadable because its path led elsewhere for a moment" {
  expect_readable_despite("swap a b", "swap a b")
}

test "a folder isn't taken to be unreadable because the one above it was closed for a moment" {
  expect_readable_despite("chmod 600 a", "chmod 700 a")
}

test "a folder whose watch has ended is watched again" {
  var tool = Tool.start("mkdir d")
  watch = tool.watch_of("d")
  Watch.emit(watch, :watch_ended, false, 0, "")
  tool.tracker.events.sync()
  tool.tracker.events.unwatch(watch)
  expect tool.ask() == ""
  shell.run("write d/a")
  expect tool.ask() == "added d/a"
}

test "a watch that lands on the top is set again" {
  var tool = Tool.start("")
  shell.run("mkdir d")

  // As if a link to the top took the new folder's place whenever it was about to be watched.
  for _ in 0..3 { Watch.add.answer_next(:ok(tool.watch_of(""))) }

  expect tool.ask() == "added d"
  shell.run("write d/a")
  expect tool.ask() == "added d/a"
}

test "a watch that lands on the state folder doesn't end the markers" {
  var tool = Tool.start("")
  shell.run("mkdir d")
  state_watch = tool.tracker.events.watch("state")
  tool.tracker.drop_stray_watch(:astray(state_watch))
  expect tool.ask() == "added d"
}

test "a watch that lands on the wrong folder doesn't mix the two up" {
  var tool = Tool.start(some_tree)
  shell.run("write a/b; chmod 755 a")
  tool.tracker.next_round()
  if each(false, true) { tool.doubt("", "a") }
  tool.look_amid(swaps_around_watch("a"))
  tool.expect_exact_at_rest()
}

test "a watch that goes astray because a folder above it was swapped is set again" {
  var tool = Tool.start("mkdir a; mkdir b")
  shell.run("mkdir a/d")
  tool.tracker.next_round()
  shell.run("mkdir b/d")
  tool.look_amid([(:before_watch("a/d"), "swap a b"), (:after_watch("a/d"), "swap a b")])
  _ = tool.ask()
  shell.run("write a/d/f")
  expect tool.ask() == "added a/d/f"
}

test "a folder can be dropped while its names are being looked at" {
  var tool = Tool.start("mkdir d; mkdir d/e; write d/f")
  (folder, watch) = (tool.id_of("d"), tool.watch_of("d"))
  tool.doubt("d", "e")
  tool.doubt("d", "f")

  // The two folders change places for a moment, so d's own watch turns up at the first name.
  tool.look_amid([
    (:before_watch("d/e"), "mv d t; mv t/e d; mv t d/e"),
    (:after_watch("d/e"), "mv d/e t; mv d t/e; mv t d"),
  ])

  expect not tool.tracker.picture.has(folder) and Watch.remove(id: watch) called
  tool.expect_exact_at_rest()
}

test "a folder that's at two paths is a gap" {
  shell.set_up("mkdir d; mkdir e")
  with FileInfo, Watch = BindMount.of(each("tree", "tree/e")) {
    var tracker = Tracker.start("tree", "state", 1000)
    expect tracker.catch_up(1s) fails Gap.folder_twice
  }
}

test "a folder that moves between two looks isn't taken to be at two paths" {
  var tool = Tool.start(some_tree)
  folder = tool.id_of("a")
  shell.run("mv a c")
  tool.miss_events()
  tool.doubt("", "c")

  // It's seen at its new path, and is back at its old one when the tracker looks there.
  tool.look_amid([(:after_confirming("c"), "mv c a")])
  expect tool.id_of("c") == folder
  tool.expect_exact_at_rest()
}

test "the tree can change between any two looks at the disk" (
  before: Commands,
  twist: Twist,
  turns: List<Bool>,
) {
  var tool = Tool.start(some_tree)
  shell.run(script_of(before))
  with FileInfo = Shuffler { twist, turns } { _ = tool.ask() }
  tool.expect_exact_at_rest()
}
