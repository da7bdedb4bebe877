// Folders cross the limit on a path's length. test/deep.py tries the real one.
import system { Disks, FakeDisk }
import unix { FakeWatch, FileInfo, Watch }
import ../shell
import ./fakes { Meddler }
import ./histories { Commands, Room, Steps, deep_tree, script_of }

with Fs, Disk, Disks, FileInfo, FileControl = FakeDisk.new(), Watch = FakeWatch.new()

test "only the folders over the limit are unreadable, however they got there" (
  room: Room,
  steps: Steps,
) {
  var tool = Tool.start(deep_tree, room.bytes)
  tool.expect_exact_through(steps)
  expect tool.recheck() == ""
}

test "folders can cross the limit during a question" (
  room: Room,
  before: Commands,
  during: Commands,
  swaps: List<Bool>,
) {
  var tool = Tool.start(deep_tree, room.bytes)
  shell.run(script_of(before))
  tool.expect_exact_despite(Meddler.of(during, swaps))
}
