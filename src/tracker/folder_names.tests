// A folder is listed again if its listing was cut short.
import system { Disks, FakeDisk }
import unix { FakeWatch, FileInfo, Watch }
import ../shell

with Fs, Disk, Disks, FileInfo, FileControl = FakeDisk.new(), Watch = FakeWatch.new()

test "a new folder whose listing is cut short is listed again before the answer" {
  var tool = Tool.start("")
  shell.run("mkdir d; write d/a")
  FileInfo.read_names.answer_next(:failed(:denied))
  expect tool.ask() == "added d, added d/a"
}

test "a folder can be closed off between being watched and being listed" {
  var tool = Tool.start("")
  shell.run("mkdir d; write d/a")
  tool.tracker.next_round()

  // Some file systems refuse to list it then, though it's open. The fake disk doesn't.
  if each(false, true) { FileInfo.read_names.answer_next(:failed(:denied)) }
  tool.look_amid([(:after_confirming("d"), "chmod {each("000", "600")} d")])
  expect tool.tracker.picture.is_folder(tool.id_of("d"))
  tool.expect_exact_at_rest()
}
