import system { Disks, FakeDisk }
import unix { FakeWatch, Watch }
import ./state_folder { StateFolder }

with Fs, Disk, Disks, FileInfo, FileControl = FakeDisk.new(), Watch = FakeWatch.new()

fn new_feed() -> Feed {
  io.make_folders("tree/d")
  io.make_folders("state")
  Feed.open(StateFolder { path: "state", tree: "tree" })
}

fn look_in_tree(events: Feed, name: Str) -> Sighting {
  look(events, io.Folder.open_to_read("tree"), name, "tree/{name}", _ => false)
}

test "a file has a size, and a link isn't followed" {
  events = new_feed()
  io.save("tree/f", "abc")
  file_details.make_symlink("d", "tree/l")
  expect look_in_tree(events, "f") is :leaf(Details { kind: :file, size: some(3), .. }, 1)
  expect look_in_tree(events, "l") is :leaf(Details { kind: :link, .. }, 1)
  expect look_in_tree(events, "missing") is :nothing
}

test "a folder keeps its watch when it moves" {
  events = new_feed()
  :folder(details, watch, _) = look_in_tree(events, "d") else panic("it's a folder")
  io.rename("tree/d", "tree/e")
  expect look_in_tree(events, "e") is :folder(same, again, _) and same == details and again == watch
}

test "a folder that goes before it's watched is unsteady, but a failing disk is a failure" {
  events = new_feed()
  Watch.add.answer_next(:failed(:missing))
  expect look_in_tree(events, "d") is :unsteady
  Watch.add.answer_next(:failed(:other))
  expect look_in_tree(events, "d") fails io.Error { reason: :other, .. }
}

test "another folder at the same path isn't opened in its place" {
  :folder(details, _, _) = look_in_tree(new_feed(), "d") else panic("it's a folder")
  expect open_folder("tree", "d", details) is not none

  io.rename("tree/d", "tree/e")
  expect open_folder("tree", "d", details) is none
  io.make_folders("tree/d")
  expect open_folder("tree", "d", details) is none
}

test "an invalid path is unsteady, as when a link loops" {
  events = new_feed()
  Watch.add.answer_next(:failed(:invalid))
  expect look_in_tree(events, "d") is :unsteady
}

test "a folder whose path is too long is unreadable, and isn't watched" {
  events = new_feed()
  watches = Watch.add.calls.size
  seen = look(events, io.Folder.open_to_read("tree"), "d", none, _ => false)
  expect seen is :leaf(Details { kind: :unreadable_folder, .. }, 1)
  expect Watch.add.calls.size == watches
}

test "the room below the tree is what's left of the limit, or less if the system refuses that" {
  io.make_folders("tree")
  expect room_below("tree") == 4088 and room_below("tree/") == 4088
  FileInfo.check_access.answer_next(:failed(:invalid))
  expect room_below("tree") == 4087
}

test "a folder that's replaced while it's being opened is unsteady" {
  events = new_feed()
  parent = io.Folder.open_to_read("tree")
  Disk.open.answer_next(:failed(each(:busy, :not_file)))
  expect look(events, parent, "d", "tree/d", _ => false) is :unsteady
}
