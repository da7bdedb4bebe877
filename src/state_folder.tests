import system { Disks, FakeDisk }
import unix { FileInfo }

with Fs, Disk, Disks, FileInfo, FileControl = FakeDisk.new()

fn beside_the_tree() -> StateFolder {
  io.make_folders("tree")
  io.make_folders("state")
  StateFolder { path: "state", tree: "tree" }
}

test "a marker that an earlier watcher left is removed" {
  state = beside_the_tree()
  io.save("state/{state.write_marker()}", "")
  state.remove_old_markers()
  expect io.list_names("state").is_empty()
}

test "a file whose name is only like a marker's is kept" {
  state = beside_the_tree()
  name = each(
    "marker-genes.csv",
    "marker-",
    "marker-00",
    "marker-0123456789abcdef0",
    "marker-0123456789ABCDEF",
    "marker-0123456789abcdeg",
    "0123456789abcdef",
  )

  io.save("state/{name}", "")
  state.remove_old_markers()
  expect io.list_names("state") == [name]
}

test "only an empty file can be a marker" {
  state = beside_the_tree()
  io.save("state/empty", "")
  io.save("state/marker-0000000000000001", "mine")
  io.make_folders("state/marker-0000000000000002")
  file_details.make_symlink("empty", "state/marker-0000000000000003")
  state.remove_old_markers()
  expect io.list_names("state").size == 4
}

test "nothing is written or removed if one folder is inside the other" {
  io.make_folders("outer/inner")
  io.save("outer/marker-0000000000000001", "")
  file_details.make_symlink("outer/inner", "link")
  (state, overlap) = each(
    (StateFolder { path: "outer", tree: "outer" }, Overlap.state_in_tree),
    (StateFolder { path: "outer/new", tree: "outer" }, Overlap.state_in_tree),
    (StateFolder { path: "link", tree: "outer" }, Overlap.state_in_tree),
    (StateFolder { path: "outer", tree: "outer/inner" }, Overlap.tree_in_state),
    (StateFolder { path: "outer", tree: "link" }, Overlap.tree_in_state),
  )

  expect state.lock() fails Overlap(found) and found == overlap
  expect state.write_marker() fails Overlap(found) and found == overlap
  expect state.remove_old_markers() fails Overlap(found) and found == overlap
  expect io.list_names("outer") == ["inner", "marker-0000000000000001"]
  expect io.list_names("outer/inner").is_empty()
}
