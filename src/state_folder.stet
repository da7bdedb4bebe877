// Every change that the watcher makes to a file. Each is in its own state folder, and is made only
// if that folder and the tree are apart.
import codec
import file_details
import io

const marker_prefix = "marker-"
const marker_random_bytes = 8

pub table Overlap | reason: LogLine {
  state_in_tree   | "the state folder can't be inside the tree"
  tree_in_state   | "the tree can't be inside the state folder"
}

pub Overlap is Shown {
  fn text(self) -> LogLine { @reason }
}

pub data StateFolder { path: Path, tree: Path }

// Either path can come to lead somewhere else while the watcher runs, so once isn't enough.
fn StateFolder.check_apart(self) {
  claim if succeeds {
    (any io.is_within(path, folder) returned false { identical((path, folder), (@path, @tree)) })
      and (any io.is_within(path, folder) returned false {
        identical((path, folder), (@tree, @path))
      })
  }

  if io.is_within(@path, @tree) { fail Overlap.state_in_tree }
  if io.is_within(@tree, @path) { fail Overlap.tree_in_state }
}

// Makes the folder if it's missing, and locks it. Returns none if another watcher has the lock. The
// system releases it however this process ends, so it's never left stale.
pub fn StateFolder.lock(self) -> io.Lock? {
  claim never uses files except [files.read, io.make_private_folders, io.lock]
  claim before io.make_private_folders(_, _) { StateFolder.check_apart returned _ }
  claim before io.lock(_, _, _) { StateFolder.check_apart returned _ }

  @check_apart()
  _ = io.Folder.open_to_read(@tree)  // A mistyped tree shouldn't leave a state folder.
  io.make_private_folders(@path)
  io.lock("{@path}/lock", 0s) catch io.Error { reason: :busy, .. } { none }
}

// Makes a file with a new name and removes it again, for the sake of its events. Returns the name.
pub fn StateFolder.write_marker(self) -> Text {
  claim never uses files except [files.read, io.create_new, io.remove]
  claim before io.create_new(_, _) { StateFolder.check_apart returned _ }
  claim before io.remove(removed, _) { io.create_new(removed, _) returned _ }
  claim if succeeds { io.create_new returned _ }

  @check_apart()
  name = "{marker_prefix}{codec.hex(Random.bytes(marker_random_bytes))}"
  marker: Path = "{@path}/{name}"
  _ = io.create_new(marker, none)
  io.remove(marker, durable: false)
  name
}

// A watcher that was killed may have left a marker. The folder may hold the user's own files too.
pub fn StateFolder.remove_old_markers(self) {
  claim never uses files except [files.read, io.remove]
  claim before io.remove(_, _) { StateFolder.check_apart returned _ }
  claim before io.remove(removed, _) { last is_empty_file(removed) returned true }

  @check_apart()
  for name in io.list_names(@path) {
    file: Path = "{@path}/{name}"
    if is_marker_name(name) and is_empty_file(file) { io.remove(file, durable: false) }
  }
}

fn is_marker_name(name: Str) -> Bool {
  name.strip_prefix(marker_prefix) is some(digits)
    and digits.size == 2 * marker_random_bytes
    and digits.bytes.all(digit => digit is '0'..='9' | 'a'..='f')
}

fn is_empty_file(path: Path) -> Bool {
  claim if succeeds and result {
    any file_details.metadata(asked, follows) returned some(found) {
      identical(asked, path) and not follows and found.kind is :file and found.size == 0
    }
  }

  file_details.metadata(path, false) is some(found) and found.kind is :file and found.size == 0
}
