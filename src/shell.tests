// Changes the folder "tree" on a fake disk, and lists it by a plain walk.
import file_details
import io
import system
import unix { FileControl, Metadata }
import ./client_model { Listing }
import ./exclusion_model
import ./nodes { Details }

// What's left of README.md's limit on a path, after "tree/".
pub const usual_room = 4093 - 5

fn at(path: Str) -> Path { system.any_path("tree/{path}") }

pub fn set_mount_table(lines: Str) {
  io.make_folders("/proc/self")
  io.save("/proc/self/mountinfo", lines)
}

// Makes the tree, the state folder and a folder outside both, and runs a script.
pub fn set_up(script: Str) {
  for folder in ["tree", "state", "outside"] { io.make_folders("./{folder}") }
  set_mount_table("")
  run(script)
}

// Runs commands such as "mkdir d; mv a d/a". One that fails is skipped, so that any script will do.
pub fn run(script: Str) {
  for command in script.split(';') {
    run_one(command.words().list()) catch io.Error(_) {}
  }
}

fn run_one(words: [Str]) {
  match words {
    ["mkdir", path] => file_details.make_folder(at(path), 0o755, durable: false)
    ["write", path] => io.open_to_write(at(path), durable: false).add("x")
    ["open", path] => _ = io.open_to_write(at(path), durable: false)
    ["save", path] => io.save(at(path), "saved", durable: false)
    ["rm", path] => io.remove_tree(at(path), durable: false)
    ["mv", from, to] => io.rename(at(from), at(to), durable: false)
    ["swap", first, second] => _ = io.swap(at(first), at(second), durable: false)
    ["ln", from, to] => file_details.make_hard_link(at(from), at(to))
    ["chmod", mode, path] => file_details.chmod(at(path), octal(mode))
    else => expect words.is_empty()
  }
}

// For a fake whose call isn't allowed to wait. Only `mv` can reach below the top.
pub fn run_without_waiting(script: Str) {
  top = io.Folder.open_to_edit("tree") catch e { panic("{e}") }
  for command in script.split(';') {
    match command.words().list() {
      ["mv", from, to] => _ = Fs.rename(:path(at(from)), :path(at(to)))
      ["swap", first, second] => _ = FileControl.swap_in(top.handle, first, top.handle, second)
      ["chmod", mode, name] => _ = FileControl.chmod_in(top.handle, name, octal(mode))
      else => expect command.is_blank()
    }
  }
}

fn octal(mode: Str) -> Int { mode.parse_digits(8) else panic("a mode") }

// A folder whose path below the tree has more than `room` bytes counts as unreadable.
pub fn walk(room: Int = usual_room, patterns: [Text] = []) -> Listing {
  var listing = Listing(), left: List<Text> = io.list_names("tree")
  while left.pop() is some(path) {
    found = file_details.metadata(at(path), false) else panic("it was just listed")
    if exclusion_model.is_excluded(patterns, path, found.kind is :folder) { continue }
    listing[path] = describe(found)
    if listing[path].kind is :folder and path.size > room {
      listing[path].kind = :unreadable_folder
    }

    if listing[path].kind is :folder {
      left.append(io.list_names(at(path)).map(name => "{path}/{name}"))
    }
  }

  listing
}

fn describe(found: Metadata) -> Details {
  Metadata { mode, user, group, device, inode, size, modified, .. } = found
  folder = Details { kind: :folder, mode, user, group, device, inode }
  if found.kind is not :folder { return Details { ..folder, kind: :file, size, modified } }
  if (mode & 0o500) == 0o500 { folder } else { Details { ..folder, kind: :unreadable_folder } }
}
