// The top of the watched tree on the disk, and which paths below it are short enough to use.
import io
import ./disk
import ./nodes { Details }

pub type Root {
  pub readonly path: Path,
  pub readonly details: Details,
  pub readonly room: Int,  // the most bytes that a folder's path below the top can have
}

pub fn Root.new(path: Path, opened: io.Folder) -> Root {
  Root { path, details: disk.describe_folder(opened), room: disk.room_below(path) }
}

// Returns the system's path for one below the top, or none if that's over the limit.
pub fn Root.locate(self, below: Str) -> Path? {
  if @fits(below) { disk.inside(@path, below) } else { none }
}

// Returns none if the path is over the limit, or doesn't lead to the folder that's expected.
pub fn Root.open_folder(self, below: Str, expected: Details) -> io.Folder? {
  if below.is_empty() or @fits(below) { disk.open_folder(@path, below, expected) } else { none }
}

fn Root.fits(self, below: Str) -> Bool {
  // Text is never shorter than its bytes.
  below.size <= @room or disk.size_in_bytes(below) <= @room
}
