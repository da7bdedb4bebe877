// The one folder that a question is about. It's known only by its path, so it needn't exist, and it
// may be another folder now than at a bookmark.
import ./nodes { Name }
import ./paths { below }

// The prefix is what the paths inside it begin with, such as docs/sub/.
pub type Subfolder { pub readonly prefix: Text }
  claim @prefix.size > 1 and @prefix[0] != '/' and @prefix[@prefix.size - 1] == '/'
  claim @prefix.strip_suffix("/") is some(path) and is_below_top(path)

fn is_below_top(path: Str) -> Bool {
  not path.is_empty()
    and not path.starts_with("/")
    and not path.split('/').any(name => name is "" | "." | "..")
}

pub Subfolder is Shown {
  fn text(self) -> Text { @prefix }
}

// The path is spelled as file names are, with any byte that isn't UTF-8 escaped.
pub Subfolder is FromText {
  fn read(text: Str) -> Subfolder? {
    path = text.trim_suffix("/")
    if is_below_top(path) { Subfolder { prefix: "{path}/" } } else { none }
  }
}

pub spec fn Subfolder.has_inside(self, path: [u8]) -> Bool { @prefix.bytes.is_prefix_of(path) }

pub spec fn Subfolder.is_at_or_below(self, path: [u8]) -> Bool {
  (path + ['/']).is_prefix_of(@prefix.bytes)
}

pub spec fn Subfolder.is_near(self, path: [u8]) -> Bool {
  @has_inside(path) or @is_at_or_below(path)
}

// Whether a path is inside the folder, at any depth.
pub fn Subfolder.holds(self, path: Str) -> Bool {
  claim result == @has_inside(path.bytes)

  path.starts_with(@prefix)
}

// Whether a folder at this path may have entries that are inside this one. That's so if it's above
// this one, is this one, or is inside it.
pub fn Subfolder.overlaps(self, path: Str) -> Bool {
  claim result == @is_near(path.bytes)

  @holds(path) or (@prefix.starts_with(path) and @prefix.get(path.size) == '/')
}

// Returns the name that begins at a position in the prefix, or none at its end.
pub fn Subfolder.name_from(self, start: Size) -> Name? {
  require start <= @prefix.size
  claim (result is none) == (start == @prefix.size)
  claim if result is some(name) { @has_name_at(start, name) }

  end = start + try @prefix.bytes[start..].find('/')
  Name(@prefix[start..end])
}

pub spec fn Subfolder.has_name_at(self, start: Int, name: [u8]) -> Bool {
  0 <= start
    and start + name.size < @prefix.size
    and @prefix.bytes[start..start + name.size] == name
    and @prefix.bytes[start + name.size] == '/'
}

// Where a name in the folder at `path` is, given where that folder is.
pub proof fn step_down(folder: Subfolder, path: [u8], name: Name) {
  claim if folder.has_inside(path) {
    folder.has_inside(below(path, name))
  } else if folder.has_inside(below(path, name)) {
    path + ['/'] == folder.prefix.bytes and below(path, name) == folder.prefix.bytes + name.bytes
  }

  claim if folder.is_near(below(path, name)) and not path.is_empty() { folder.is_near(path) }
}
