// The one folder that a question is about. It's known only by its path, so it needn't exist, and it
// may be another folder now than at a bookmark.

// The prefix is what the paths inside it begin with, such as docs/sub/.
pub type Subfolder { pub readonly prefix: Text }
  claim @prefix.strip_suffix("/") is some(path) and is_below_top(path)

fn is_below_top(path: Str) -> Bool {
  not path.is_empty() and not path.split('/').any(name => name is "" | "." | "..")
}

pub Subfolder is Shown {
  fn text(self) -> Text { @prefix }
}

// The path is spelled as file names are, with any byte that isn't UTF-8 escaped.
pub Subfolder is FromText {
  fn read(text: Str) -> Subfolder? {
    path = text.trim_suffix("/")
    if is_below_top(path) { Subfolder { prefix: "{path}/" } } else { none }
  }
}

// Whether a path is inside the folder, at any depth.
pub fn Subfolder.holds(self, path: Str) -> Bool { path.starts_with(@prefix) }

// Whether a folder at this path may have entries that are inside this one. That's so if it's above
// this one, is this one, or is inside it.
pub fn Subfolder.overlaps(self, path: Str) -> Bool {
  @holds(path) or (@prefix.starts_with(path) and @prefix.get(path.size) == '/')
}
