// Mounting a disk changes what's in a folder without any event, so the mount table is compared.
import io
import system
import ./disk
import ./patterns { Patterns }

// Returns the table's lines for what's mounted at or below a folder, apart from excluded paths.
pub fn within(root: Path, patterns: Patterns) -> List<List<u8>> {
  table = io.read("/proc/self/mountinfo")
  real_root = system.raw_name_bytes(io.real_path(root))
  var lines = lines_within(table, real_root)
  if patterns.is_empty() { return lines }
  lines.filter(line => not is_excluded(root, names_below(real_root, line), patterns))
}

// The table doesn't say whether a mount is a folder. Nearly all are, so one is taken to be unless
// the listing of the folder that it's in says otherwise.
fn is_excluded(root: Path, names: [Text], patterns: Patterns) -> Bool {
  as_folder = patterns.excludes_path(names, true)
  as_file = patterns.excludes_path(names, false)
  if as_folder != as_file and disk.is_listed_as_leaf(root, names) { as_file } else { as_folder }
}

// Returns the names on the way from a folder down to a mount that's within it.
fn names_below(root: [u8], line: [u8]) -> List<Text> {
  point = unescape(mount_point(line) else panic("it's within the folder"))
  point[root.size..].split('/')
    .filter(name => not name.is_empty())
    .map(name => system.decode_file_name(name))
}

// Whether two paths below a folder are on different mounts. An empty one is the folder itself.
pub fn separate(root: Path, first: Str, second: Str) -> Bool {
  real_root = system.raw_name_bytes(io.real_path(root))
  prefix = real_root.strip_suffix("/") else real_root
  separate_in(
    io.read("/proc/self/mountinfo"),
    concat([prefix, "/", system.raw_name_bytes(first)]),
    concat([prefix, "/", system.raw_name_bytes(second)]),
  )
}

fn separate_in(table: [u8], first: [u8], second: [u8]) -> Bool {
  table.split('\n').any(line => {
    mount_point(line) is some(point)
      and is_within(escape(first), point) != is_within(escape(second), point)
  })
}

fn lines_within(table: [u8], root: [u8]) -> List<List<u8>> {
  table.split('\n').filter_map(line => {
    if is_within(try mount_point(line), escape(root)) { copy line } else { none }
  })
}

fn mount_point(line: [u8]) -> List<u8>? { copy (try line.split(' ').get(4)) }

// Whether a path is the folder itself, or is below it.
fn is_within(path: [u8], folder: [u8]) -> Bool {
  concat([path, "/"]).starts_with(concat([folder.strip_suffix("/") else folder, "/"]))
}

// Spells a path as the table does.
fn escape(path: [u8]) -> List<u8> {
  path.replace(`\`, `\134`).replace(" ", `\040`).replace("\t", `\011`).replace("\n", `\012`)
}

fn unescape(path: [u8]) -> List<u8> {
  path.replace(`\012`, "\n").replace(`\011`, "\t").replace(`\040`, " ").replace(`\134`, `\`)
}

test "a mount's names are as they are on the disk" {
  line = `1 0 8:1 / /my\040tree/a\011b/\134040 rw - ext4 disk rw`
  expect names_below("/my tree", line) == ["a\tb", `\040`]
  expect names_below("/", line) == ["my tree", "a\tb", `\040`]
  expect names_below("/my tree/a\tb/\\040", line).is_empty()
}

test "only mounts at or below the tree count" {
  points = ["/", `/my\040tree`, `/my\040tree/usb`, `/my\040trees`]
  table = points.map(point => "1 0 8:1 / {point} rw - ext4 disk rw\n").join("")
  expect lines_within(table, "/my tree").map(line => line.split(' ').get(4)?.size else 0)
    == [11, 15]
  expect lines_within(table, "/").size == 4
}

fn separate_by(point: Str, first: Str, second: Str) -> Bool {
  separate_in("1 0 8:1 / / rw - ext4 disk rw\n2 1 8:1 / {point} rw - ext4 disk rw\n", first, second)
}

test separate_by {
  "/t/m", "/t/a", "/t/b"        => false
  "/t/m", "/t/m/a", "/t/m/b"    => false
  "/t/m", "/t/a", "/t/more"     => false
  "/t", "/t/", "/t/a"           => false
  "/t/m", "/t/", "/t/m"         => true
  "/t/m", "/t/m/a", "/t/a"      => true
  `/t/m\040n`, "/t/a", "/t/m n" => true
}
