// Mounting a disk changes what's in a folder without any event, so the mount table is compared.
import io
import system

// Returns the table's lines for what's mounted at or below a folder.
pub fn within(root: Path) -> List<List<u8>> {
  lines_within(io.read("/proc/self/mountinfo"), system.raw_name_bytes(io.real_path(root)))
}

// Whether two paths below a folder are on different mounts. An empty one is the folder itself.
pub fn separate(root: Path, first: Str, second: Str) -> Bool {
  real_root = system.raw_name_bytes(io.real_path(root))
  prefix = real_root.strip_suffix("/") else real_root
  separate_in(
    io.read("/proc/self/mountinfo"),
    concat([prefix, "/", system.raw_name_bytes(first)]),
    concat([prefix, "/", system.raw_name_bytes(second)]),
  )
}

fn separate_in(table: [u8], first: [u8], second: [u8]) -> Bool {
  table.split('\n').any(line => {
    mount_point(line) is some(point)
      and is_within(escape(first), point) != is_within(escape(second), point)
  })
}

fn lines_within(table: [u8], root: [u8]) -> List<List<u8>> {
  table.split('\n').filter_map(line => {
    if is_within(try mount_point(line), escape(root)) { copy line } else { none }
  })
}

fn mount_point(line: [u8]) -> List<u8>? { copy (try line.split(' ').get(4)) }

// Whether a path is the folder itself, or is below it.
fn is_within(path: [u8], folder: [u8]) -> Bool {
  concat([path, "/"]).starts_with(concat([folder.strip_suffix("/") else folder, "/"]))
}

// Spells a path as the table does.
fn escape(path: [u8]) -> List<u8> {
  path.replace(`\`, `\134`).replace(" ", `\040`).replace("\t", `\011`).replace("\n", `\012`)
}

test "only mounts at or below the tree count" {
  points = ["/", `/my\040tree`, `/my\040tree/usb`, `/my\040trees`]
  table = points.map(point => "1 0 8:1 / {point} rw - ext4 disk rw\n").join("")
  expect lines_within(table, "/my tree").map(line => line.split(' ').get(4)?.size else 0)
    == [11, 15]
  expect lines_within(table, "/").size == 4
}

fn separate_by(point: Str, first: Str, second: Str) -> Bool {
  separate_in("1 0 8:1 / / rw - ext4 disk rw\n2 1 8:1 / {point} rw - ext4 disk rw\n", first, second)
}

test separate_by {
  "/t/m", "/t/a", "/t/b"        => false
  "/t/m", "/t/m/a", "/t/m/b"    => false
  "/t/m", "/t/a", "/t/more"     => false
  "/t", "/t/", "/t/a"           => false
  "/t/m", "/t/", "/t/m"         => true
  "/t/m", "/t/m/a", "/t/a"      => true
  `/t/m\040n`, "/t/a", "/t/m n" => true
}
