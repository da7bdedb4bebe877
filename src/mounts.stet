// Mounting a disk changes what's in a folder without any event, so the mount table is compared.
import io
import system

// Returns the table's lines for what's mounted at or below a folder.
pub fn within(root: Path) -> List<List<u8>> {
  lines_within(io.read("/proc/self/mountinfo"), system.raw_name_bytes(io.real_path(root)))
}

fn lines_within(table: [u8], root: [u8]) -> List<List<u8>> {
  prefix = concat([escape(root.strip_suffix("/") else root), "/"])
  table.split('\n').filter_map(line => {
    mount_point = try line.split(' ').get(4)
    if concat([mount_point, "/"]).starts_with(prefix) { copy line } else { none }
  })
}

// Spells a path as the table does.
fn escape(path: [u8]) -> List<u8> {
  path.replace(`\`, `\134`).replace(" ", `\040`).replace("\t", `\011`).replace("\n", `\012`)
}

test "only mounts at or below the tree count" {
  points = ["/", `/my\040tree`, `/my\040tree/usb`, `/my\040trees`]
  table = points.map(point => "1 0 8:1 / {point} rw - ext4 disk rw\n").join("")
  expect lines_within(table, "/my tree").map(line => line.split(' ').get(4)?.size else 0)
    == [11, 15]
  expect lines_within(table, "/").size == 4
}
