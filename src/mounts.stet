// The kernel's table of mounts. Device numbers aren't enough to find them: a bind mount keeps its
// disk's number, and a Btrfs subvolume has its own without being a mount.
import system
import ./tree { DiskKind }

// It shows the folder `source` of the disk `device` at `path`.
data Mount { id: Int, parent: Int, device: Text, source: Text, path: Text, disk: DiskKind }

pub type Mounts {
  // By the mount that each is on, unless that's outside our root, and by its path.
  by_place: Map<(Int?, Text), Mount> = Map(),
  endings: Set<Text> = Set(),  // what follows each slash of their paths, such as dev/pts and pts
}

// These make up their own entries and their own rules about removing them.
const virtual_types = [
  "proc", "sysfs", "devpts", "cgroup", "cgroup2", "debugfs", "tracefs", "securityfs", "configfs",
  "binfmt_misc", "fusectl", "selinuxfs", "efivarfs", "autofs",
]

// Reads /proc/self/mountinfo. Returns none if a line isn't in that format.
pub fn parse(mountinfo: [u8]) -> Mounts? {
  var by_id = Map<Int, Mount>()
  for line in mountinfo.split('\n') {
    if line.is_empty() { continue }
    mount = try parse_line(line)
    by_id[mount.id] = mount
  }

  var mounts = Mounts {}
  for id, mount in by_id {
    parent = if mount.parent != id and by_id.has(mount.parent) { mount.parent } else { none }
    mounts.by_place[(parent, mount.path)] = mount

    var ending = try mount.path.strip_prefix("/")
    mounts.endings.add(ending)
    while ending.cut('/').1 is some(rest) {
      mounts.endings.add(rest)
      ending = rest
    }
  }

  mounts
}

fn parse_line(line: [u8]) -> Mount? {
  (mount, some(file_system)) = line.cut_bytes(" - ") else return none
  [id, parent, device, source, point, options, ..] = mount.split(' ').list() else return none
  [type_name, _, disk_options, ..] = file_system.split(' ').list() else return none

  Mount {
    id: try id.to_int(),
    parent: try parent.to_int(),
    device: try device.utf8(),
    source: system.decode_file_name(unescape(source)),
    path: system.decode_file_name(unescape(point)),
    disk: if is_read_only(options) or is_read_only(disk_options) {
      :read_only
    } else if virtual_types.any(name => name.bytes == type_name) {
      :virtual
    } else {
      :writable
    },
  }
}

fn is_read_only(options: [u8]) -> Bool { options.cut(',').0 == "ro".bytes }

// The kernel escapes only these. The backslash comes last, so that nothing is unescaped twice.
fn unescape(field: [u8]) -> List<u8> {
  field.replace(`\040`, " ").replace(`\011`, "\t").replace(`\012`, "\n").replace(`\134`, `\`)
}

// Whether some mount's path ends in these names.
pub fn Mounts.has_ending(self, names: Str) -> Bool { @endings.has(names) }

// Returns what's mounted at exactly this path. The table also has mounts that others have covered,
// so this goes down the path as the kernel does, from one mount to the next.
pub fn Mounts.at(self, path: Str) -> DiskKind? {
  var top = copy @by_place.get((none, "/")), so_far = ""
  for name in path.split('/').filter(name => not name.is_empty()) {
    so_far.add("/{name}")
    while @by_place.get((top?.id, so_far)) is some(mount) { top = mount }
  }

  if top?.path == path { top?.disk } else { none }
}

// Wherever two mounts overlap, this gives both paths of the highest folder that they share.
pub fn Mounts.doubles(self) -> Set<Text> {
  var paths = Set<Text>()
  for _, mounts in @by_place.values().group_by(mount => copy mount.device) {
    for inner in mounts {
      for outer in mounts {
        if inner.id != outer.id and path_from(outer.source, inner.source) is some(rest) {
          paths.add(inner.path)
          paths.add(
            if outer.path == "/" and not rest.is_empty() { rest } else { outer.path + rest }
          )
        }
      }
    }
  }

  paths
}

// Returns what an absolute path adds to `top`, or none unless it's `top` or is below it.
pub fn path_from(top: Str, path: Str) -> Text? {
  if path == top { return "" }
  rest = try path.strip_prefix(top.trim_suffix("/"))
  if rest.starts_with("/") { rest } else { none }
}
