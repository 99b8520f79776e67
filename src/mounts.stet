// The kernel's table of mounts. Device numbers aren't enough to find them: a bind mount keeps its
// disk's number, and a Btrfs subvolume has its own without being a mount.
import system
import ./tree { DiskKind }

pub type Mounts {
  by_path: Map<Text, DiskKind> = Map(),
  last_names: Set<Text> = Set(),  // saves spelling out the path of every entry
}

// These make up their own entries and their own rules about removing them.
const virtual_types = [
  "proc", "sysfs", "devpts", "cgroup", "cgroup2", "debugfs", "tracefs", "securityfs", "configfs",
  "binfmt_misc", "fusectl", "selinuxfs", "efivarfs", "autofs",
]

// Reads /proc/self/mountinfo. Returns none if a line isn't in that format.
pub fn parse(mountinfo: [u8]) -> Mounts? {
  var mounts = Mounts {}
  for line in mountinfo.split('\n') {
    if line.is_empty() { continue }
    (mount, some(file_system)) = line.cut_bytes(" - ") else return none
    [_, _, _, _, point, options, ..] = mount.split(' ').list() else return none
    [type_name, _, disk_options, ..] = file_system.split(' ').list() else return none

    path = system.decode_file_name(unescape(point))
    mounts.last_names.add(path.cut_last('/').1 else return none)
    mounts.by_path[path] = if is_read_only(options) or is_read_only(disk_options) {
      :read_only
    } else if virtual_types.any(name => name.bytes == type_name) {
      :virtual
    } else {
      :writable
    }
  }

  mounts
}

fn is_read_only(options: [u8]) -> Bool { options.cut(',').0 == "ro".bytes }

// The kernel escapes only these. The backslash comes last, so that nothing is unescaped twice.
fn unescape(field: [u8]) -> List<u8> {
  field.replace(`\040`, " ").replace(`\011`, "\t").replace(`\012`, "\n").replace(`\134`, `\`)
}

pub fn Mounts.has_last_name(self, name: Str) -> Bool { @last_names.has(name) }

// Returns what's mounted at exactly this path.
pub fn Mounts.at(self, path: Str) -> DiskKind? { try @by_path.get(path) }
