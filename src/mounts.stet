// The kernel's table of mounts. Device numbers aren't enough to find them: a bind mount keeps its
// disk's number, and a Btrfs subvolume has its own without being a mount.
import system
import ./tree { DiskKind }

pub type Mounts {
  by_path: Map<Text, DiskKind> = Map(),
  last_names: Set<Text> = Set(),  // saves spelling out the path of every entry
}

// These make up their own entries and their own rules about removing them.
const virtual_types = [
  "proc", "sysfs", "devpts", "cgroup", "cgroup2", "debugfs", "tracefs", "securityfs", "configfs",
  "binfmt_misc", "fusectl", "selinuxfs", "efivarfs", "autofs",
]

// Reads /proc/self/mountinfo. Returns none if a line isn't in that format.
pub fn parse(mountinfo: [u8]) -> Mounts? {
  var mounts = Mounts {}
  for line in mountinfo.split('\n') {
    if line.is_empty() { continue }
    (mount, some(file_system)) = line.cut_bytes(" - ") else return none
    [_, _, _, _, point, options, ..] = mount.split(' ').list() else return none
    [type_name, _, disk_options, ..] = file_system.split(' ').list() else return none

    path = system.decode_file_name(unescape(point))
    mounts.last_names.add(path.cut_last('/').1 else return none)
    mounts.by_path[path] = if is_read_only(options) or is_read_only(disk_options) {
      :read_only
    } else if virtual_types.any(name => name.bytes == type_name) {
      :virtual
    } else {
      :writable
    }
  }

  mounts
}

fn is_read_only(options: [u8]) -> Bool { options.cut(',').0 == "ro".bytes }

// The kernel escapes only these. The backslash comes last, so that nothing is unescaped twice.
fn unescape(field: [u8]) -> List<u8> {
  field.replace(`\040`, " ").replace(`\011`, "\t").replace(`\012`, "\n").replace(`\134`, `\`)
}

pub fn Mounts.has_last_name(self, name: Str) -> Bool { @last_names.has(name) }

// Returns what's mounted at exactly this path.
pub fn Mounts.at(self, path: Str) -> DiskKind? { try @by_path.get(path) }

test "mount points are unescaped, and the latest mount at a path counts" {
  mounts = parse(concat([
    "1 0 8:1 / / rw,relatime shared:1 - ext4 /dev/sda1 rw,errors=remount-ro\n",
    "2 1 0:4 / /proc rw - proc proc rw\n",
    "3 1 8:1 /x /my\\040disk\\134040 ro - ext4 /dev/sda1 rw\n",
    "4 1 8:2 / /cd rw - tmpfs  rw\n",
    "5 4 8:3 / /cd rw - iso9660 /dev/sr0 ro\n",
  ])) else panic("it's valid")

  expect mounts.at("/") == :writable and mounts.at("/proc") == :virtual
  expect mounts.at(`/my disk\040`) == :read_only and mounts.at("/cd") == :read_only
  expect mounts.at("/cd/x") is none
  expect parse("1 0 8:1 /\n") is none
}
