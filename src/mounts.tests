import server/scenarios { CommandResult, run_command, write_file }
import ./fixture { with_tree }

test "mount points are unescaped, and the latest mount at a path counts" {
  mounts = parse(concat([
    "1 0 8:1 / / rw,relatime shared:1 - ext4 /dev/sda1 rw,errors=remount-ro\n",
    "2 1 0:4 / /proc rw - proc proc rw\n",
    "3 1 8:1 /x /my\\040disk\\134040 ro - ext4 /dev/sda1 rw\n",
    "4 1 8:2 / /cd rw - tmpfs  rw\n",
    "5 4 8:3 / /cd rw - iso9660 /dev/sr0 ro\n",
  ])) else panic("it's valid")

  expect mounts.at("/") == :writable and mounts.at("/proc") == :virtual
  expect mounts.at(`/my disk\040`) == :read_only and mounts.at("/cd") == :read_only
  expect mounts.at("/cd/x") is none
  expect parse("1 0 8:1 /\n") is none
}

const places = ["/a", "/a/a", "/a/b", "/a/b/c", "/ab", "/b"]

type Place = Int where 0 <= it < 6
data Mounting { place: Place, is_read_only: Bool, is_listed_first: Bool }

// The model mounts one disk after another, and forgets each that a new one covers.
test "a path shows just the mount that's on top, in whatever order they're listed" (
  mountings: List<Mounting>,
) {
  var lines: List<Text> = ["1 0 8:1 / / rw - ext4 disk rw\n"]
  var visible = Map<Text, (Int, DiskKind)>()
  for index, mounting in mountings {
    (id, path) = (index + 2, places[mounting.place])
    holders = visible.keys().filter(other => "{path}/".starts_with("{other}/"))
    parent = if holders.max_by(other => other.size) is some(nearest) {
      visible[nearest].0
    } else {
      1
    }

    options = if mounting.is_read_only { "ro" } else { "rw" }
    line = "{id} {parent} 8:1 / {path} {options} - ext4 disk rw\n"
    lines.insert(if mounting.is_listed_first { 0 } else { lines.size }, line)

    visible.retain((other, _) => not "{other}/".starts_with("{path}/"))
    visible[path] = (id, if mounting.is_read_only { :read_only } else { :writable })
  }

  mounts = parse(lines.join("")) else panic("it's valid")
  for path in places {
    expect mounts.at(path) == visible.get(path).map(mount => mount.1)
  }
}

test "a folder that two mounts show has both of its paths among the doubles" {
  mounts = parse(concat([
    "1 0 8:1 / / rw - ext4 disk rw\n",
    "2 1 8:1 /old\\040work/x /mirror rw - ext4 disk rw\n",
    "3 1 8:2 /@home /home rw - btrfs other rw\n",
    "4 1 8:2 /@homes /homes rw - btrfs other rw\n",
    "5 1 8:2 /@home/me /me rw - btrfs other rw\n",
    "6 1 8:3 / /usb rw - ext4 third rw\n",
    "7 1 8:3 / /again rw - ext4 third rw\n",
  ])) else panic("it's valid")

  expect mounts.doubles().keys().sorted()
    == ["/again", "/home/me", "/me", "/mirror", "/old work/x", "/usb"]
}

test "folders that are called what a mount point is called are ordinary ones" with scenarios {
  with_tree(["dev/dev/sys/proc/f"], () => {
    write_file(
      "/proc/self/mountinfo",
      "1 0 8:1 / / rw - ext4 x rw\n2 1 0:2 / /dev rw - tmpfs x rw\n"
        + "3 1 0:3 / /sys rw - sysfs x rw\n4 1 0:4 / /proc rw - proc x rw\n",
    )

    expect run_command("--list dev") == CommandResult {
      stdout: "removed\tdev\nremoved\tdev/dev\nremoved\tdev/dev/sys\nremoved\tdev/dev/sys/proc\n"
        + "removed\tdev/dev/sys/proc/f\tdata-lost\n",
    }
  })
}
