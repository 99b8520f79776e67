// These run the whole program where one name has two paths, by a second mount or another spelling.
import system
import unix { FileInfo }
import server/scenarios { CommandResult, main_host, run_command }
import ./fixture { with_tree }
import ./main

// The fake disk has no bind mounts, so this passes the link ./mirror off as the folder behind it.
type BindMount {}

BindMount is FileInfo {
  forward stat_of,
    id_of,
    open_parent,
    read_folder,
    read_names,
    read_link_in,
    disk_space,
    get_attribute,
    read_attributes,
    check_access,
    has_writer_in,
    real_path_of,
    take_cause,
    forget_causes,
    are_new_files_private

  fn stat(self, at: system.At, follow: Bool) -> FileInfo.stat {
    FileInfo.stat(at, follow or (at is :path(path) and path.display() == "./mirror"))
  }
}

fn main_with_mirror() -> u8 {
  with FileInfo = BindMount {} { main.main() }
}

// The disk ignores case, `a` is also mounted at `mirror`, and a/f has a second name.
fn with_aliases(scene: fn()) {
  lines = [
    "a/f",
    "a/sub/g",
    "a/l -> sub",
    "backup = a/f",
    "mirror -> a",
    "to_mirror -> mirror",
    "to_g -> mirror/l/g",
  ]

  with_tree(lines, program: main_with_mirror, scene: () => {
    main_host().edit_disk(disk => { disk.ignores_case = true })
    scene()
  })
}

test "two spellings of a hard link are one name, on a disk that ignores case" with scenarios {
  with_aliases(() => {
    expect run_command("--list a/f a/F")
      == CommandResult { exit_code: 1, stdout: "removed\ta/f\tdata-kept\n" }
  })
}

test "a name that's reached through two mounts isn't counted twice" with scenarios {
  with_aliases(() => {
    expect run_command("--list mirror/f").stdout == "removed\tmirror/f\tdata-kept\n"
    expect run_command("--list a/f mirror/f") == CommandResult {
      exit_code: 2,
      stderr: "before-rm: a/f and mirror/f are one entry, in a folder that's mounted twice. "
        + "Give the targets through one mount\n",
    }
  })
}

test "there's no survey if something kept and a target meet through two mounts" with scenarios {
  with_aliases(() => {
    expect run_command("--keep mirror/f a/f") == CommandResult {
      exit_code: 2,
      stderr: "before-rm: a and mirror are one folder, which is mounted twice. "
        + "Give the targets through the same mount as what you keep\n",
    }

    arguments = each(
      "mirror/F a/f",
      "a/f mirror",
      "mirror a/sub/g",
      "a/f --dots empty a/. mirror/.",
      "to_g a/l",
      "to_g a/sub/g",
      "to_mirror a/sub/g",
    )

    result = run_command("--list --keep {arguments}")
    expect result.exit_code == 2 and result.stdout == "" and result.stderr.contains("mounted twice")
  })
}

test "two mounts that don't bring them together make no difference" with scenarios {
  with_aliases(() => {
    expect run_command("--list --keep mirror/sub --keep to_g a/f")
      == CommandResult { stdout: "removed\ta/f\tdata-kept\n" }
    expect run_command("--list --keep a --keep mirror --keep to_mirror backup")
      == CommandResult { stdout: "removed\tbackup\tdata-kept\n" }
    expect run_command("--list --keep to_g mirror/l")
      == CommandResult { exit_code: 4, stdout: "removed\tmirror/l\nkept-broken\tto_g\n" }
  })
}

const names_in_a = ["f", "sub", "sub/g", "l", "l/g"]

type NameInA = Int where 0 <= it < 5
type Typed = List<(NameInA, Bool)> where 1 <= it.size <= 3  // true for one under its other path

fn plainly_listed(result: CommandResult) -> (Int, List<Text>) {
  (
    result.exit_code,
    result.stdout.lower_ascii().replace("mirror/", "a/").lines().map(line => Text(line)).sorted(),
  )
}

// The top folder that a name's path needs, or the link and then the folder behind it.
fn needs_in_a(name: Str) -> List<Text> {
  if name == "l/g" { ["l", "sub"] } else { [name.cut('/').0] }
}

test "another path to a name changes no fate, and stops the survey only if two mounts meet" (
  typed: Typed,
  by_mount: Bool,
  ends_with_all: Bool,
) with scenarios {
  var plain = "--list", mixed = "--list", direct = Set<Text>(), mirrored = Set<Text>()
  for (index, is_aliased) in typed {
    name = names_in_a[index]
    alias = if by_mount { "mirror/{name}" } else { "A/{name.upper_ascii()}" }
    plain.add(" a/{name}")
    mixed.add(if is_aliased { " {alias}" } else { " a/{name}" })
    edit needed = if is_aliased and by_mount { mirrored } else { direct }
    needed.extend(needs_in_a(name))
  }

  last = if ends_with_all { " a" } else { "" }
  mounts_meet = mirrored.has_any(direct) or (ends_with_all and not mirrored.is_empty())
  with_aliases(() => {
    result = run_command("{mixed}{last}")
    if result.exit_code == 2 {
      expect mounts_meet and result.stdout == ""
    } else {
      expect plainly_listed(result) == plainly_listed(run_command("{plain}{last}"))
    }
  })
}
