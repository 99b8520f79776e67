// These tests run the real main on a simulated machine.
import system
import unix { FileInfo }
import server/scenarios { CommandResult, main_host, run_command, write_file }
import ./fixture { with_each_call_failing, with_tree }

const two_files = ["a/f 5", "'-old renders' 0"]

test "each seen entry is listed with its fate" with scenarios {
  with_tree(two_files, () => {
    expect run_command("--list -- a '-old renders'") == CommandResult {
      stdout: "removed\ta\nremoved\t'./-old renders'\tdata-lost\nremoved\ta/f\tdata-lost\n",
    }
  })
}

test "targets that overlap list each entry once" with scenarios {
  (top, final) = ("removed\tr\n", "removed\tr/final\n")
  draft = "removed\tr/draft.exr\tdata-lost\n"
  inside = "removed\tr/final/a.exr\tdata-lost\nremoved\tr/final/sub\n"
    + "removed\tr/final/sub/c.exr\tdata-lost\n"

  with_tree(["r/draft.exr", "r/final/a.exr", "r/final/sub/c.exr"], () => {
    expect run_command("--list r") == CommandResult { stdout: "{top}{draft}{final}{inside}" }
    expect run_command("--list r/final") == CommandResult { stdout: "{final}{inside}" }
    expect run_command("--list r/final r")
      == CommandResult { stdout: "{top}{final}{inside}{draft}" }
    expect run_command("--list r r/final")
      == CommandResult { exit_code: 1, stdout: "{top}{final}{draft}{inside}" }
  })
}

test "the exit code is 1 if the tool would complain, and 2 for a wrong command line"
    with scenarios {
  with_tree(two_files, () => {
    expect run_command("--list a/.") == CommandResult { exit_code: 1, stdout: "remaining\ta\n" }
    expect run_command("--list ''") == CommandResult { exit_code: 1 }
    expect run_command("--list -rf ''") == CommandResult { exit_code: 0 }
    expect run_command("--dots=maybe a").exit_code == 2
    expect run_command("").exit_code == 2
  })
}

test "--one-file-system keeps out of a mounted disk, unless that's a target" with scenarios {
  with_tree(two_files, () => {
    write_file("a/usb/photo", "1")
    main_host().edit_disk(disk => disk.mount("a/usb"))
    outside = "remaining\ta\nremoved\ta/f\tdata-lost\nremaining\ta/usb\n"
    inside = "removed\ta/usb/photo\tdata-lost\n"

    expect run_command("--list a") == CommandResult { exit_code: 1, stdout: "{outside}{inside}" }
    expect run_command("--list --one-file-system a")
      == CommandResult { exit_code: 1, stdout: outside }
    expect run_command("--list --one-file-system a/usb")
      == CommandResult { exit_code: 1, stdout: "remaining\ta/usb\n{inside}" }
    expect run_command("--one-file-system a").stdout
      .contains("refused: a/usb: it's on another disk\n")
  })
}

test "the root is protected, unless --no-preserve-root is given" with scenarios {
  with_tree(two_files, () => {
    expect run_command("--list /") == CommandResult { exit_code: 1, stdout: "remaining\t/\n" }
    expect run_command("/").stdout.contains("refused: /: the tool protects the root folder\n")

    unprotected = run_command("--list --no-preserve-root /")
    lines = unprotected.stdout.lines()
    expect unprotected.exit_code == 1 and lines.first() == "remaining\t/"
    expect lines.has("removed\t/here") and lines.has("removed\ta/f\tdata-lost")
    expect run_command("--no-preserve-root /").stdout.contains("1. /: 7 removed\n")
  })
}

test "each option changes its own habit, and no other" with scenarios {
  (option, usual, changed) = each(
    ("-r -R --recursive --all", "protects /", "protects /"),
    ("-f", "complains of missing", "ignores missing"),
    ("--force", "complains of missing", "ignores missing"),
    ("--one-file-system", "enters mounted disks", "stays on one disk"),
    ("--no-preserve-root", "protects /", "doesn't protect /"),
    ("--trailing-slash refuse", "follows link/ into the folder behind it", "refuses link/"),
    (
      "--trailing-slash strip",
      "follows link/ into the folder behind it",
      "ignores a trailing slash",
    ),
    ("--dots empty", "refuses . and ..", "empties . and .."),
    ("--on-error stop", "carries on after an error", "stops at its first error"),
  )

  with_tree(two_files, () => {
    plain = run_command("a").stdout
    expect plain.contains(usual)
    expect run_command("{option} a") == CommandResult { stdout: plain.replace(usual, changed) }
  })
}

// The fake disk has no bind mounts, so this passes the link ./mirror off as the folder behind it.
type BindMount {}

BindMount is FileInfo {
  forward stat_of,
    id_of,
    open_parent,
    read_folder,
    read_names,
    read_link_in,
    disk_space,
    get_attribute,
    read_attributes,
    check_access,
    has_writer_in,
    real_path_of,
    take_cause,
    forget_causes,
    are_new_files_private

  fn stat(self, at: system.At, follow: Bool) -> FileInfo.stat {
    FileInfo.stat(at, follow or (at is :path(path) and path.display() == "./mirror"))
  }
}

fn main_with_mirror() -> u8 {
  with FileInfo = BindMount {} { main() }
}

// The disk ignores case, `a` is also mounted at `mirror`, and a/f has a second name.
fn with_aliases(scene: fn()) {
  lines = [
    "a/f",
    "a/sub/g",
    "a/l -> sub",
    "backup = a/f",
    "mirror -> a",
    "to_mirror -> mirror",
    "to_g -> mirror/l/g",
  ]

  with_tree(lines, program: main_with_mirror, scene: () => {
    main_host().edit_disk(disk => { disk.ignores_case = true })
    scene()
  })
}

test "two spellings of a hard link are one name, on a disk that ignores case" with scenarios {
  with_aliases(() => {
    expect run_command("--list a/f a/F")
      == CommandResult { exit_code: 1, stdout: "removed\ta/f\tdata-kept\n" }
  })
}

test "a name that's reached through two mounts isn't counted twice" with scenarios {
  with_aliases(() => {
    expect run_command("--list mirror/f").stdout == "removed\tmirror/f\tdata-kept\n"
    expect run_command("--list a/f mirror/f") == CommandResult {
      exit_code: 2,
      stderr: "before-rm: a/f and mirror/f are one entry, in a folder that's mounted twice. "
        + "Give the targets through one mount\n",
    }
  })
}

test "there's no survey if something kept and a target meet through two mounts" with scenarios {
  with_aliases(() => {
    expect run_command("--keep mirror/f a/f") == CommandResult {
      exit_code: 2,
      stderr: "before-rm: a and mirror are one folder, which is mounted twice. "
        + "Give the targets through the same mount as what you keep\n",
    }

    arguments = each(
      "mirror/F a/f",
      "a/f mirror",
      "mirror a/sub/g",
      "a/f --dots empty a/. mirror/.",
      "to_g a/l",
      "to_g a/sub/g",
      "to_mirror a/sub/g",
    )

    result = run_command("--list --keep {arguments}")
    expect result.exit_code == 2 and result.stdout == "" and result.stderr.contains("mounted twice")
  })
}

test "two mounts that don't bring them together make no difference" with scenarios {
  with_aliases(() => {
    expect run_command("--list --keep mirror/sub --keep to_g a/f")
      == CommandResult { stdout: "removed\ta/f\tdata-kept\n" }
    expect run_command("--list --keep a --keep mirror --keep to_mirror backup")
      == CommandResult { stdout: "removed\tbackup\tdata-kept\n" }
    expect run_command("--list --keep to_g mirror/l")
      == CommandResult { exit_code: 4, stdout: "removed\tmirror/l\nkept-broken\tto_g\n" }
  })
}

const names_in_a = ["f", "sub", "sub/g", "l", "l/g"]

type NameInA = Int where 0 <= it < 5
type Typed = List<(NameInA, Bool)> where 1 <= it.size <= 3  // true for one under its other path

fn plainly_listed(result: CommandResult) -> (Int, List<Text>) {
  (
    result.exit_code,
    result.stdout.lower_ascii().replace("mirror/", "a/").lines().map(line => Text(line)).sorted(),
  )
}

// The top folder that a name's path needs, or the link and then the folder behind it.
fn needs_in_a(name: Str) -> List<Text> {
  if name == "l/g" { ["l", "sub"] } else { [name.cut('/').0] }
}

test "another path to a name changes no fate, and stops the survey only if two mounts meet" (
  typed: Typed,
  by_mount: Bool,
  ends_with_all: Bool,
) with scenarios {
  var plain = "--list", mixed = "--list", direct = Set<Text>(), mirrored = Set<Text>()
  for (index, is_aliased) in typed {
    name = names_in_a[index]
    alias = if by_mount { "mirror/{name}" } else { "A/{name.upper_ascii()}" }
    plain.add(" a/{name}")
    mixed.add(if is_aliased { " {alias}" } else { " a/{name}" })
    edit needed = if is_aliased and by_mount { mirrored } else { direct }
    needed.extend(needs_in_a(name))
  }

  last = if ends_with_all { " a" } else { "" }
  mounts_meet = mirrored.has_any(direct) or (ends_with_all and not mirrored.is_empty())
  with_aliases(() => {
    result = run_command("{mixed}{last}")
    if result.exit_code == 2 {
      expect mounts_meet and result.stdout == ""
    } else {
      expect plainly_listed(result) == plainly_listed(run_command("{plain}{last}"))
    }
  })
}

// Returns a result for each call to the disk, with that call failing, and last one with none
// failing.
fn runs_on_failing_disk(arguments: Str) -> List<CommandResult> {
  with_each_call_failing(swap_failures, () => run_command(arguments))
}

fn swap_failures(calls: List<Int>) -> List<Int> {
  var left = List<Int>()
  main_host().edit_disk(disk => { left = replace(edit disk.failing_calls, calls) })
  left
}

const links = ["x/f", "x/sub/g", "y/twin = x/f", "l -> x"]

// The truth is what's listed while the disk works, which test/against_real.py checks.
test "whichever call to the disk fails, a sure fate is right or there's no survey" with scenarios {
  typed = each("x/. x", "l l/", "l/ l/sub", "x/. y/../l/", "--on-error stop y l/f x")
  with_tree(links, () => {
    removed = run_command("--list {typed}").stdout
      .lines()
      .filter_map(line => line.strip_prefix("removed\t"))
      .map(rest => Text(rest.cut('\t').0))

    results = runs_on_failing_disk("--list {typed}")
    expect results.size > 21
    for result in results {
      expect result.exit_code != 2 or result.stdout == ""
      for line in result.stdout.lines() {
        [fate, path, ..] = line.split('\t').list() else panic("a line has a fate and a path")
        expect fate == "uncertain" or (fate == "removed") == removed.has(Text(path))
      }
    }
  })
}

const more_data = "More data may be lost, since the tool may go where the survey couldn't see.\n"

test "whichever call to the disk fails, the list names each lost file or warns as the report does"
    with scenarios {
  typed = each("x y", "y l/", "x/sub/g x", "--on-error stop y x")
  with_tree(links, () => {
    lost = run_command("--list {typed}").stdout
      .lines()
      .filter_map(line => line.strip_prefix("removed\t")?.strip_suffix("\tdata-lost"))
      .map(path => Text(path))

    (lists, reports) = (runs_on_failing_disk("--list {typed}"), runs_on_failing_disk(typed))
    expect lists.size == reports.size  // They make the same calls.

    var warnings = 0
    for failing_call, list in lists {
      report = reports[failing_call]
      expect list.exit_code == report.exit_code
      if list.exit_code == 2 { continue }

      if report.stdout.contains(more_data) {
        warnings += 1
        expect list.stderr == more_data
      } else {
        expect list.stderr == ""
        for path in lost {
          expect ["lost", "uncertain"].any(fate => list.stdout.contains("\t{path}\tdata-{fate}\n"))
        }
      }
    }

    expect warnings > 0 and not lost.is_empty()
  })
}

const scenes = [
  "r/draft.exr", "r/OLD.BLEND", "r/final/a.exr", "r/final/scene.blend", "r/final.txt",
  "best/t.blend",
]

test "the list ends with the kept entries that are gone, and then the exit code is 4"
    with scenarios {
  r_goes = "removed\tr\nremoved\tr/OLD.BLEND\tdata-lost\nremoved\tr/draft.exr\tdata-lost\n"
    + "removed\tr/final\nremoved\tr/final.txt\tdata-lost\nremoved\tr/final/a.exr\tdata-lost\n"
    + "removed\tr/final/scene.blend\tdata-lost\n"

  with_tree(scenes, () => {
    expect run_command("--list --keep best --keep-ending .png r")
      == CommandResult { stdout: r_goes }
    expect run_command("--list --keep r/final/ --keep r/final.txt r") == CommandResult {
      exit_code: 4,
      stdout: "{r_goes}kept-gone\tr/final\nkept-gone\tr/final.txt\nkept-gone\tr/final/a.exr\n"
        + "kept-gone\tr/final/scene.blend\n",
    }

    expect run_command("--list --keep . --keep best/../r/final r/final/a.exr missing")
      == CommandResult {
        exit_code: 4,
        stdout: "removed\tr/final/a.exr\tdata-lost\nkept-gone\tr/final/a.exr\n",
      }

    expect run_command("--list --keep-ending .blend r")
      == CommandResult { exit_code: 4, stdout: "{r_goes}kept-gone\tr/final/scene.blend\n" }
    expect run_command("--list --keep best --on-error stop missing best")
      == CommandResult { exit_code: 1, stdout: "remaining\tbest\nremaining\tbest/t.blend\n" }
    expect run_command("--list --keep best/. --dots empty best/.") == CommandResult {
      exit_code: 4,
      stdout: "remaining\tbest\nremoved\tbest/t.blend\tdata-lost\nkept-gone\tbest/t.blend\n",
    }
  })
}

test "there's no survey for a path that can't be kept, or for an empty ending" with scenarios {
  with_tree(scenes, () => {
    expect run_command("-rf --keep best --keep bets r") == CommandResult {
      exit_code: 2,
      stderr: "before-rm: can't keep bets: there's no such file or folder\n",
    }

    expect run_command("--keep '' r").stderr.starts_with("before-rm: can't keep '': ")
    result = run_command("--list --keep-ending .exr --keep-ending '' r")
    expect result.exit_code == 2
      and result.stdout == ""
      and result.stderr.contains("can't be empty")
  })
}

test "the list's harms are in the order of their printed paths" with scenarios {
  with_tree(["k/a -> ../x", "k/b", "k/c -> .", "k/z!", "k/B/", "k/B mode 000", "x"], () => {
    expect run_command("--list --keep k k/b 'k/z!' x").stdout.ends_with(
      "kept-gone\t'k/z!'\nkept-at-risk\tk/B\nkept-broken\tk/a\nkept-gone\tk/b\nkept-thinned\tk/c\n"
    )
  })
}

// Returns the harm to each path, from a list.
fn harms_in(list: Str) -> Map<Text, Text> {
  var harms = Map<Text, Text>()
  for line in list.lines() {
    if line.strip_prefix("kept-")?.cut('\t') is some((kind, some(path))) { harms[path] = kind }
  }

  harms
}

// The truth is what's listed while the disk works, which test/kept_against_real.py checks.
test "whichever call to the disk fails, no harm is hidden or made up, and keeping changes no fate"
    with scenarios {
  typed = each("x", "l k/f", "l/sub/g", "--on-error stop missing x")
  layout = ["x/f", "x/sub/g", "l -> x", "k/f", "k/in/to_f -> ../../l/f", "k/to_x -> ../x"]
  with_tree(layout, () => {
    arguments = "--list --keep k --keep x/sub/g {typed}"
    truth = harms_in(run_command(arguments).stdout)

    (results, plains) = (runs_on_failing_disk(arguments), runs_on_failing_disk("--list {typed}"))
    expect results.size > 51

    for failing_call, result in results {
      // Keeping makes more calls, and the plain survey has ended before those.
      plain = plains[min(failing_call, plains.size - 1)]
      if result.exit_code == 2 {
        expect result.stdout == ""
          and (plain.exit_code == 2 or result.stderr.contains("can't keep"))
        continue
      }

      harms = harms_in(result.stdout)
      expect result.stdout.cut_text("kept-").0 == plain.stdout
      expect result.exit_code == if harms.is_empty() { plain.exit_code } else { 4 }
      expect harms.all(
        (path, said) => said == "at-risk"
          or truth.get(path) == said
          or (said == "thinned" and truth.get(path) == "broken")
      )
      for path in truth.keys() {
        expect harms.any(
          (top, said) => top == path or (said == "at-risk" and path.starts_with("{top}/"))
        )
      }
    }
  })
}

const renders = ["renders/fog/frames/1.exr 0", "renders/tex/wood.png 0"]

test "the whole report of a removal that needs no mode change" with scenarios {
  report = """
    For a tool that follows link/ into the folder behind it, refuses . and .., protects /,
    enters mounted disks, complains of missing targets and carries on after an error.

    Targets, in order
      1. renders/fog: 3 removed

    What would remain
      Nothing that was seen.

    Data losing its last name: 1 file, 0 B (0 B on disk)
           0 B  renders/fog/frames/1.exr

    Mode changes to finish the job: none needed

    3 entries seen: 3 removed, 0 remaining, 0 uncertain.
    The tool would report no error. This survey has changed nothing.

    """

  with_tree(renders, () => {
    expect run_command("-r renders/fog") == CommandResult { stdout: report }
  })
}

test "the whole report of one that no mode change would help" with scenarios {
  report = """
    For a tool that follows link/ into the folder behind it, empties . and .., protects /,
    enters mounted disks, complains of missing targets and carries on after an error.

    Targets, in order
      1. renders/fog/.: 2 removed
           refused: renders/fog: a path that ends in . or .. is never removed

    What would remain
      renders/fog/  [a path that ends in . or .. is never removed]

    Data losing its last name: 1 file, 0 B (0 B on disk)
           0 B  renders/fog/frames/1.exr

    Mode changes to finish the job: none that you can make would help

    3 entries seen: 2 removed, 1 remaining, 0 uncertain.
    The tool would report an error. This survey has changed nothing.

    """

  with_tree(renders, () => {
    expect run_command("--all --dots empty renders/fog/.")
      == CommandResult { exit_code: 1, stdout: report }
  })
}

test "the whole report of one that takes something kept" with scenarios {
  report = """
    For a tool that follows link/ into the folder behind it, refuses . and .., protects /,
    enters mounted disks, complains of missing targets and carries on after an error.

    Targets, in order
      1. renders/tex: 2 removed

    What you keep: 1 gone, 0 broken, 0 thinned, 0 at risk
      gone: renders/tex/wood.png, since target 1 removes renders/tex/wood.png

    What would remain
      Nothing that was seen.

    Data losing its last name: 1 file, 0 B (0 B on disk)
           0 B  renders/tex/wood.png

    Mode changes to finish the job: none needed

    2 entries seen: 2 removed, 0 remaining, 0 uncertain.
    The tool would report no error. This survey has changed nothing.

    """

  with_tree(renders, () => {
    expect run_command("--keep-ending .png renders/tex")
      == CommandResult { exit_code: 4, stdout: report }
  })
}

test "the list's usual lines are in the survey's order, whatever the order of its harms"
    with scenarios {
  with_tree(renders, () => {
    expect run_command("--list --keep renders renders/tex/wood.png renders/fog/frames/1.exr")
      == CommandResult {
        exit_code: 4,
        stdout: "removed\trenders/tex/wood.png\tdata-lost\nremoved\trenders/fog/frames/1.exr\tdata-lost\n"
          + "kept-gone\trenders/fog/frames/1.exr\nkept-gone\trenders/tex/wood.png\n",
      }
  })
}

const frames = ["-001.exr", "0000.exr", "0001.exr", "-", "r/fog-001.exr", "r/fog0001.exr"]

test "a name that starts like a negative number is taken for an option, as rm takes it"
    with scenarios {
  (arguments, name) = each(
    ("-r -001.exr 0000.exr 0001.exr", "-001.exr"),
    ("--list -f 0000.exr -.5", "-.5"),
    ("--list --keep r -1 -- r", "-1"),
    ("-001.exr -- -001.exr", "-001.exr"),
    ("'- 1'", "'- 1'"),
  )

  with_tree(frames, () => {
    expect run_command(arguments) == CommandResult {
      exit_code: 2,
      stderr: "before-rm: unknown option {name}. If it's a target, put ./ or -- before it\n",
    }
  })
}

test "it's a target after ./ or --, and it can be an option's value" with scenarios {
  with_tree(frames, () => {
    expect run_command("--list 0000.exr -- -001.exr")
      == CommandResult { stdout: "removed\t0000.exr\tdata-lost\nremoved\t./-001.exr\tdata-lost\n" }
    expect run_command("--list ./-001.exr -")
      == CommandResult { stdout: "removed\t./-001.exr\tdata-lost\nremoved\t./-\tdata-lost\n" }
    expect run_command("--list --keep-ending -001.exr --keep -001.exr r") == CommandResult {
      exit_code: 4,
      stdout: "removed\tr\nremoved\tr/fog-001.exr\tdata-lost\nremoved\tr/fog0001.exr\tdata-lost\n"
        + "kept-gone\tr/fog-001.exr\n",
    }
  })
}

test "folders that are called what a mount point is called are ordinary ones" with scenarios {
  with_tree(["dev/dev/sys/proc/f"], () => {
    write_file(
      "/proc/self/mountinfo",
      "1 0 8:1 / / rw - ext4 x rw\n2 1 0:2 / /dev rw - tmpfs x rw\n"
        + "3 1 0:3 / /sys rw - sysfs x rw\n4 1 0:4 / /proc rw - proc x rw\n",
    )

    expect run_command("--list dev") == CommandResult {
      stdout: "removed\tdev\nremoved\tdev/dev\nremoved\tdev/dev/sys\nremoved\tdev/dev/sys/proc\n"
        + "removed\tdev/dev/sys/proc/f\tdata-lost\n",
    }
  })
}
