import io
import system { Disk, FakeDisk, Fs }
import unix { FileControl, FileInfo }
import ./fixture { kept_beside, make, survey_of }
import ./habits { Habits }

with Fs, Disk, FileInfo, FileControl = FakeDisk.new()

fn keep(paths: Str, typed: Str, endings: Str = "", habits: Habits = Habits {}) -> Kept {
  kept_beside(survey_of(typed, habits), paths, endings)
}

fn Kept.names(self) -> Text {
  var paths = List<Text>()
  for id, is_kept in @is_kept {
    if is_kept { paths.push(@path_of(id)) }
  }

  paths.sorted().join(" ")
}

test "a path keeps all that's below it once, and nothing behind a link there" {
  make(["a/b/f", "a/l -> ../other", "other/g"])
  typed = each("other", "a", "a/b", "a/b/f a/l/")
  expect keep(each("a", "a/", "a/b/f a a/b/..", "other/../a/."), typed).names() == "a a/b a/b/f a/l"
}

test "a link is named without a slash, and the folder behind it with one" {
  make(["a/f", "l -> a"])
  habits = Habits { trailing_slash: each(:follow, :refuse, :strip), dots: each(:refuse, :empty) }
  expect keep("l", "l/", habits: habits).names() == "l"
  expect keep(each("l/", "l//", "l/."), "l/", habits: habits).names() == "a a/f"
  expect keep("l/f", "l/", habits: habits).names() == "a/f"
}

test "an ending keeps the seen entries that have just that ending, and all below them" {
  make(["r/a.exr", "r/B.EXR", "r/c.exr.bak", "r/d.exr/inside", "r/.exr", "r/e.png", "unseen.exr"])
  expect keep("", "r", ".exr").names() == "r/.exr r/a.exr r/d.exr r/d.exr/inside"
  expect keep("", "r", "png .bak .none r/e.png").names() == "r/c.exr.bak r/e.png"
  expect keep("", "r/d.exr/inside", ".exr").names() == ""
  expect keep("", "r/d.exr/.", "d.exr").names() == "r/d.exr r/d.exr/inside"
}

test "what's on a mounted disk is kept, even if the tool would keep out of it" {
  make(["a/usb/f"])
  Fs.mount("a/usb")
  habits = Habits { stays_on_disk: true }
  expect keep("a", each("a", "missing"), habits: habits).names() == "a a/usb a/usb/f"
}

test "a path that's missing, or out of reach, can't be kept" {
  make(["f", "to_file -> f", "loop -> loop", "shut/f", "shut mode 600", "behind -> shut/f"])
  (path, reason): (Text, Unreached) = each(
    ("nothing", :dead_end(:missing)),
    ("f/", :dead_end(:not_folder)),
    ("to_file/", :dead_end(:not_folder)),
    ("loop/", :dead_end(:link_loop)),
    ("shut/f", :closed),
    ("shut/../f", :closed),
    ("behind/", :closed),
  )

  expect keep("f {path}", each("f", "shut")) fails CannotKeep { path, reason }
}

fn lead_of(link: Str, typed: Str) -> Text {
  kept = keep(link, typed)
  [lead] = kept.leads.values() else panic("one link is kept")
  match lead {
    :to(end, steps) => {
      expect steps.last() == end
      steps.map(id => kept.path_of(id)).join(" ")
    }
    else => "{lead}"
  }
}

test "a kept link's steps are all the entries that it needs, whatever the survey has met" {
  make(["a/b/f", "a/x", "m -> a/b", "chain -> m/../b/f", "a/b/up -> ..", "again -> m", "s -> m/"])
  typed = each("missing", "a", "m/", "a/b/f m")
  expect lead_of("m", typed) == "a a/b"
  expect lead_of("chain", typed) == "m a a/b a/b a/b/f"
  expect lead_of("a/b/up", typed) == "a"
  expect lead_of(each("again", "s"), typed) == "m a a/b"
}

test "a link leads nowhere only if that's known" {
  make(["f", "dangling -> no/f", "slash -> f/", "through -> f/.", "loop -> loop"])
  make(["shut/f", "shut mode 600", "hidden -> shut/f", "also -> shut/no"])
  expect lead_of(each("dangling", "slash", "through", "loop"), "f") == "nowhere"
  expect lead_of(each("hidden", "also"), each("f", "shut")) == "forbidden"
}

test "a chain of forty links leads somewhere, and a longer one doesn't" {
  make(["0"])
  for n in 1..=41 { make(["{n} -> {n - 1}"]) }
  expect lead_of("40", "0").words().count() == 40 and lead_of("41", "0") == "nowhere"
}

test "what a link uncovers in a kept folder that can't be read is kept too" {
  make(["a/dark/f", "a/dark/l -> f", "a/dark/other", "a/m -> dark/l", "a/dark mode 300"])
  kept = keep("a", "missing")
  expect kept.names() == "a a/dark a/dark/f a/dark/l a/m" and kept.leads.size == 2
}

test "behind a link, only the folders that are mounted twice are looked up" {
  make(["big/a/mirror/", "big/other/f", "elsewhere/", "l -> big"])
  io.save("/mountinfo", concat([
    "1 0 8:1 / / rw - ext4 disk rw\n",
    "2 1 8:1 /here/elsewhere /here/big/a/mirror rw - ext4 disk rw\n",
    "3 1 8:1 /here/big/covered /mnt rw - ext4 disk rw\n",
  ]))

  kept = keep("l", "missing")
  expect kept.tree.entries.map(entry => copy entry.name) == ["", "here", "l", "big", "a", "mirror"]
}

test "an ending is matched with the name on the disk, however the target was typed" {
  Fs.ignores_case = true
  make(["r/a.exr", "r/B.EXR"])
  expect keep("", each("r/A.EXR r/b.exr", "r/A.EXR r/b.exr r"), ".exr").names() == "r/A.EXR"
}

// Each file has the names that are marked, which are hard links.
data Spelled { lower: Use?, upper: Use?, mixed: Use? }
type Use = unnamed | target | kept
type Files = List<Spelled> where it.size <= 20

// Were it listed for each of its names, the time would grow as their square.
test "a folder is listed only a few times, however its names are spelled and used" (
  files: Files,
  ignores_case: Bool,
  targets_all: Bool,
  keeps_all: Bool,
) {
  Fs.ignores_case = ignores_case
  make(["tex/"])
  var targets = List<Text>(), paths = List<Text>()
  for number, file in files {
    make(["original{number}"])
    for (ending, use) in [("jpg", file.lower), ("JPG", file.upper), ("Jpg", file.mixed)] {
      if use is none { continue }
      path = "tex/{number}.{ending}"
      if not io.exists(system.any_path(path)) { make(["{path} = original{number}"]) }
      if use == :target { targets.push(path) }
      if use == :kept { paths.push(path) }
    }
  }

  if targets_all { targets.push("tex") }
  if keeps_all { paths.push("tex") }
  _ = keep(paths.join(" "), targets.join(" "), ".jpg")

  // One is for the contents, two tell spellings apart for the targets and for what's kept, and two
  // match the ending, in tex and in the folder above.
  expect Fs.list.calls.size <= 5
}
