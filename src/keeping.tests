import system { Disk, FakeDisk, Fs }
import unix { FileControl, FileInfo }
import ./fixture { fake_machine, make, words }
import ./habits { Habits }
import ./resolve { take_survey }

with Fs, Disk, FileInfo, FileControl = FakeDisk.new()

fn keep(paths: Str, typed: Str, endings: Str = "", habits: Habits = Habits {}) -> Kept {
  survey = take_survey(fake_machine(), habits, words(typed))
  find(fake_machine(), survey, words(paths), words(endings))
}

fn Kept.short_path(self, id: Id) -> Text { @tree.absolute_path(id).trim_prefix("/here/") }

fn Kept.names(self) -> Text {
  var paths = List<Text>()
  for id, is_kept in @is_kept {
    if is_kept { paths.push(@short_path(id)) }
  }

  paths.sorted().join(" ")
}

test "a path keeps all that's below it once, and nothing behind a link there" {
  make(["a/b/f", "a/l -> ../other", "other/g"])
  typed = each("other", "a", "a/b", "a/b/f a/l/")
  expect keep(each("a", "a/", "a/b/f a a/b/..", "other/../a/."), typed).names() == "a a/b a/b/f a/l"
}

test "a link is named without a slash, and the folder behind it with one" {
  make(["a/f", "l -> a"])
  habits = Habits { trailing_slash: each(:follow, :refuse, :strip), dots: each(:refuse, :empty) }
  expect keep("l", "l/", habits: habits).names() == "l"
  expect keep(each("l/", "l//", "l/."), "l/", habits: habits).names() == "a a/f"
  expect keep("l/f", "l/", habits: habits).names() == "a/f"
}

test "an ending keeps the seen entries that have just that ending, and all below them" {
  make(["r/a.exr", "r/B.EXR", "r/c.exr.bak", "r/d.exr/inside", "r/.exr", "r/e.png", "unseen.exr"])
  expect keep("", "r", ".exr").names() == "r/.exr r/a.exr r/d.exr r/d.exr/inside"
  expect keep("", "r", "png .bak .none r/e.png").names() == "r/c.exr.bak r/e.png"
  expect keep("", "r/d.exr/inside", ".exr").names() == ""
  expect keep("", "r/d.exr/.", "d.exr").names() == "r/d.exr r/d.exr/inside"
}

test "what's on a mounted disk is kept, even if the tool would keep out of it" {
  make(["a/usb/f"])
  Fs.mount("a/usb")
  habits = Habits { stays_on_disk: true }
  expect keep("a", each("a", "missing"), habits: habits).names() == "a a/usb a/usb/f"
}

test "a path that's missing, or out of reach, can't be kept" {
  make(["f", "to_file -> f", "loop -> loop", "shut/f", "shut mode 600", "behind -> shut/f"])
  (path, reason): (Text, Unreached) = each(
    ("nothing", :dead_end(:missing)),
    ("f/", :dead_end(:not_folder)),
    ("to_file/", :dead_end(:not_folder)),
    ("loop/", :dead_end(:link_loop)),
    ("shut/f", :closed),
    ("shut/../f", :closed),
    ("behind/", :closed),
  )

  expect keep("f {path}", each("f", "shut")) fails CannotKeep { path, reason }
}
