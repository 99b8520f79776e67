import system { Disk, FakeDisk, Fs }
import unix { FileControl, FileInfo }
import ./fixture { make, survey_of }
import ./habits { Habits }
import ./predict { predict }
import ./report { section }

with Fs, Disk, FileInfo, FileControl = FakeDisk.new()

test "each target tells of its surprises with links" {
  make(["real/f", "real/g", "real/g mode 444", "l -> real"])
  expect section("Targets", "l/f l/ l l/g", Habits { ignores_missing: true }) == """
      1. l/f: 1 removed
           note: the path goes through the link l, so this is really real/f
      2. l/: 1 removed
           note: the slash sends the tool through the link, to empty real
           note: 1 read-only file goes too, since only the folder's permissions count
           refused: l: a link isn't removed when it's typed with a slash (the tool says nothing)
      3. l: 1 removed
           note: this is only a link, and the tool doesn't follow it to real
      4. l/g: nothing removed
           refused: l: the path needs this, and it's gone by then (the tool says nothing)
    """
}

test "refusals in one folder share a line, and a stopped tool is explained" {
  make(["a/f", "a/ro/x", "a/ro/y", "a/ro mode 555", "b"])
  expect section("Targets", "a b", Habits { on_error: :stop }) == """
      1. a: nothing removed, 1 uncertain
           refused: a/ro/x and 1 more beside it: its folder is read-only
      2. b: not reached, since the tool has stopped
    """
}

test "removing the working folder gets a warning" {
  expect section("Targets", "../here").contains("note: it removes the folder that you're in")
}

test "so does a target that the survey can't see all of, unless the tool can't either" {
  make(["a/f", "dark/f", "dark mode 300", "shut/f", "shut mode 600"])
  expect not section("Targets", "a dark shut shut/f").contains("note:")

  Fs.list.answer_next(:failed(:too_many))
  expect section("Targets", "a").contains("note: it may remove more than the survey could see")
}

test "emptying a mounted disk gets a warning" {
  make(["usb/f"])
  Fs.mount("usb")
  expect section("Targets", "usb").contains("note: it removes from the disk that's mounted at usb")
}

test "so does removing only from a folder on it" {
  make(["usb/mine/f", "usb mode 555"])
  Fs.mount("usb")
  expect section("Targets", "usb").contains("note: it removes from the disk that's mounted at usb")
}

test "a disk gets that warning just when the target takes it in, and something on it goes" {
  folders = ["a", "a/b", "a/b/c", "a/b/c/d"]
  (mounted, target) = (folders[each(0..4)], folders[each(0..4)])
  make(["a/b/c/d/f"])
  Fs.mount(mounted)
  for folder in folders {
    if each(false, true) { make(["{folder} mode 555"]) }
  }

  survey = survey_of(target)
  loses_some = predict(survey).outcomes[0].removed
    .any(id => survey.tree.absolute_path(id).starts_with("/here/{mounted}/"))
  expect section("Targets", target).contains("the disk that's mounted at {mounted}")
    == (loses_some and mounted.starts_with(target))
}

test "among many targets, only plain ones are left out" {
  for n in 0..12 { make(["f{n}"]) }
  typed = "f0 f1 f2 f3 f4 f5 f6 f7 f8 f9 f10 gone f11"
  expect section("Targets", typed).ends_with("""
      10. f9: 1 removed
      12. gone: nothing removed
           refused: there's no such file or folder
      ... and 2 more (--all shows them)
    """)

  expect section("Targets", typed, shows_all: true).ends_with("  13. f11: 1 removed")
}
