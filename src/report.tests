import file_details
import system { Disk, FakeDisk, Fs }
import unix { FileControl, FileInfo }
import ./fixture { make, survey_of, surveys_on_failing_disk }
import ./predict { predict }
import ./last_names

with Fs, Disk, FileInfo, FileControl = FakeDisk.new()

// Returns the paragraph of the report that begins with `title`, without its first line.
fn section(title: Str, typed: Str, habits: Habits = Habits {}, shows_all: Bool = false) -> Text {
  survey = survey_of(typed, habits)
  report = write(survey, predict(survey), shows_all)
  paragraph = report.split_text("\n\n").first_where(each => each.starts_with(title)) else ""
  paragraph.cut('\n').1 else ""
}

test "each target tells of its surprises with links" {
  make(["real/f", "real/g", "real/g mode 444", "l -> real"])
  expect section("Targets", "l/f l/ l l/g", Habits { ignores_missing: true }) == """
      1. l/f: 1 removed
           note: the path goes through the link l, so this is really real/f
      2. l/: 1 removed
           note: the slash sends the tool through the link, to empty real
           note: 1 read-only file goes too, since only the folder's permissions count
           refused: l: a link isn't removed when it's typed with a slash (the tool says nothing)
      3. l: 1 removed
           note: this is only a link, and the tool doesn't follow it to real
      4. l/g: nothing removed
           refused: l: the path needs this, and it's gone by then (the tool says nothing)
    """
}

test "refusals in one folder share a line, and a stopped tool is explained" {
  make(["a/f", "a/ro/x", "a/ro/y", "a/ro mode 555", "b"])
  expect section("Targets", "a b", Habits { on_error: :stop }) == """
      1. a: nothing removed, 1 uncertain
           refused: a/ro/x and 1 more beside it: its folder is read-only
      2. b: not reached, since the tool has stopped
    """
}

test "removing the working folder gets a warning" {
  expect section("Targets", "../here").contains("note: it removes the folder that you're in")
}

test "so does a target that the survey can't see all of, unless the tool can't either" {
  make(["a/f", "dark/f", "dark mode 300", "shut/f", "shut mode 600"])
  expect not section("Targets", "a dark shut shut/f").contains("note:")

  Fs.list.answer_next(:failed(:too_many))
  expect section("Targets", "a").contains("note: it may remove more than the survey could see")
}

test "emptying a mounted disk gets a warning" {
  make(["usb/f"])
  Fs.mount("usb")
  expect section("Targets", "usb").contains("note: it removes from the disk that's mounted at usb")
}

test "so does removing only from a folder on it" {
  make(["usb/mine/f", "usb mode 555"])
  Fs.mount("usb")
  expect section("Targets", "usb").contains("note: it removes from the disk that's mounted at usb")
}

test "a disk gets that warning just when the target takes it in, and something on it goes" {
  folders = ["a", "a/b", "a/b/c", "a/b/c/d"]
  (mounted, target) = (folders[each(0..4)], folders[each(0..4)])
  make(["a/b/c/d/f"])
  Fs.mount(mounted)
  for folder in folders {
    if each(false, true) { make(["{folder} mode 555"]) }
  }

  survey = survey_of(target)
  loses_some = predict(survey).outcomes[0].removed
    .any(id => survey.tree.absolute_path(id).starts_with("/here/{mounted}/"))
  expect section("Targets", target).contains("the disk that's mounted at {mounted}")
    == (loses_some and mounted.starts_with(target))
}

test "among many targets, only plain ones are left out" {
  for n in 0..12 { make(["f{n}"]) }
  typed = "f0 f1 f2 f3 f4 f5 f6 f7 f8 f9 f10 gone f11"
  expect section("Targets", typed).ends_with("""
      10. f9: 1 removed
      12. gone: nothing removed
           refused: there's no such file or folder
      ... and 2 more (--all shows them)
    """)

  expect section("Targets", typed, shows_all: true).ends_with("  13. f11: 1 removed")
}

test "the remaining tree shows why each part of it stays" {
  make([
    "a/f", "a/ro/x", "a/ro/l -> x", "a/ro/sub/y", "a/ro mode 555", "a/dark/", "a/dark mode 300",
    "b/g",
  ])
  expect section("What would remain", "a b/.") == """
      a/
      ├── dark/  [uncertain; mode 300; contents not seen; it can't be read, so it goes only if it's already empty]
      └── ro/  [mode 555]
          ├── sub/  [its folder is read-only]
          ├── l -> x  [its folder is read-only]
          └── x  [its folder is read-only]
      b/  [contents not seen; a path that ends in . or .. is never removed]
    """

  expect section("What would remain", "b") == "  Nothing that was seen."
}

test "a crowded folder is cut short, unless all is asked for" {
  for n in 10..30 { make(["a/f{n}"]) }
  make(["a mode 555"])
  expect section("What would remain", "a").ends_with("└── ... and 10 more (--all shows them)")
  expect section("What would remain", "a", shows_all: true).lines().size == 21
}

test "lost data comes largest first, and kept data says where it's kept" {
  make(["a/small 5", "a/big 2500", "a/twin = a/big", "a/shared 9", "backup = a/shared"])
  make(["a/held 7", "a/ro/holder = a/held", "a/ro mode 555"])
  expect section("Data losing its last name: 2 files, 2.5 kB", "a")
    == "    2.5 kB  a/big (and 1 more name)\n       5 B  a/small"
  expect section("Data that keeps another name", "a")
    == "       9 B  a/shared, with 1 name elsewhere\n       7 B  a/held, still named a/ro/holder"
  expect section("Data that may lose", "a", Habits { on_error: :stop }).lines().size == 2
}

// The truth is what's predicted while the disk works, which test/against_real.py checks.
test "whatever the survey fails to see, lost data is never called safe or left without a warning" {
  other_name = each("a/g", "a/in/g", "a/in/sub/g", "b/g", "b/sub/g")
  typed = each("a b", "a l/", "l/g l/sub a", "a/in/sub a/f")
  make(["a/f 7", "a/in/sub/own 3", "b/sub/own 5", "{other_name} = a/f", "l -> b"])
  make(["{each("a/in", "b", "a/in/sub")} mode 555"])

  lost = last_names.losses(predict(survey_of(typed))).filter(loss => loss.is_lost is :yes)
  for survey in surveys_on_failing_disk(typed) {
    prediction = predict(survey)
    losses = last_names.losses(prediction)
    for file in lost {
      if losses.first_where(loss => loss.stat.is_same_file(file.stat)) is some(loss) {
        expect loss.is_lost != :no
      } else {
        expect write(survey, prediction, false).contains("\nMore data may be lost")
      }
    }
  }
}

test "only the mode changes that help are suggested" {
  make(["a/ro/deeper/f 5", "a/ro/deeper/f mode 400", "a/empty/", "a/empty mode 555", "other/g"])
  make(["a/ro/deeper mode 555", "a/ro mode 555", "other mode 555"])
  expect section("Mode changes", "a other/.").starts_with("""
      chmod -R u+w a/ro
      With these: 5 removed, 1 remaining, 0 uncertain.
      Data losing its last name then: 1 file, 5 B
    """)

  expect section("Mode changes", "a other/.")
    .ends_with("  Then refused: other: a path that ends in . or .. is never removed")
}

test "a target's own parent may need a change, and a hidden folder another survey" {
  make(["a/dark/f", "a/dark mode 000", "a mode 555"])
  expect section("Mode changes", "a/dark") == """
      chmod u+w a
      chmod u+rwx a/dark
      With these: 0 removed, 0 remaining, 1 uncertain.
      Data losing its last name then: none
      They open folders that couldn't be seen into, so survey again before you remove.
    """
}

test "the parent of a hidden folder needs no change if the tool would only empty that folder" {
  make(["a/dark/f", "a/dark mode 000", "a mode 555", "l -> a/dark"])
  expect section("Mode changes", "l/").starts_with("  chmod u+rwx a/dark\n  With these")
}

test "the advice warns of data that the changes would put at risk" {
  make(["a/ro/f 5", "a/ro mode 555", "a/usb/"])
  Fs.mount("a/usb")
  expect section("Mode changes", "a", Habits { on_error: :stop }).starts_with("""
      chmod u+w a/ro
      With these: 0 removed, 2 remaining, 2 uncertain.
      Data losing its last name then: none
      Data that may lose its last name then: 1 file, 5 B
    """)
}

test "it also warns if they let the tool get as far as something unseen" {
  make(["ro/f", "ro mode 555", "last/g"])
  Fs.list.answer_next(:failed(:too_many))
  expect section("Mode changes", "ro/f last", Habits { on_error: :stop })
    .ends_with("  More data may be lost then, where the survey couldn't see.")
}

test "a closed folder that would only make the tool stop is opened too" {
  make(["f", "shut/", "shut mode 600", "last"])
  expect section("Mode changes", "f shut/../f last", Habits {
    ignores_missing: true,
    on_error: :stop,
  }).starts_with("  chmod u+x shut\n  With these: 2 removed")
}

test "so is the read-only folder of a link that's typed with a slash" {
  make(["real/", "ro/l -> ../real", "ro mode 555", "last"])
  expect section("Mode changes", "ro/l/ last", Habits { ignores_missing: true, on_error: :stop })
    .starts_with("  chmod u+w ro\n  With these: 1 removed")
}

test "that gets the tool past the link, even if it then stops at the next target" {
  make(["real/", "ro/l -> ../real", "ro mode 555"])
  expect section("Mode changes", "ro/l/ .", Habits { ignores_missing: true, on_error: :stop })
    .starts_with("  chmod u+w ro\n  With these: 0 removed")
}

test "no folder is opened for a target that would fail anyway" {
  make(["f", "shut/", "shut mode 600"])
  (typed, ignores_missing) = each(("shut/.", false), ("shut/..", true), ("f shut/../f", false))
  expect section("Mode changes", typed, Habits { ignores_missing }) == ""
}

test "nor is a link's folder, if the tool would complain of the link anyway" {
  make(["dark/", "dark mode 300", "real/", "ro/l -> ../real", "ro mode 555"])
  file_details.chown("dark", 4242, 4242)
  expect section("Mode changes", "dark ro/l/", Habits { on_error: :stop }) == ""
}

test "a closed folder is opened if it hides where a link leads" {
  make(["shut/f", "shut mode 600", "l -> shut/."])
  expect section("Mode changes", "l/").starts_with("  chmod u+x shut\n")
}
