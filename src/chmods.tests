import file_details
import io
import system { Disk, FakeDisk, Fs }
import unix { FileControl, FileInfo }
import ./advice
import ./fixture { make, survey_of, surveys_on_failing_disk }
import ./habits { Habits }
import ./permission { User }
import ./predict { predict }
import ./path_text { path_of }

with Fs, Disk, FileInfo, FileControl = FakeDisk.new()

// Lists the folders that get a line, with -R before those whose line is recursive.
fn lines_of(survey: Survey) -> Text {
  :changes(plan) = advice.work_out(survey, predict(survey), none) else return ""
  plan.chmods
    .map(
      each => "{if each.is_recursive { "-R " } else { "" }}{path_of(survey, each.change.folder)}"
    )
    .join(", ")
}

fn lines_for(typed: Str, habits: Habits = Habits {}) -> Text { lines_of(survey_of(typed, habits)) }

fn make_archive() {
  make(["a/b/c/f", "a/d/e/g"])
  for folder in ["a/b/c", "a/b", "a/d/e", "a/d", "a"] { make(["{folder} mode 555"]) }
}

test "the topmost folder that the tool would empty stands for those below it" {
  make_archive()
  expect lines_for(each("a", "a/", "a/b a", "a a/d/e/g a")) == "-R a"
  expect lines_for("a/d a/b") == "a, -R a/d, -R a/b"
  expect lines_for("a/b/c") == "a/b, a/b/c"
  expect lines_for("a/b/.", Habits { dots: :empty }) == "-R a/b"
}

test "it needs a change of its own, and one at any depth below" {
  make_archive()
  make(["a/b mode 755", "a/d mode 755"])
  expect lines_for("a") == "-R a"
  make(["a mode 755"])
  expect lines_for("a") == "a/b/c, a/d/e"

  make(["flat/empty/", "flat/empty mode 555", "flat mode 555"])
  expect lines_for("flat") == "flat"
}

test "a change other than u+w splits up just the folders above it" {
  make_archive()
  make(["a/d/e mode {each("000", "100", "300", "444", "600")}"])
  expect lines_for("a") == "a, -R a/b, a/d, a/d/e"
}

test "a target that the tool wouldn't try to empty keeps its own line" {
  make_archive()
  make(["m -> a/b", "l -> m"])
  (typed, habits) = each(
    ("a/b/.", Habits {}),
    ("l/", Habits { trailing_slash: :refuse }),
    ("m l/", Habits {}),
    ("missing a/b", Habits { on_error: :stop }),
  )

  expect lines_for("a/b/c {typed}", habits) == "a/b, a/b/c"
}

test "a target counts if the changes get the tool as far as that" {
  make_archive()
  expect lines_for("a/b a/d", Habits { on_error: :stop }) == "a, -R a/b, -R a/d"
}

// These are the lines when a/d/e holds something that rules out `chmod -R`.
const around_obstacle = "a, -R a/b, a/d, a/d/e"

test "someone else's file or folder would make chmod -R fail, unless the user may act as its owner" {
  make([each("a/d/e/theirs", "a/d/e/theirs/")])
  file_details.chown("a/d/e/theirs", 4242, 4242)
  make_archive()
  expect lines_for("a") == around_obstacle
  expect lines_of(Survey { ..survey_of("a"), user: User { id: 0, acts_as_any_owner: true } })
    == "-R a"
}

test "a frozen file or pipe rules out chmod -R, unless all of its names are sure to go" {
  make(["a/d/e/", "backup/"])
  if each(false, true) { file_details.make_pipe("a/d/e/x", 0o644) } else { make(["a/d/e/x"]) }
  make(["backup/x = a/d/e/x", "a/b/x = a/d/e/x"])
  make_archive()
  expect lines_for("a") == "-R a"

  make(["backup/x mode {each("444", "466", "000")}"])
  expect lines_for("a") == "a, a/b, a/b/c, a/d, a/d/e"
  expect lines_for("a backup") == "-R a"
  expect lines_for("a/d backup a/b") == "a, -R a/d, -R a/b"
  expect lines_for("a missing backup", Habits { on_error: :stop }) == "a, a/b, a/b/c, a/d, a/d/e"
}

test "the lines that take the place of one chmod -R stand together, and no others move" {
  make(["z/y/x/f", "z/w/f", "z/y/x mode 555", "z/y mode 555", "z/w mode 555"])
  make_archive()
  make(["backup = a/b/c/f", "backup mode 444"])
  expect lines_for("a z") == "a, a/b, a/b/c, -R a/d, z/w, -R z/y"

  file_details.chown("backup", 4242, 4242)
  expect lines_for("a z") == "a, a/b, -R a/d, a/b/c, z/w, -R z/y"
}

test "a frozen file with one name rules out chmod -R, if a tool that stops may not get to it" {
  make(["a/d/e/usb/"])
  Fs.mount("a/d/e/usb")
  make_archive()
  expect lines_for("a", Habits { on_error: :stop }) == "-R a"
  make(["a/d/e/g mode 444"])
  expect lines_for("a", Habits { on_error: :stop }) == "a, -R a/b, a/d/e"
  expect lines_for("a") == "-R a"
}

test "a target that couldn't be followed may cut a later one's path, unless that's direct" {
  make_archive()
  make(["a/d/e/g mode 444", "l -> a", "shut/up -> ..", "shut mode 600"])
  expect lines_for("shut/up/l l/") == "shut, a, -R a/b, a/d, a/d/e"
  expect lines_for("shut/up/l a") == "shut, -R a"
  expect lines_for("l/ shut/up/l") == "-R a, shut"
}

test "what a link leads to makes no difference" {
  make(["theirs", "a/d/e/l -> ../../../theirs", "a/d/e/dead -> nowhere"])
  file_details.chown("theirs", 4242, 4242)
  make_archive()
  expect lines_for("a") == "-R a"
}

test "chmod -R would fail on a read-only or virtual disk, and go into one that the tool keeps out of" {
  (mount, habits, lines) = each(
    ("rw - ext4", Habits {}, "-R a"),
    ("ro - ext4", Habits {}, around_obstacle),
    ("rw - proc", Habits {}, around_obstacle),
    ("rw - ext4", Habits { stays_on_disk: true }, around_obstacle),
  )

  make(["a/d/e/usb/f", "a/d/h"])
  Fs.mount("a/d/e/usb")
  io.save("/mountinfo", "1 0 8:1 / / rw - ext4 x rw\n2 1 8:2 / /here/a/d/e/usb {mount} x rw\n")
  make_archive()
  expect lines_for("a", habits) == lines
}

test "an empty folder that can't be entered is no obstacle" {
  make(["a/d/e/empty/", "a/d/e/empty mode 444"])
  make_archive()
  expect lines_for("a") == "-R a"
}

test "whichever call to the disk fails, someone else's file never comes under a chmod -R" {
  make_archive()
  file_details.chown("a/d/e/g", 4242, 4242)

  for survey in surveys_on_failing_disk("a") {
    lines = lines_of(survey).split_text(", ")
    expect lines.all(line => line == "-R a/b" or not line.starts_with("-R"))
  }
}
