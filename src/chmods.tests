import system { Disk, FakeDisk, Fs }
import unix { FileControl, FileInfo }
import ./fixture { fake_machine, make, words }
import ./habits { Habits }
import ./predict { predict }
import ./remedy { after, changes_needed }
import ./resolve { take_survey }
import ./spelling { path_of }

with Fs, Disk, FileInfo, FileControl = FakeDisk.new()

// Lists the folders that get a line, with -R before those whose line is recursive.
fn lines_of(survey: Survey) -> Text {
  changes = changes_needed(survey)
  entered = Set.of(predict(after(survey, changes)).outcomes.flat_map(each => each.entered))
  for_changes(survey, changes, entered)
    .map(
      each => "{if each.is_recursive { "-R " } else { "" }}{path_of(survey, each.change.folder)}"
    )
    .join(", ")
}

fn survey_of(typed: Str, habits: Habits = Habits {}) -> Survey {
  take_survey(fake_machine(), habits, words(typed))
}

fn lines_for(typed: Str, habits: Habits = Habits {}) -> Text { lines_of(survey_of(typed, habits)) }

fn make_archive() {
  make(["a/b/c/f", "a/d/e/g"])
  for folder in ["a/b/c", "a/b", "a/d/e", "a/d", "a"] { make(["{folder} mode 555"]) }
}

test "the topmost folder that the tool would empty stands for those below it" {
  make_archive()
  expect lines_for(each("a", "a/", "a/b a", "a a/d/e/g a")) == "-R a"
  expect lines_for("a/d a/b") == "a, -R a/d, -R a/b"
  expect lines_for("a/b/c") == "a/b, a/b/c"
  expect lines_for("a/b/.", Habits { dots: :empty }) == "-R a/b"
}

test "it needs a change of its own, and one at any depth below" {
  make_archive()
  make(["a/b mode 755", "a/d mode 755"])
  expect lines_for("a") == "-R a"
  make(["a mode 755"])
  expect lines_for("a") == "a/b/c, a/d/e"

  make(["flat/empty/", "flat/empty mode 555", "flat mode 555"])
  expect lines_for("flat") == "flat"
}

test "a change other than u+w splits up just the folders above it" {
  make_archive()
  make(["a/d/e mode {each("000", "100", "300", "444", "600")}"])
  expect lines_for("a") == "a, -R a/b, a/d, a/d/e"
}

test "a target that the tool wouldn't try to empty keeps its own line" {
  make_archive()
  make(["m -> a/b", "l -> m"])
  (typed, habits) = each(
    ("a/b/.", Habits {}),
    ("l/", Habits { trailing_slash: :refuse }),
    ("m l/", Habits {}),
    ("missing a/b", Habits { on_error: :stop }),
  )

  expect lines_for("a/b/c {typed}", habits) == "a/b, a/b/c"
}

test "a target counts if the changes get the tool as far as that" {
  make_archive()
  expect lines_for("a/b a/d", Habits { on_error: :stop }) == "a, -R a/b, -R a/d"
}
