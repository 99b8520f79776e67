import io
import system { Disk, FakeDisk, Fs }
import unix { FileControl, FileInfo }
import ./fixture { make, survey_of, surveys_on_failing_disk }
import ./habits { Habits }

with Fs, Disk, FileInfo, FileControl = FakeDisk.new()

// Lists the seen entries in order, with - before one that's removed and ? before an uncertain one.
// Then it gives each target's reasons.
fn play(typed: Str, habits: Habits = Habits {}) -> Text {
  survey = survey_of(typed, habits)
  prediction = predict(survey)
  var fates = List<(Text, Text)>()
  for id, entry in survey.tree.entries {
    mark = match prediction.ledger.fate(id) {
      :removed => "-"
      :uncertain => "?"
      :remaining => ""
    }

    path = survey.tree.path_below(survey.working_folder, id) else survey.tree.absolute_path(id)
    if entry.is_seen { fates.push((path, "{mark}{path}")) }
  }

  reasons = prediction.outcomes.flat_map(outcome => outcome.refusals.map(each => " {each.reason}"))
  fates.sorted().map(fate => fate.1).join(" ") + reasons.join("")
}

test "a tree goes whole, with its read-only files, and links aren't followed" {
  make(["a/b/f", "a/b/f mode 400", "a/l -> ../keep", "keep/g"])
  expect play("a") == "-a -a/b -a/b/f -a/l"
}

test "a read-only folder keeps its files and the folders above, but its subfolders are emptied" {
  make(["a/f", "a/ro/g", "a/ro/sub/h", "a/ro mode 555"])
  expect play("a")
    == "a -a/f a/ro a/ro/g a/ro/sub -a/ro/sub/h denied(parent_read_only) denied(parent_read_only)"
}

test "an empty read-only folder goes" {
  make(["a/", "a mode 555"])
  expect play("a") == "-a"
}

test "a slash after a link empties the folder behind it, and both stay" {
  make(["real/f", "l -> real"])
  expect play("l") == "-l"
  expect play("l/") == "l real -real/f link_with_slash"
}

test "the order of the targets matters" {
  make(["real/f", "l -> real"])
  expect play("l/f l") == "-l -real/f"
  expect play("l l/f") == "-l real/f already_removed"
  expect play("real l/") == "l -real -real/f link_with_slash"
  expect play("real real/f") == "-real -real/f already_removed"
}

test "a path that runs through its own contents leaves the folder" {
  make(["a/b/"])
  expect play("a/b/../../a") == "a -a/b cut_own_path"
}

test "two dots still work from a working folder that has been removed" {
  make(["f", "/next"])
  expect play("../here f ../next") == "-/here -/next -f already_removed"
}

test "an unreadable folder is uncertain, and so is what holds it" {
  make(["a/f", "a/dark/", "a/dark mode 300"])
  expect play("a") == "?a ?a/dark -a/f unreadable"
}

test "a folder that the survey fails to list is uncertain, and isn't called unreadable" {
  make(["a/f"])
  Fs.list.answer_next(each(:failed(:too_many), :failed(:other), :timed_out))
  expect play("a") == "?a list_failed"
}

test "a name in an unreadable folder can still be removed by its path" {
  make(["dark/f", "dark mode 300"])
  expect play("dark/f") == "-dark/f"
}

test "nothing is reached through a closed folder" {
  make(["shut/f", "shut mode 600"])
  expect play("shut/f") == " closed"
  expect play("shut") == "shut shut/f denied(parent_closed)"
}

test "a folder that can be listed but not entered is judged alike, however it's reached" {
  mode = each("444", "400", "600", "644")
  make(["r/draft", "r/empty/", "r/final/a", "r/final/sub/unseen", "l -> r"])
  make(["r/empty mode {mode}", "r/final mode {mode}"])

  fates = "r -r/draft -r/empty r/final r/final/a r/final/sub"
  refusals = " denied(parent_closed)".repeat(2)
  expect play("r") == "{fates}{refusals}"
  expect play("r r/final") == "{fates}{refusals}{refusals}"
  expect play("r/final r") == "{fates}{refusals}{refusals}"
  expect play("l/") == "l {fates}{refusals} link_with_slash"
}

test "a tool that stops leaves later targets, and may or may not have got to an error's neighbors" {
  make(["first/f", "a/f", "a/ro/g", "a/ro mode 555", "last"])
  expect play("first a last", Habits { on_error: :stop })
    == "a ?a/f a/ro a/ro/g -first -first/f last denied(parent_read_only)"
}

test "a missing target doesn't stop a tool that ignores it" {
  make(["f"])
  expect play("x f", Habits { on_error: :stop }) == "f dead_end(missing)"
  expect play("x f", Habits { on_error: :stop, ignores_missing: true }) == "-f dead_end(missing)"
}

test "a tool that accepts dots empties the folder, and can't remove it" {
  make(["a/f"])
  expect play("a/.", Habits { dots: :empty }) == "a -a/f objection(dots)"
}

test "a mounted disk is emptied and stays, unless the tool keeps to one disk" {
  make(["a/f", "a/usb/photo"])
  Fs.mount("a/usb")
  expect play("a") == "a -a/f a/usb -a/usb/photo denied(mount_point)"
  expect play("a", Habits { stays_on_disk: true }) == "a -a/f a/usb other_disk"
  expect play("a a/usb", Habits { stays_on_disk: true })
    == "a -a/f a/usb -a/usb/photo other_disk denied(mount_point)"
}

test "the mount table shows mounted files, read-only disks and the kernel's own" {
  make(["a/hosts", "b/sub/f", "c/f"])
  io.save("/mountinfo", concat([
    "1 0 8:1 /x /here/a/hosts rw - ext4 /dev/sda1 rw\n",
    "2 0 8:1 /y /here/b ro - ext4 /dev/sda1 rw\n",
    "3 0 0:1 / /here/c rw - sysfs sysfs rw\n",
  ]))

  expect play("a") == "a a/hosts denied(mount_point)"
  expect play("b/sub") == "b/sub b/sub/f denied(read_only_disk)"
  expect play("c/f") == "?c/f unknown"
}

test "a mount that a later one has covered protects nothing" {
  make(["a/old/f"])
  io.save("/mountinfo", concat([
    "1 0 8:1 / / rw - ext4 /dev/sda1 rw\n",
    "2 1 11:0 / /here/a/old ro - iso9660 /dev/sr0 ro\n",
    "3 1 8:2 / /here/a rw - ext4 /dev/sda2 rw\n",
  ]))

  expect play("a/old") == "-a/old -a/old/f"
}

test "emptying a folder through a second mount puts its contents in doubt" {
  make(["a/", "b/f", "b mode 555"])
  var survey = survey_of("a b")
  [:remove(a), :remove(b)] = survey.targets.map(each => each.aim) else panic("both exist")
  survey.tree.set_contents(a, :same_as(b))
  expect predict(survey).ledger.tally() == ledger.Tally { uncertain: 3 }
}

test "a failing disk makes answers uncertain, and never wrong" {
  make(["a/f", "a/b/g", "a/ro/h", "a/ro mode 555", "real/i", "l -> real"])
  really_removed = ["/here/a/f", "/here/a/b", "/here/a/b/g", "/here/real/i"]
  for survey in surveys_on_failing_disk("a l/") {
    for id, gone in predict(survey).ledger.gone {
      is_removed = really_removed.any(path => path == survey.tree.absolute_path(id))
      expect gone == :maybe or gone == Chance.of(is_removed)
    }
  }
}

test "a folder in a closed one is refused, even if the survey has seen into it another way" {
  make(["a/b/f"])
  var survey = survey_of("a")
  :remove(a) = survey.targets[0].aim else panic("it exists")
  survey.tree.set_access(a, tree.Access { list: :yes, write: :yes, search: :no, is_split: :no })

  prediction = predict(survey)
  expect prediction.ledger.tally() == ledger.Tally { remaining: 3 }
  expect prediction.complains() == :yes
}

test "a target owns up to its doubts, even if the tool would meet no error" {
  make(["a/b/f", "a/g"])
  var survey = survey_of("a", Habits { on_error: :stop })
  b = survey.tree.entries.find_where(entry => entry.name == "b") else panic("it exists")
  survey.tree.set_access(b, tree.Access { list: :maybe, write: :yes, search: :yes, is_split: :no })

  prediction = predict(survey)
  expect prediction.ledger.tally() == ledger.Tally { removed: 1, uncertain: 3 }
  expect prediction.outcomes.map(each => (each.removed.size, each.doubted.size)) == [(1, 3)]
}

// Lists the folders that the last target may try to empty.
fn entered_by_last(typed: Str, habits: Habits = Habits {}) -> Text {
  survey = survey_of(typed, habits)
  outcome = predict(survey).outcomes.last() else panic("a target")
  Set.of(outcome.entered).keys().map(id => survey.tree.entries[id].name).join(" ")
}

test "a target names the folders that it would try to empty" {
  make(["a/b/f", "a/dark/in/", "a/dark mode 300", "a/usb/g", "m -> a", "l -> m/b"])
  Fs.mount("a/usb")
  expect entered_by_last("a") == "a b usb"
  expect entered_by_last("a/dark/in a", Habits { stays_on_disk: true }) == "a b"
  expect entered_by_last("l/") == "b"
  expect entered_by_last("a/b/.", Habits { dots: :empty }) == "b"
  expect entered_by_last(each("l", "a/b/f", "a/b/.", "m l/")) == ""
  expect entered_by_last("missing a", Habits { on_error: :stop }) == ""
}
