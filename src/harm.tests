import system { Disk, FakeDisk, Fs }
import unix { FileControl, FileInfo }
import ./fixture { kept_beside, make, survey_of }
import ./habits { Habits }
import ./predict { predict }

with Fs, Disk, FileInfo, FileControl = FakeDisk.new()

fn harm_to(paths: Str, typed: Str, habits: Habits = Habits {}) -> Text {
  survey = survey_of(typed, habits)
  kept = kept_beside(survey, paths)
  var lines = List<Text>()
  for id, finding in judge(kept, predict(survey)).findings {
    if finding is some(found) { lines.push("{found.harm.label} {kept.path_of(id)}") }
  }

  lines.sorted().join(", ")
}

test "a name is gone even if its data stays, and a folder that stays isn't harmed" {
  make(["a/f", "a/sub/g", "copy = a/f"])
  expect harm_to("a copy", "a/f a/sub") == "gone a/f, gone a/sub, gone a/sub/g"
  expect harm_to("a", "copy missing a/.") == ""
}

test "a link is broken by the loss of any step, and one that leads nowhere only by its own" {
  make(["a/f", "empty/", "m -> a", "k/l -> ../empty/../m/f", "k/dead -> ../empty/../m/nothing"])
  expect harm_to("k", each("a", "a/f", "m", "m/", "empty")) == "broken k/l"
  expect harm_to("k", "k/dead a") == "broken k/l, gone k/dead"
  expect harm_to("k/l", "a k") == "gone k/l"
}

test "a link to a folder is thinned by a loss at any depth, but not by one behind another link" {
  make(["a/b/c/f", "a/out -> ../g", "g", "l -> a", "a/self -> ."])
  expect harm_to("l a/self", each("a/b/c/f", "a/b", "a/out")) == "thinned a/self, thinned l"
  expect harm_to("l", "g") == "" and harm_to("l", "a") == "broken l"
}

test "what may happen is a risk, unless something else is sure" {
  make(["a/f", "a/ro/g", "a/ro mode 555", "a/h", "to_f -> a/f", "to_a -> a", "to_g -> a/ro/g"])
  stops = Habits { on_error: :stop }
  expect harm_to("a/f to_f to_a to_g", "a", stops) == "at-risk a/f, at-risk to_a, at-risk to_f"
  expect harm_to("to_a", "a/h a", stops) == "thinned to_a"
  expect harm_to("a to_f to_a", "missing a", stops) == ""
}

test "what can't be examined or followed is at risk, whatever the targets are" {
  make(["k/dark/", "k/dark mode 300", "k/shut/f", "k/shut mode 600", "k/l -> shut/f", "x"])
  make(["k/bare/", "k/bare mode 600", "to_dark -> k/dark"])
  expect harm_to("k to_dark", "x")
    == "at-risk k/dark, at-risk k/l, at-risk k/shut, at-risk k/shut/f"
}

test "an entry stays in a folder that the tool can't list" {
  make(["dark/f", "dark mode 300"])
  expect harm_to("dark/f", "dark") == "" and harm_to("dark/f", "dark dark/f") == "gone dark/f"
}

test "it's at risk in one that only the survey failed to list, and so is a link to that" {
  make(["ro/a/b/f", "ro mode 555", "to_a -> ro/a", "to_f -> ro/a/b/f"])
  Fs.list.answer_next(:failed(:too_many))
  expect harm_to("ro/a/b to_a to_f", "ro/a")
    == "at-risk ro/a/b, at-risk ro/a/b/f, at-risk to_a, at-risk to_f"

  Fs.list.answer_next(:failed(:too_many))
  expect harm_to("to_a", "ro/a") == "at-risk to_a"
}

test "so is an entry that came after its folder was listed" {
  make(["a/"])
  survey = survey_of("a")
  make(["a/new"])
  kept = kept_beside(survey, "a/new")
  expect judge(kept, predict(survey)).findings.last() is some(some(Finding { harm: :at_risk, .. }))
}

test "another spelling of a name doesn't hide its removal, on a disk that ignores case" {
  Fs.ignores_case = true
  make(["a/f", "a/g = a/f", "l -> A/F", "dark/f = a/f", "dark/g = a/f", "dark mode 300"])
  expect harm_to("A/F A/G l", "a/f") == "broken l, gone a/f"
  expect harm_to("dark/F dark/G", "dark/f") == "at-risk dark/F"
}

test "elsewhere, such names are two hard links" {
  make(["f", "F = f"])
  expect harm_to(".", "f") == "gone f" and harm_to("F", "f") == ""
}
