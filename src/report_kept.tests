import system { Disk, FakeDisk, Fs }
import unix { FileControl, FileInfo }
import ./fixture { kept_beside, make, survey_of }
import ./habits { Habits }
import ./predict { predict }
import ./report

with Fs, Disk, FileInfo, FileControl = FakeDisk.new()

fn report_on(paths: Str, typed: Str, habits: Habits = Habits {}, shows_all: Bool = false) -> Text {
  survey = survey_of(typed, habits)
  kept = kept_beside(survey, paths)
  prediction = predict(survey)
  report.write(survey, prediction, shows_all, harm.judge(kept, prediction))
}

// The section comes right after the habits and the targets.
fn section(report: Str) -> Text { report.split_text("\n\n").list()[2] }

test "the lines go by harm and then by path, and a gone folder stands for its contents" {
  make(["r/b/f", "r/b/sub/g", "r/a", "k/z -> ../r/a", "k/y -> ../m/f", "m -> r/b", "k/t -> .."])
  make(["k/dark/", "k/dark mode 000"])
  expect section(report_on("k r/b r/a", "r m")) == """
    What you keep: 5 gone, 2 broken, 1 thinned, 1 at risk
      gone: r/a, since target 1 removes r/a
      gone: r/b, since target 1 removes r/b
      broken: k/y, since target 2 removes m
      broken: k/z, since target 1 removes r
      thinned: k/t, since target 1 removes r
      at-risk: k/dark, since the survey can't examine its contents
    """
}

test "the section is there even if nothing is harmed" {
  make(["k/f", "x"])
  expect section(report_on("k", "x")) == "What you keep: 0 gone, 0 broken, 0 thinned, 0 at risk"
}

test "a removal is put down to the target that's sure to make it" {
  make(["a/f", "a/ro/g", "a/ro mode 555", "dark/f", "dark mode 300", "l -> dark/f"])
  expect section(report_on("l", "dark dark/f dark")).ends_with("since target 2 removes dark/f")
  expect section(report_on("a/f", "l a", Habits { on_error: :stop }))
    .ends_with("at-risk: a/f, since target 2 may remove a/f")
}

test "each doubt has its reason" {
  make(["ro/a/f", "ro mode 555", "k/to_a -> ../ro/a", "k/to_f -> ../ro/a/f"])
  make(["k/shut/f", "k/shut mode 600", "k/hidden -> shut/f"])
  Fs.list.answer_next(:failed(:too_many))
  expect section(report_on("k", "missing ro/a")) == """
    What you keep: 0 gone, 0 broken, 0 thinned, 5 at risk
      at-risk: k/hidden, since the system won't let the survey follow the link
      at-risk: k/shut, since the survey can't examine its contents
      at-risk: k/shut/f, since the survey can't examine it
      at-risk: k/to_a, since target 2 may remove more from ro/a than was seen
      at-risk: k/to_f, since target 2 may remove ro/a/f
    """
}

test "each harm's lines are cut short by themselves" {
  for n in 10..22 { make(["k/gone/{n}", "k/{n} -> gone/{n}"]) }
  make(["m -> k/gone"])
  lines = section(report_on("k", "m/")).lines().map(line => Text(line))
  expect lines.size == 23 and lines[0] == "What you keep: 12 gone, 12 broken, 0 thinned, 0 at risk"
  expect lines[11] == "  ... and 2 more (--all shows them)" and lines[22] == lines[11]
  expect section(report_on("k", "m/", shows_all: true)).lines().size == 25
}

test "a kept hard link is the name that a file still has, and isn't counted as seen" {
  make(["renders/1.exr", "portfolio/best.exr = renders/1.exr", "way = renders/1.exr"])
  report = report_on("portfolio", each("renders", "renders way/x"))
  expect report.contains("1 B  renders/1.exr, still named portfolio/best.exr\n")
  expect report.contains("\n2 entries seen: 2 removed")
  expect report_on("renders/1.exr", "renders").contains("renders/1.exr, with 2 names elsewhere\n")
}

test "it makes the data safe beside a folder that the survey failed to list, unless it's in there" {
  make(["a/f", "unseen/g = a/f", "k/h = a/f", "other"])
  (kept, is_safe) = each(("k", true), ("unseen/g", false), ("other", false))
  Fs.list.answer_next(:failed(:too_many))
  report = report_on(kept, "unseen a")
  expect report.contains("a/f, still named k/h\n") == is_safe
  expect report.contains("Data that may lose its last name: 1 file") == not is_safe
}

// Returns what the advice says of what's kept.
fn harm_then(report: Str) -> Text {
  rest = report.cut_text("  What you keep then: ").1 else return ""
  lines = rest.lines()
  end = lines[1..].find_where(line => not line.starts_with("    ")) else panic("the totals follow")
  lines[..end + 1].join("\n")
}

test "the advice names each entry whose harm it would change, and no other" {
  make(["r/draft", "r/ro/sub/f", "r/ro/g", "r/ro/sub mode 555", "r/ro mode 555", "k/f"])
  make(["k/same -> ../r/draft", "k/to_g -> ../r/ro/g", "k/to_r -> ../r"])
  expect harm_then(report_on("k r/ro/sub", "r")) == """
    2 gone, 3 broken, 0 thinned, 0 at risk
        gone: r/ro/sub, since target 1 removes r/ro/sub
        broken: k/to_g, since target 1 removes r
        broken: k/to_r, since target 1 removes r
    """

  expect not report_on("k/f k/same r/draft", "r").contains("What you keep then")
}

test "a change can spare an entry, by cutting a later target's path" {
  make(["ro/l -> ../k", "ro mode 555", "k/f"])
  expect harm_then(report_on("k", "ro/l ro/l/f"))
    == "0 gone, 0 broken, 0 thinned, 0 at risk\n    unharmed: k/f"
}

test "opening a folder puts what's kept in it at risk, and the data that has a name there" {
  make(["dark/f", "dark mode 300", "g = dark/f"])
  report = report_on("dark/f", "g dark")
  expect report.contains("g, still named dark/f\n")
  expect report.contains("Data that may lose its last name then: 1 file")
  expect harm_then(report).ends_with("at-risk: dark/f, since target 2 may remove dark/f")
}

test "nothing is safe once the changes take the tool where the survey couldn't follow" {
  make(["k/f", "first", "last", "shut/l -> ../k", "shut mode 600", "m -> shut/../k"])
  expect harm_then(report_on("k/f first last", "first {each("shut/l/", "m/")} last")) == """
    1 gone, 0 broken, 0 thinned, 2 at risk
        at-risk: k/f, since the survey can't follow target 2 to its end
        at-risk: last, since the survey can't follow target 2 to its end
    """
}
