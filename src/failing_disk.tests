// These run the whole program while one call to the disk fails, for each call in turn.
import server/scenarios { CommandResult, main_host, run_command }
import ./fixture { with_each_call_failing, with_tree }

// Returns a result for each call to the disk, with that call failing, and last one with none
// failing.
fn runs_on_failing_disk(arguments: Str) -> List<CommandResult> {
  with_each_call_failing(swap_failures, () => run_command(arguments))
}

fn swap_failures(calls: List<Int>) -> List<Int> {
  var left = List<Int>()
  main_host().edit_disk(disk => { left = replace(edit disk.failing_calls, calls) })
  left
}

const links = ["x/f", "x/sub/g", "y/twin = x/f", "l -> x"]

// The truth is what's listed while the disk works, which test/against_real.py checks.
test "whichever call to the disk fails, a sure fate is right or there's no survey" with scenarios {
  typed = each("x/. x", "l l/", "l/ l/sub", "x/. y/../l/", "--on-error stop y l/f x")
  with_tree(links, () => {
    removed = run_command("--list {typed}").stdout
      .lines()
      .filter_map(line => line.strip_prefix("removed\t"))
      .map(rest => Text(rest.cut('\t').0))

    results = runs_on_failing_disk("--list {typed}")
    expect results.size > 21
    for result in results {
      expect result.exit_code != 2 or result.stdout == ""
      for line in result.stdout.lines() {
        [fate, path, ..] = line.split('\t').list() else panic("a line has a fate and a path")
        expect fate == "uncertain" or (fate == "removed") == removed.has(Text(path))
      }
    }
  })
}

const more_data = "More data may be lost, since the tool may go where the survey couldn't see.\n"

test "whichever call to the disk fails, the list names each lost file or warns as the report does"
    with scenarios {
  typed = each("x y", "y l/", "x/sub/g x", "--on-error stop y x")
  with_tree(links, () => {
    lost = run_command("--list {typed}").stdout
      .lines()
      .filter_map(line => line.strip_prefix("removed\t")?.strip_suffix("\tdata-lost"))
      .map(path => Text(path))

    (lists, reports) = (runs_on_failing_disk("--list {typed}"), runs_on_failing_disk(typed))
    expect lists.size == reports.size  // They make the same calls.

    var warnings = 0
    for failing_call, list in lists {
      report = reports[failing_call]
      expect list.exit_code == report.exit_code
      if list.exit_code == 2 { continue }

      if report.stdout.contains(more_data) {
        warnings += 1
        expect list.stderr == more_data
      } else {
        expect list.stderr == ""
        for path in lost {
          expect ["lost", "uncertain"].any(fate => list.stdout.contains("\t{path}\tdata-{fate}\n"))
        }
      }
    }

    expect warnings > 0 and not lost.is_empty()
  })
}

// Returns the harm to each path, from a list.
fn harms_in(list: Str) -> Map<Text, Text> {
  var harms = Map<Text, Text>()
  for line in list.lines() {
    if line.strip_prefix("kept-")?.cut('\t') is some((kind, some(path))) { harms[path] = kind }
  }

  harms
}

// The truth is what's listed while the disk works, which test/kept_against_real.py checks.
test "whichever call to the disk fails, no harm is hidden or made up, and keeping changes no fate"
    with scenarios {
  typed = each("x", "l k/f", "l/sub/g", "--on-error stop missing x")
  layout = ["x/f", "x/sub/g", "l -> x", "k/f", "k/in/to_f -> ../../l/f", "k/to_x -> ../x"]
  with_tree(layout, () => {
    arguments = "--list --keep k --keep x/sub/g {typed}"
    truth = harms_in(run_command(arguments).stdout)

    (results, plains) = (runs_on_failing_disk(arguments), runs_on_failing_disk("--list {typed}"))
    expect results.size > 51

    for failing_call, result in results {
      // Keeping makes more calls, and the plain survey has ended before those.
      plain = plains[min(failing_call, plains.size - 1)]
      if result.exit_code == 2 {
        expect result.stdout == ""
          and (plain.exit_code == 2 or result.stderr.contains("can't keep"))
        continue
      }

      harms = harms_in(result.stdout)
      expect result.stdout.cut_text("kept-").0 == plain.stdout
      expect result.exit_code == if harms.is_empty() { plain.exit_code } else { 4 }
      expect harms.all(
        (path, said) => said == "at-risk"
          or truth.get(path) == said
          or (said == "thinned" and truth.get(path) == "broken")
      )
      for path in truth.keys() {
        expect harms.any(
          (top, said) => top == path or (said == "at-risk" and path.starts_with("{top}/"))
        )
      }
    }
  })
}
