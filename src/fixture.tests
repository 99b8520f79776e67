// What the tests share: they build a tree on the fake disk, whose working folder is /here, and
// survey it or run the whole program on it.
import file_details
import io
import shlex
import system { Disk, FakeDisk, Fs }
import unix { FileControl, FileInfo }
import server/scenarios
import ./habits { Habits }
import ./keeping { Kept }
import ./machine { Machine }
import ./main
import ./mounts
import ./permission { User }
import ./resolve { take_survey }
import ./survey { Survey }

with Fs, Disk, FileInfo, FileControl = FakeDisk.new()

// The fake disk's user, who is bound by modes. The mounts are those in /mountinfo, if a test has
// written it.
pub fn fake_machine() -> Machine {
  known = if io.exists("/mountinfo") { mounts.parse(io.read("/mountinfo")) } else { none }
  Machine { working_path: "/here", user: User { id: 0 }, mounts: known }
}

// Each line makes or changes one entry, whose name may be quoted as in a shell:
//
//   a/b/        a folder, with those above it
//   a/f 12      a file of 12 bytes, or of 1 with no number
//   l -> a      a symbolic link
//   g = a/f     a hard link
//   a mode 555  a new mode
pub fn make(lines: [Str]) {
  for line in lines {
    parts = words(line)
    path = system.any_path(parts[0])
    if parts[0].cut_last('/') is (above, some(_))
        and not above.is_empty()
        and parts.get(1) != "mode" {
      io.make_folders(system.any_path(above))
    }

    match parts[1..] {
      ["->", target] => file_details.make_symlink(system.any_path(target), path)
      ["=", other] => file_details.make_hard_link(system.any_path(other), path)
      ["mode", digits] => file_details.chmod(path, digits.parse_digits(8) else panic("a mode"))
      [size] => io.save(path, "x".repeat(size.to_int() else panic("a size")))
      else => if not line.ends_with("/") { io.save(path, "x") }
    }
  }
}

// Makes a tree from such lines, and plays a scene in which `run_command` runs the program.
pub fn with_tree(lines: [Str], scene: fn(), program: concurrent fn() -> u8 = main.main) {
  scenarios.run(program, autostart: false, () => {
    make(lines)
    scene()
  })
}

// The targets are typed as in a shell, and so are the paths and endings below.
pub fn survey_of(typed: Str, habits: Habits = Habits {}) -> Survey {
  take_survey(fake_machine(), habits, words(typed))
}

pub fn kept_beside(survey: Survey, paths: Str, endings: Str = "") -> Kept {
  keeping.find(fake_machine(), survey, words(paths), words(endings))
}

// Returns a survey for each call to the disk, with that call failing, and last one with none
// failing.
pub fn surveys_on_failing_disk(typed: Str) -> List<Survey> {
  machine = fake_machine()
  with_each_call_failing(
    calls => replace(edit Fs.failing_calls, calls),
    () => take_survey(machine, Habits {}, words(typed)),
  )
}

// Fails the first call of a run, then the second call of another, and so on. It stops only when a
// run has ended before its failure, so every call is tried. `swap_failures` sets the disk's
// `failing_calls`, and returns those that hadn't come yet.
pub fn with_each_call_failing<T>(
  swap_failures: fn(List<Int>) -> List<Int>,
  run: fn() -> T,
) -> List<T> {
  var results = List<T>()
  loop {
    _ = swap_failures([results.size])
    results.push(run())
    if not swap_failures([]).is_empty() { break }
  }

  expect results.size > 1
  results
}

fn words(line: Str) -> List<Text> { shlex.split(line) else panic("the quotes are closed") }
