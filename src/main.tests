// These tests run the real main on a simulated machine.
import server/scenarios { CommandResult, run_command }

fn with_tool(scene: fn()) {
  scenarios.run(main, autostart: false, files: [("a/f", "12345"), ("-old renders", "")], scene)
}

test "each seen entry is listed with its fate" with scenarios {
  with_tool(() => {
    expect run_command("--list -- a '-old renders'") == CommandResult {
      stdout: "removed\ta\nremoved\t'./-old renders'\tdata-lost\nremoved\ta/f\tdata-lost\n",
    }
  })
}

test "targets that overlap list each entry once" with scenarios {
  files = [("r/draft.exr", "b\n"), ("r/final/a.exr", "a\n"), ("r/final/sub/c.exr", "c\n")]
  (top, final) = ("removed\tr\n", "removed\tr/final\n")
  draft = "removed\tr/draft.exr\tdata-lost\n"
  inside = "removed\tr/final/a.exr\tdata-lost\nremoved\tr/final/sub\n"
    + "removed\tr/final/sub/c.exr\tdata-lost\n"

  scenarios.run(main, autostart: false, files: files.map(x => (x.0, x.1.bytes)), () => {
    expect run_command("--list r") == CommandResult { stdout: "{top}{draft}{final}{inside}" }
    expect run_command("--list r/final") == CommandResult { stdout: "{final}{inside}" }
    expect run_command("--list r/final r")
      == CommandResult { stdout: "{top}{final}{inside}{draft}" }
    expect run_command("--list r r/final")
      == CommandResult { exit_code: 1, stdout: "{top}{final}{draft}{inside}" }
  })
}

test "the exit code is 1 if the tool would complain, and 2 for a wrong command line"
    with scenarios {
  with_tool(() => {
    expect run_command("--list a/.") == CommandResult { exit_code: 1, stdout: "remaining\ta\n" }
    expect run_command("--list ''") == CommandResult { exit_code: 1 }
    expect run_command("--list -rf ''") == CommandResult { exit_code: 0 }
    expect run_command("--dots=maybe a").exit_code == 2
    expect run_command("").exit_code == 2
  })
}
