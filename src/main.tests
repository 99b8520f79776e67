// These tests run the real main on a simulated machine.
import server/scenarios { CommandResult, run_command }

fn with_tool(scene: fn()) {
  scenarios.run(main, autostart: false, files: [("a/f", "12345"), ("-old renders", "")], scene)
}

test "each seen entry is listed with its fate" with scenarios {
  with_tool(() => {
    expect run_command("--list -- a '-old renders'") == CommandResult {
      stdout: "removed\ta\nremoved\t'./-old renders'\tdata-lost\nremoved\ta/f\tdata-lost\n",
    }
  })
}

test "the exit code is 1 if the tool would complain, and 2 for a wrong command line"
    with scenarios {
  with_tool(() => {
    expect run_command("--list a/.") == CommandResult { exit_code: 1, stdout: "remaining\ta\n" }
    expect run_command("--list ''") == CommandResult { exit_code: 1 }
    expect run_command("--list -rf ''") == CommandResult { exit_code: 0 }
    expect run_command("--dots=maybe a").exit_code == 2
    expect run_command("").exit_code == 2
  })
}
