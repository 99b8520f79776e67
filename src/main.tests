// These check the command line and the exit code, by running the whole program.
import server/scenarios { CommandResult, main_host, run_command, write_file }
import ./fixture { with_tree }

const two_files = ["a/f 5", "'-old renders' 0"]

test "the exit code is 1 if the tool would complain, and 2 for a wrong command line"
    with scenarios {
  with_tree(two_files, () => {
    expect run_command("--list a/.") == CommandResult { exit_code: 1, stdout: "remaining\ta\n" }
    expect run_command("--list ''") == CommandResult { exit_code: 1 }
    expect run_command("--list -rf ''") == CommandResult { exit_code: 0 }
    expect run_command("--dots=maybe a").exit_code == 2
    expect run_command("").exit_code == 2
  })
}

test "--one-file-system keeps out of a mounted disk, unless that's a target" with scenarios {
  with_tree(two_files, () => {
    write_file("a/usb/photo", "1")
    main_host().edit_disk(disk => disk.mount("a/usb"))
    outside = "remaining\ta\nremoved\ta/f\tdata-lost\nremaining\ta/usb\n"
    inside = "removed\ta/usb/photo\tdata-lost\n"

    expect run_command("--list a") == CommandResult { exit_code: 1, stdout: "{outside}{inside}" }
    expect run_command("--list --one-file-system a")
      == CommandResult { exit_code: 1, stdout: outside }
    expect run_command("--list --one-file-system a/usb")
      == CommandResult { exit_code: 1, stdout: "remaining\ta/usb\n{inside}" }
    expect run_command("--one-file-system a").stdout
      .contains("refused: a/usb: it's on another disk\n")
  })
}

test "the root is protected, unless --no-preserve-root is given" with scenarios {
  with_tree(two_files, () => {
    expect run_command("--list /") == CommandResult { exit_code: 1, stdout: "remaining\t/\n" }
    expect run_command("/").stdout.contains("refused: /: the tool protects the root folder\n")

    unprotected = run_command("--list --no-preserve-root /")
    lines = unprotected.stdout.lines()
    expect unprotected.exit_code == 1 and lines.first() == "remaining\t/"
    expect lines.has("removed\t/here") and lines.has("removed\ta/f\tdata-lost")
    expect run_command("--no-preserve-root /").stdout.contains("1. /: 7 removed\n")
  })
}

test "each option changes its own habit, and no other" with scenarios {
  (option, usual, changed) = each(
    ("-r -R --recursive --all", "protects /", "protects /"),
    ("-f", "complains of missing", "ignores missing"),
    ("--force", "complains of missing", "ignores missing"),
    ("--one-file-system", "enters mounted disks", "stays on one disk"),
    ("--no-preserve-root", "protects /", "doesn't protect /"),
    ("--trailing-slash refuse", "follows link/ into the folder behind it", "refuses link/"),
    (
      "--trailing-slash strip",
      "follows link/ into the folder behind it",
      "ignores a trailing slash",
    ),
    ("--dots empty", "refuses . and ..", "empties . and .."),
    ("--on-error stop", "carries on after an error", "stops at its first error"),
  )

  with_tree(two_files, () => {
    plain = run_command("a").stdout
    expect plain.contains(usual)
    expect run_command("{option} a") == CommandResult { stdout: plain.replace(usual, changed) }
  })
}

test "there's no survey for a path that can't be kept, or for an empty ending" with scenarios {
  with_tree(["r/draft.exr", "best/t.blend"], () => {
    expect run_command("-rf --keep best --keep bets r") == CommandResult {
      exit_code: 2,
      stderr: "before-rm: can't keep bets: there's no such file or folder\n",
    }

    expect run_command("--keep '' r").stderr.starts_with("before-rm: can't keep '': ")
    result = run_command("--list {each("", "--keep-ending .exr")} --keep-ending '' r")
    expect result.exit_code == 2
      and result.stdout == ""
      and result.stderr.contains("can't be empty")
  })
}

const frames = ["-001.exr", "0000.exr", "0001.exr", "-", "r/fog-001.exr", "r/fog0001.exr"]

test "a name that starts like a negative number is taken for an option, as rm takes it"
    with scenarios {
  (arguments, name) = each(
    ("-r -001.exr 0000.exr 0001.exr", "-001.exr"),
    ("--list -f 0000.exr -.5", "-.5"),
    ("--list --keep r -1 -- r", "-1"),
    ("-001.exr -- -001.exr", "-001.exr"),
    ("'- 1'", "'- 1'"),
  )

  with_tree(frames, () => {
    expect run_command(arguments) == CommandResult {
      exit_code: 2,
      stderr: "before-rm: unknown option {name}. If it's a target, put ./ or -- before it\n",
    }
  })
}

test "it's a target after ./ or --, and it can be an option's value" with scenarios {
  with_tree(frames, () => {
    expect run_command("--list 0000.exr -- -001.exr")
      == CommandResult { stdout: "removed\t0000.exr\tdata-lost\nremoved\t./-001.exr\tdata-lost\n" }
    expect run_command("--list ./-001.exr -")
      == CommandResult { stdout: "removed\t./-001.exr\tdata-lost\nremoved\t./-\tdata-lost\n" }
    expect run_command("--list --keep-ending -001.exr --keep -001.exr r") == CommandResult {
      exit_code: 4,
      stdout: "removed\tr\nremoved\tr/fog-001.exr\tdata-lost\nremoved\tr/fog0001.exr\tdata-lost\n"
        + "kept-gone\tr/fog-001.exr\n",
    }
  })
}
