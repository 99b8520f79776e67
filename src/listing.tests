import server/scenarios { CommandResult, run_command }
import ./fixture { with_tree }

test "each seen entry is listed with its fate" with scenarios {
  with_tree(["a/f", "'-old renders'"], () => {
    expect run_command("--list -- a '-old renders'") == CommandResult {
      stdout: "removed\ta\nremoved\t'./-old renders'\tdata-lost\nremoved\ta/f\tdata-lost\n",
    }
  })
}

test "targets that overlap list each entry once" with scenarios {
  (top, final) = ("removed\tr\n", "removed\tr/final\n")
  draft = "removed\tr/draft.exr\tdata-lost\n"
  inside = "removed\tr/final/a.exr\tdata-lost\nremoved\tr/final/sub\n"
    + "removed\tr/final/sub/c.exr\tdata-lost\n"

  with_tree(["r/draft.exr", "r/final/a.exr", "r/final/sub/c.exr"], () => {
    expect run_command("--list r") == CommandResult { stdout: "{top}{draft}{final}{inside}" }
    expect run_command("--list r/final") == CommandResult { stdout: "{final}{inside}" }
    expect run_command("--list r/final r")
      == CommandResult { stdout: "{top}{final}{inside}{draft}" }
    expect run_command("--list r r/final")
      == CommandResult { exit_code: 1, stdout: "{top}{final}{draft}{inside}" }
  })
}

test "a stripped slash, a path through its own contents and a refused root each show in the list"
    with scenarios {
  with_tree(["r/a.exr", "r/sub/b.exr", "'old work/$1.exr'"], () => {
    expect run_command("--list --trailing-slash strip r/a.exr/")
      == CommandResult { stdout: "removed\tr/a.exr\tdata-lost\n" }
    expect run_command("--list r/sub/../../r") == CommandResult {
      exit_code: 1,
      stdout: "remaining\tr\nremoved\tr/sub\nremoved\tr/a.exr\tdata-lost\nremoved\tr/sub/b.exr\tdata-lost\n",
    }

    expect run_command("--list 'old work' /") == CommandResult {
      exit_code: 1,
      stdout: "remaining\t/\nremoved\t'old work'\nremoved\t'old work/$1.exr'\tdata-lost\n",
    }
  })
}

const scenes = [
  "r/draft.exr", "r/OLD.BLEND", "r/final/a.exr", "r/final/scene.blend", "r/final.txt",
  "best/t.blend",
]

test "the list ends with the kept entries that are gone, and then the exit code is 4"
    with scenarios {
  r_goes = "removed\tr\nremoved\tr/OLD.BLEND\tdata-lost\nremoved\tr/draft.exr\tdata-lost\n"
    + "removed\tr/final\nremoved\tr/final.txt\tdata-lost\nremoved\tr/final/a.exr\tdata-lost\n"
    + "removed\tr/final/scene.blend\tdata-lost\n"

  with_tree(scenes, () => {
    expect run_command("--list --keep best --keep-ending .png r")
      == CommandResult { stdout: r_goes }
    expect run_command("--list --keep r/final/ --keep r/final.txt r") == CommandResult {
      exit_code: 4,
      stdout: "{r_goes}kept-gone\tr/final\nkept-gone\tr/final.txt\nkept-gone\tr/final/a.exr\n"
        + "kept-gone\tr/final/scene.blend\n",
    }

    expect run_command("--list --keep . --keep best/../r/final r/final/a.exr missing")
      == CommandResult {
        exit_code: 4,
        stdout: "removed\tr/final/a.exr\tdata-lost\nkept-gone\tr/final/a.exr\n",
      }

    expect run_command("--list --keep-ending .blend r")
      == CommandResult { exit_code: 4, stdout: "{r_goes}kept-gone\tr/final/scene.blend\n" }
    expect run_command("--list --keep best --on-error stop missing best")
      == CommandResult { exit_code: 1, stdout: "remaining\tbest\nremaining\tbest/t.blend\n" }
    expect run_command("--list --keep best/. --dots empty best/.") == CommandResult {
      exit_code: 4,
      stdout: "remaining\tbest\nremoved\tbest/t.blend\tdata-lost\nkept-gone\tbest/t.blend\n",
    }
  })
}

test "the list's harms are in the order of their printed paths" with scenarios {
  with_tree(["k/a -> ../x", "k/b", "k/c -> .", "k/z!", "k/B/", "k/B mode 000", "x"], () => {
    expect run_command("--list --keep k k/b 'k/z!' x").stdout.ends_with(
      "kept-gone\t'k/z!'\nkept-at-risk\tk/B\nkept-broken\tk/a\nkept-gone\tk/b\nkept-thinned\tk/c\n"
    )
  })
}

test "the list's usual lines are in the survey's order, whatever the order of its harms"
    with scenarios {
  with_tree(["renders/fog/frames/1.exr", "renders/tex/wood.png"], () => {
    expect run_command("--list --keep renders renders/tex/wood.png renders/fog/frames/1.exr")
      == CommandResult {
        exit_code: 4,
        stdout: "removed\trenders/tex/wood.png\tdata-lost\nremoved\trenders/fog/frames/1.exr\tdata-lost\n"
          + "kept-gone\trenders/fog/frames/1.exr\nkept-gone\trenders/tex/wood.png\n",
      }
  })
}
