# Reviews

## 2027-01-09, at 03303cd

Two bugs were found. Neither loses data.

### Bug 1: a name such as `-001.exr` is called removed, though `rm` would remove nothing
In an empty folder, make three frames, one with a negative number:

    for f in -001.exr 0000.exr 0001.exr; do echo x > ./$f; done
    before-rm -r *

- **Right answer:** no promise that anything goes. The real `rm -r *` (GNU 9.1) says
  `invalid option -- '0'`, exits with 1 and leaves all three, as does `rm -rf *`. The spec takes the
  paths "exactly as he would type them", and by rules 2 and 10 what's called removed really goes. With
  `-old.exr` in place of `-001.exr`, the program already makes no survey, and exits with 2.
- **What it did:** `3 entries seen: 3 removed, 0 remaining, 0 uncertain.` and
  `The tool would report no error.`, with exit code 0 and no warning. `--list` is wrong too, and `-1`
  and `-.5` are taken for targets in the same way. After `--`, the answer is right.

### Bug 2: minutes of work for hard links whose names differ only in case
A folder has 15,000 textures, each with a lower-case hard link, as one makes for scenes that came from
a disk that ignores case. This was on ext4.

    mkdir tex
    python3 -c 'import os
    for i in range(15000):
        open(f"tex/{i}.JPG", "w").close(); os.link(f"tex/{i}.JPG", f"tex/{i}.jpg")'
    before-rm tex/*

- **Right answer:** the same report within a second or so. `before-rm tex` takes 0.1 s, and the real
  `rm -r tex/*` 0.3 s. With `.jpeg` in place of `.JPG`, the same 30,000 targets take 0.15 s.
- **What it did:** it gave the right totals after 162 s. `before-rm --keep tex tex/*.JPG` took 136 s.
  With 1,000, 2,000 and 4,000 pairs, `tex/*` takes 0.9, 3.4 and 11 s.

### Gaps for the owner to decide
README.md or NOTES.md gives the rule behind each of these. All were seen, and could hurt.
- **The advice unfreezes a kept backup.** After `cp -al a backup; chmod -R a-w a backup`,
  `before-rm --keep backup a` reports no harm and suggests `chmod -R u+w a`. That makes the files in
  backup writable for good, and the report doesn't say so. A line for each folder wouldn't have. It's
  the second open question in NOTES.md.
- **`--keep-ending` gives an all-clear for what it couldn't see.** With scene.blend 100 folders down in
  deep, and `ulimit -n 64`, `before-rm --keep-ending .blend deep` says
  `0 gone, 0 broken, 0 thinned, 0 at risk`, and exits with 3, not 4. The only hint of the danger is the
  general warning about unseen data. It's much the same for a .blend in a folder of mode 000 that the
  advice unlocks, where the only hint is to survey again.
- **Keeping a path doesn't keep the links on it.** If latest is a link to best,
  `before-rm --keep latest/t latest` reports no harm and exits with 0. best/t stays, but the path that
  was typed would no longer work.
- **Append-only entries are called removed,** with exit code 0, where `rm -r` fails. That goes for a
  file with `chattr +a`, and for the contents of such a folder.

### What else was tried
All of this was on the built program, with modes that bind the user, and showed no other bug.
- Odd names and arguments: invalid UTF-8, newlines, `-`, `~`, commas, empty ones and repeated options.
- Pipes, sockets, far dates, 9 EB files, an immutable file in a frozen archive, a `link/` to another
  disk, a full or closed output, and `--list` piped back in.
- Trees 19,000 folders deep, and 50,000 targets, kept links and kept hard links, frozen and not.
- 1,600 surveys of a tree that was being changed. None panicked. A folder that moves meanwhile can be
  reported as "mounted twice", with exit code 2.
- About 9,000 new random trees against real removals, with names that differ only in case and more
  hard links. One failed kept_against_real.py: with `--on-error stop`, `What you keep then:` called an
  entry gone that stayed, since the advice uncovered an error. The report did say to survey again, and
  the second survey was right, so it isn't counted as a bug.

Second mounts and disks that ignore case weren't tried, since the review could make no mounts.
