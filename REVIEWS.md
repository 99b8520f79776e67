# Reviews

## 2027-01-09, at 03303cd

Two bugs were found. Neither loses data.

### Bug 1: a name such as `-001.exr` is called removed, though `rm` would remove nothing
In an empty folder, make three frames, one with a negative number:

    for f in -001.exr 0000.exr 0001.exr; do echo x > ./$f; done
    before-rm -r *

- **Right answer:** no promise that anything goes. The real `rm -r *` (GNU 9.1) says
  `invalid option -- '0'`, exits with 1 and leaves all three, as does `rm -rf *`. The spec takes the
  paths "exactly as he would type them", and by rules 2 and 10 what's called removed really goes. With
  `-old.exr` in place of `-001.exr`, the program already makes no survey, and exits with 2.
- **What it did:** `3 entries seen: 3 removed, 0 remaining, 0 uncertain.` and
  `The tool would report no error.`, with exit code 0 and no warning. `--list` is wrong too, and `-1`
  and `-.5` are taken for targets in the same way. After `--`, the answer is right.

### Bug 2: minutes of work for hard links whose names differ only in case
A folder has 15,000 textures, each with a lower-case hard link, as one makes for scenes that came from
a disk that ignores case. This was on ext4.

    mkdir tex
    python3 -c 'import os
    for i in range(15000):
        open(f"tex/{i}.JPG", "w").close(); os.link(f"tex/{i}.JPG", f"tex/{i}.jpg")'
    before-rm tex/*

- **Right answer:** the same report within a second or so. `before-rm tex` takes 0.1 s, and the real
  `rm -r tex/*` 0.3 s. With `.jpeg` in place of `.JPG`, the same 30,000 targets take 0.15 s.
- **What it did:** it gave the right totals after 162 s. `before-rm --keep tex tex/*.JPG` took 136 s.
  With 1,000, 2,000 and 4,000 pairs, `tex/*` takes 0.9, 3.4 and 11 s.

### Gaps for the owner to decide
README.md or NOTES.md gives the rule behind each of these. All were seen, and could hurt.
- **The advice unfreezes a kept backup.** After `cp -al a backup; chmod -R a-w a backup`,
  `before-rm --keep backup a` reports no harm and suggests `chmod -R u+w a`. That makes the files in
  backup writable for good, and the report doesn't say so. A line for each folder wouldn't have. It's
  the second open question in NOTES.md.
- **`--keep-ending` gives an all-clear for what it couldn't see.** With scene.blend 100 folders down in
  deep, and `ulimit -n 64`, `before-rm --keep-ending .blend deep` says
  `0 gone, 0 broken, 0 thinned, 0 at risk`, and exits with 3, not 4. The only hint of the danger is the
  general warning about unseen data. It's much the same for a .blend in a folder of mode 000 that the
  advice unlocks, where the only hint is to survey again.
- **Keeping a path doesn't keep the links on it.** If latest is a link to best,
  `before-rm --keep latest/t latest` reports no harm and exits with 0. best/t stays, but the path that
  was typed would no longer work.
- **Append-only entries are called removed,** with exit code 0, where `rm -r` fails. That goes for a
  file with `chattr +a`, and for the contents of such a folder.

### What else was tried
All of this was on the built program, with modes that bind the user, and showed no other bug.
- Odd names and arguments: invalid UTF-8, newlines, `-`, `~`, commas, empty ones and repeated options.
- Pipes, sockets, far dates, 9 EB files, an immutable file in a frozen archive, a `link/` to another
  disk, a full or closed output, and `--list` piped back in.
- Trees 19,000 folders deep, and 50,000 targets, kept links and kept hard links, frozen and not.
- 1,600 surveys of a tree that was being changed. None panicked. A folder that moves meanwhile can be
  reported as "mounted twice", with exit code 2.
- About 9,000 new random trees against real removals, with names that differ only in case and more
  hard links. One failed kept_against_real.py: with `--on-error stop`, `What you keep then:` called an
  entry gone that stayed, since the advice uncovered an error. The report did say to survey again, and
  the second survey was right, so it isn't counted as a bug.

Second mounts and disks that ignore case weren't tried, since the review could make no mounts.

## 2027-01-09, at 08df26c

The code is the same as in the review above, so its bugs and gaps still stand. Two more bugs were found.
Both need an unusual setup.

### Bug 3: in a shared folder with an ACL, what `rm` can't remove is called removed
The folder is someone else's. One of my groups has `r-x` on it, and an ACL gives one of my groups `rw-`,
as after `setfacl -m g:render:rw shared`. Here they're the same group. Set it up as root, and then run
`before-rm` and `rm` under `setpriv --bounding-set=-all --inh-caps=-all`, as the tests do.

    mkdir shared best
    echo x > shared/1.exr; echo x > best/teapot.png; ln -s ../best shared/latest
    chown 4242:$(id -g) shared
    python3 -c 'import os, struct
    acl = [(1, 7, -1), (4, 5, -1), (8, 6, os.getgid()), (16, 7, -1), (32, 5, -1)]
    os.setxattr("shared", "system.posix_acl_access",
                struct.pack("<I", 2) + b"".join(struct.pack("<HHi", *e) for e in acl))'
    before-rm shared/*

- **Right answer:** 2 remaining and exit code 1, or else uncertain. The real `rm -r shared/*` says
  `Permission denied` for both, and removes nothing. By rule 2 what's called removed really goes, and
  README.md doesn't name ACLs among what the survey can't see.
- **What it did:** `2 entries seen: 2 removed, 0 remaining, 0 uncertain.` and
  `The tool would report no error.`, with exit code 0.
- **It can hide lost data,** against rules 6 and 11. `before-rm --keep best shared/latest shared/latest/`
  says `0 gone, 0 broken, 0 thinned, 0 at risk` and `Data losing its last name: none`, and draws
  best/teapot.png as remaining. The real `rm -r shared/latest shared/latest/` deletes it.
- **It also happens without an ACL,** to a user who has only CAP_DAC_READ_SEARCH
  (`--bounding-set=-all,+dac_read_search`). A folder of mode 644 with a file in it is called removed, and
  `rm -r` fails. At mode 444 the advice is `chmod u+w`, with `2 removed`, and `rm -r` fails after it too.

### Bug 4: minutes of work for a deep tree whose folders are called `dev`
A script that has run away leaves dev/dev/dev/…, 12,000 folders deep. The hard limit on open files was
20,000. A soft limit of 1,024 makes no difference.

    python3 -c 'import os
    for _ in range(12000): os.mkdir("dev"); os.chdir("dev")'
    before-rm dev

- **Right answer:** the same report within a few seconds. With `abc` in place of `dev` it takes 1.7 s,
  and the real `rm -r dev` takes 0.6 s.
- **What it did:** it gave the right totals after 137 s. At depths of 3,000 and 6,000 it takes 2.4 and
  17 s, so eight times as long for twice the depth. At 3,000, `sys` and `proc` are slow as well.

### A gap for the owner to decide
- **At a terminal, `rm -r` doesn't go into an immutable folder.** With im/sub/f and `chattr +i im`,
  `before-rm im` calls im/sub/f removed, and its data lost. That's right for root, and in a script. For an
  ordinary user at a terminal, GNU `rm` 9.1 gives up at im, and the file stays. README.md says only that
  prompts are taken as answered yes. The review couldn't change user, so this was seen with a preloaded
  `geteuid` that made `rm` take itself for an ordinary user.

### What else was tried
All of this was on the built program, and showed no other bug.
- 1,500 random trees against real removals for each of these: ACLs with a named user, immutable files and
  folders, some of root's capabilities without the rest, `rm` prompting as at a terminal (with and without
  immutable entries), and a limit of 4 to 10 open files. They included keeping, and all but the last
  included following the advice.
- On 1,500 more, each target's count and reasons against `rm -rv`. The counts agree. In 22 targets the
  number of refusals isn't that of `rm`'s errors. In the five that were read, the report adds a refusal
  of the target itself, which `rm` doesn't try once something inside has failed.
- Names with every Unicode character and every byte, as folders, files, kept links and in the advice.
  The short ones were also tried as targets and as the working folder.
- Misspelled, joined and repeated options. `--preserve-root` is rejected with the hint
  `Did you mean --no-preserve-root?`, which is its opposite.
- Surveys, with no removal, of real mounts: /dev with `--one-file-system`, a mount point, and /sys.
- A frozen million entries (3.5 s, 690 MB), and 1,000 `link/` targets that lead to one frozen folder of
  100,000 files (7 s, 1.2 GB).

Second mounts and disks that ignore case still weren't tried, since the review could make no mounts.
