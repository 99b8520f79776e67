# Before You Remove It

`before-rm` shows what a recursive removal on Linux would do, before you run it. Links, trailing slashes
and read-only folders can make `rm -r` delete more or less than you meant. This program *surveys* the
paths that you would give to `rm`, which it calls *targets*, and tells you what would be refused, what
would remain, which data would be lost and which `chmod` commands would finish the job. It removes and
changes nothing.

## Try it
Build it with `stet release -o out/before-rm`, and put the folder out on your PATH. Run it as the same
user and from the same folder as you would run `rm`.

Try this in an empty folder, as an ordinary user, since modes don't bind root.

    mkdir -p renders/final best
    echo draft > renders/draft.exr
    echo poster > renders/final/poster.png
    echo teapot > best/teapot.png
    ln renders/draft.exr backup.exr
    ln -s best latest
    chmod 555 renders/final
    before-rm -r renders latest/

It prints this report, in which the sizes on disk depend on your file system:

    For a tool that follows link/ into the folder behind it, refuses . and .., protects /,
    enters mounted disks, complains of missing targets and carries on after an error.

    Targets, in order
      1. renders: 1 removed
           refused: renders/final/poster.png: its folder is read-only
      2. latest/: 1 removed
           note: the slash sends the tool through the link, to empty best
           refused: latest: a link isn't removed when it's typed with a slash

    What would remain
      renders/
      └── final/  [mode 555]
          └── poster.png  [its folder is read-only]
      latest -> best  [a link isn't removed when it's typed with a slash]
      best/

    Data losing its last name: 1 file, 7 B (4.1 kB on disk)
           7 B  best/teapot.png

    Data that keeps another name, and frees no space: 1 file, 6 B (4.1 kB on disk)
           6 B  renders/draft.exr, with 1 name elsewhere

    Mode changes to finish the job
      chmod u+w renders/final
      With these: 5 removed, 2 remaining, 0 uncertain.
      Data losing its last name then: 2 files, 14 B (8.2 kB on disk)
      Then refused: latest: a link isn't removed when it's typed with a slash

    7 entries seen: 2 removed, 5 remaining, 0 uncertain.
    The tool would report an error. This survey has changed nothing.

You can paste the `chmod` lines into a shell. A whole read-only tree gets one `chmod -R u+w`, unless that
might fail or change a file that stays, such as a hard link in a backup. The report cuts other long lists
short, and `--all` shows them whole.

## Describe your removal tool
With no options, the tool is GNU `rm -r`. If it would ask before it removes a read-only file, the answer
is taken to be yes.

| Option | The removal tool |
|-|-|
| `-r` | is recursive, which is always assumed. |
| `-f` | says nothing of a target that seems to be missing. |
| `--one-file-system` | keeps out of other disks that are mounted inside a target. |
| `--no-preserve-root` | doesn't refuse `/`. |
| `--trailing-slash follow`, `refuse` or `strip` | given `link/`, empties the folder behind the link, refuses it, or drops the slash and removes the link. |
| `--dots refuse` or `empty` | refuses a target that ends in `.` or `..`, or empties it and then fails to remove it. |
| `--on-error skip` or `stop` | carries on after an error, or gives up. |

As for `rm`, an argument that starts with a dash is an option, unless it follows `--` or is a lone `-`.
An unknown option is an error, so put `./` or `--` before a name such as `-001.exr`.

## Check what you keep
Two options ask whether the removal would harm something that you want to keep. You may repeat them. They
only check, and don't make the tool spare anything.

- `--keep PATH` keeps that entry and all below it, without going through links there. `link` is the link,
  and `link/` is the folder behind it, whatever the tool's habits. It's an error, even with `-f`, if PATH
  is missing or can't be reached or followed.
- `--keep-ending END` does the same for every seen entry whose name ends in exactly END. END may match
  nothing, but can't be empty. If it starts with a dash, write `--keep-ending=-v2`.

In the example, `before-rm --keep latest --keep-ending .exr renders latest/` adds this after the targets:

    What you keep: 1 gone, 0 broken, 1 thinned, 0 at risk
      gone: renders/draft.exr, since target 1 removes renders/draft.exr
      thinned: latest, since target 2 removes best/teapot.png

After all the targets, each kept entry gets the first of these harms that applies:
1. It's `gone` if it's surely removed, even if its data keeps another name.
2. It's `broken` if it's a link that leads somewhere today, and its end or a step on the way surely goes.
3. It's `thinned` if it's a link to a folder, and something below that folder surely goes.
4. It's `at-risk` if one of those may happen, or if the survey can't examine its contents or follow it.

A folder that stays isn't harmed by losing entries. If the suggested mode changes would change the harm,
the report adds `What you keep then:`.

## Use it in a script
`--list` prints only a line for each seen entry, with tabs between the columns. The first is `removed`,
`remaining` or `uncertain`, and the second is the path, quoted for a shell. A file that loses its name has
a third, which is `data-lost`, `data-kept` or `data-uncertain`. Each harmed entry follows, in the order of
the printed paths, as `kept-gone`, `kept-broken`, `kept-thinned` or `kept-at-risk`, a tab and the path.
If the report would warn that more data may be lost, `--list` does so on standard error.

The exit code is 0 if the tool would report no error, 1 if it would, and 3 if it might. It's 4 in place of
those if anything that you keep is harmed or at risk. It's 2 if the survey couldn't be made or printed, and
141 after a closed pipe, as with `| head`.

## Limits
**It can be wrong, or leave something out,** in these cases:
- It doesn't see changes that are made after the survey.
- It doesn't see the append-only flag (`chattr +a`), swap files that are in use, or rules of a security
  module or a file server that apply only to removals. What these protect is wrongly called removed, and
  so is an immutable entry whose path has 4,096 bytes or more. A suggested `chmod -R` fails on such an
  entry or an append-only one, and carries on with the rest.
- For an ordinary user at a terminal, GNU `rm` doesn't go into an immutable folder, so what's called
  removed below one may stay.
- It doesn't know that a capability in a user namespace, as in a rootless container, doesn't cover what
  belongs to someone outside it.
- In a folder that you may list but not enter, it sees the names, which remain, and nothing deeper. If you
  change that folder's mode, survey again.
- It doesn't count what lies deeper than the limit on open files (`ulimit -n`). It says where it got
  stuck, and warns that more data may be lost. If a folder is mounted a second time down there, even
  what's called remaining may go, and so may what you keep.
- On a disk that ignores case, it takes two spellings for two hard links if the file has several names and
  its folder can't be listed. That name is counted twice, and its data may wrongly be called lost or be
  made writable by `chmod -R`.
- `--keep latest/t` keeps that entry, and not the links on the way to it.
- `--keep-ending` matches only what the survey saw, so `0 at risk` says nothing of the rest.
- It doesn't see snapshots, clones or open files, which can keep lost data's space in use.

**It calls the names in someone else's folder uncertain** if the disk fails to give the folder's ACL, if the
survey can open no more files, if the path has 4,096 bytes or more, or if you may write there and neither
the ACL nor the mode says why. That doesn't apply if you have CAP_DAC_OVERRIDE, as root does.

**It makes no survey** if the tool might get to a target that it can't follow. That's a path through a link
in /proc (as /dev/fd/3 is), one of about 4,096 bytes or more once its links are resolved, or one on which
the disk fails. Give that target by another path. Nor does it make one if two targets, or a target and
something that you keep, meet through two mounts of one folder.

Listing a folder or reading a link may update its access time, as `ls` does.

A million entries take about 5 seconds and 750 MB, if they're in the disk cache. Keeping them adds about
200 MB. With a million kept links to them as well, it takes about 9 seconds and 1.3 GB.

## What's proved, and what's only tested
The program surveys the disk, and then works out the removal on that survey. The proofs hold whatever the
survey finds. That the survey matches the disk is only tested.

**These are proved.** `stet prove --list-claims` gives their exact terms. Here a target *reaches* an entry
if its path leads there or to a folder above, and no closed or unreadable folder bars the way, nor another
disk that the tool keeps out of.
- The program only reads files, and runs no other program.
- An entry is called removed only if a target reaches it, and you may enter and write to its folder, with
  both rights from one source. In a sticky folder, you must also own the entry or the folder, or be root.
  The entry's own mode makes no difference. A mount point or an immutable entry is never called removed,
  nor is a name in an immutable folder or on a read-only disk.
- A folder is called removed only if it was listed in full and everything in it is called removed. If
  anything in it remains, so does the folder.
- An entry is called remaining if those permissions are sure to keep it, or if it's sure not to be reached.
  A file, a link or an empty folder is called removed if it could be examined, is on an ordinary disk, and
  is sure to be reached and permitted. The second part leaves out a tool that stops at an error, and a
  target whose path an earlier one may cut.
- Every target that was found is counted, and so is whatever is called removed or uncertain. The totals
  count each seen entry once. This rule and the last have exceptions in a folder that's mounted twice.
- Every regular file that could be examined, and that loses a name or may, is accounted for once. Given a
  correct link count, its data is called lost exactly when all its names are removed. It's called safe
  only if a name is predicted to stay, or if it has one that the survey didn't meet and the tool is
  predicted to go nowhere unseen.
- If the tool may enter a folder that the survey failed to list, it's predicted to go somewhere unseen. If
  it may get to where the survey lost track of a path, there's no report or list.
- Each `chmod` names one of your own folders, and gives that folder only permissions that you lack, or
  have only by CAP_DAC_READ_SEARCH. Whatever would be called removed with all of your folders unlocked is
  reached and permitted after just these changes.
- As far as the survey can tell, a `chmod -R` meets nothing that you can't change. It changes a file's mode
  only if all of that file's names are predicted to go, given a correct link count. It loses no change.
- Given what's kept and where its links lead, each kept entry gets the first harm that applies by the
  predicted fates. One with no warning is predicted to stay, and so is each step of its path if it's a link.

**The rest is only tested.** That includes:
- reading the disk, resolving paths, finding each entry just once, and working out your rights from modes,
  ACLs and capabilities
- the tool's habits, what an earlier target does to a later one, and that a folder goes once it's emptied
- that each mode change is needed, which folders the tool would try to empty, and the figures for after
  the changes
- finding what's kept and where its links lead, and noticing two mounts
- the command line, the exit code and all that's printed, including the reasons, the warnings and the
  `chmod` lines.

`stet test --scripts` runs the tests. The scripts in test/ survey fixed and random trees, follow the advice,
really remove the targets and compare the two. Some need root, and each begins by saying what it checks.
Mounts, disks that ignore case or fail, `--one-file-system` and `--no-preserve-root` are tested only on a
simulated disk. NOTES.md has the rules that must always hold, and the finer ones that aren't given here.
