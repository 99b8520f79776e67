# Notes

## Open questions
- The spec doesn't say how the removal tool's habits are described. They are options on the command
  line, and with none the tool is taken to be GNU `rm -r`.
- The spec says that a read-only file is judged by its parent. At a terminal, `rm` without `-f` asks
  about such a file first. The survey takes the answer to be yes.
- Does rule 8 have to hold past the limit on open files (see README.md)? There the survey counts no
  further names, and says that it got stuck.
- Is it enough that README.md names what else can protect a file? Append-only entries, and immutable
  ones past the longest path, are called removed and stay. Stet can't read those flags there, so the
  alternative is a part in C, or running `lsattr`. Swap files could be read from /proc/swaps.
- If the targets reach one entry through two mounts of its folder, there's no survey, and the exit
  code is 2. Is that enough? The alternative is to play the removal through both mounts, which needs
  a tree in which one entry has several places, each with its own permissions.

## Rules that must always hold
1. The survey removes and changes nothing.
2. What it calls removed really goes, and what it calls remaining really stays, whatever other targets
   I give. What it can't know, it calls uncertain. If the tool would or might get to where the survey
   loses track of a target's path, there's no survey.
3. A folder disappears only if everything inside it does.
4. A read-only file is judged by its parent's permissions, and never by its own.
5. Every seen entry is counted once, as removed, remaining or uncertain.
6. In the report and in `--list` alike, I'm warned of every file that loses its last name, or else
   that the survey couldn't see them all.
7. The mode changes that it suggests are ones I can make, and they do what it says.
8. Every name that I can list in a folder that the tool would try to empty is counted, once, however
   that folder is reached.
9. A folder is said to be unreadable only if it really can't be listed.

## Other rules
- The seen entries are the targets and all that's found below those that the tool would enter. The
  folders on the way to a target aren't counted, and a refused `.` or `/` isn't looked into.
- The names in a folder that can be listed but not entered are seen, and remain. What's deeper stays
  unseen, so a mode change that opens it comes with the advice to survey again. If it's empty, its
  parent decides whether it goes, and it needs no mode change.
- A folder that can't be read goes only if it's empty, so it's uncertain, unless its link count or a
  target shows that it holds something.
- If a tool stops at its first error, whatever else it could remove in that target is uncertain,
  since that depends on its order.
- Entries in /proc, /sys and the like are uncertain, unless they're refused. So is what the survey
  itself failed to read, and the contents of a folder that the tool would also empty through a second
  mount.
- If a listing fails for a reason other than permissions, such as the limit on open files, the report
  says that the survey failed to list the folder.
- On a disk that ignores case, two spellings are one entry. The exception is a file with several
  names in a folder that can't be listed, where they can't be told from two hard links.
- Only regular files count as data. Sizes are in powers of 1,000.
- Mode changes are suggested only for the user's own folders, and only add the owner's permissions.
  It never suggests opening someone else's folder or clearing a sticky bit, nor opening the way to
  a target that it knows would remove nothing and fail anyway.
- If a folder's path is too long for the kernel, its `chmod` goes down in pieces, by `env -C`.
- A name with a control character or invalid UTF-8 is quoted as `$'…'`, which an old `sh` can't read.
- A mode change can let one target remove a step of a later target's path. The report's totals and
  refusals for after the changes show that.
- Paths are shown with their links resolved: relative below the working folder, and otherwise
  absolute, unless a closed folder is in the way.
- If the working folder has been removed or covered by a mount, or its path has 4,096 bytes or more,
  there's no survey, and the exit code is 2.
