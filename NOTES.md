# Notes

## Open questions
- Should all `chmod` lines go down one branch at a time? The ticket's backup case has a/fog/frames before
  a/tex, which the survey's order doesn't. So the lines that take the place of a `chmod -R` by rule 15
  go in that order, where it would have stood. All others keep the survey's order.
- Is a folder a "file" in rule 15? It's taken not to be, since unlocking folders is what the advice is
  for. So `chmod -R` may add `u+w` to an empty folder that then stays. Pipes, sockets and devices count.

## Rules that must always hold
1. The survey removes and changes nothing. It has no part in C, and runs no other program.
2. What it calls removed really goes, and what it calls remaining really stays, whatever other targets
   I give. What it can't know, it calls uncertain. If the tool would or might get to where the survey
   loses track of a target's path, there's no survey. For what else can protect a file, such as the
   append-only flag, it's enough that README.md names it. For a second mount that lies deeper than the
   limit on open files, a warning is enough, here and in rule 11. Both rules also hold where an ACL or a
   capability decides.
3. A folder disappears only if everything inside it does.
4. A read-only file is judged by its parent's permissions, and never by its own. A prompt about it is
   taken as answered yes.
5. Every seen entry is counted once, as removed, remaining or uncertain. On a disk that ignores case,
   two spellings are one entry, except for a hard link in a folder that can't be listed. If the targets
   reach one entry through two mounts of its folder, there's no survey, and the exit code is 2.
6. In the report and in `--list` alike, I'm warned of every file that loses its last name, or else
   that the survey couldn't see them all.
7. The mode changes that it suggests are ones I can make, and they do what it says.
8. Every name that I can list in a folder that the tool would try to empty is counted, once, however
   that folder is reached. This stops at the limit on open files, where I'm warned.
9. A folder is said to be unreadable only if it really can't be listed.
10. The tool's habits are options on the command line, and with none it's GNU `rm -r`.
11. Whatever I keep that isn't called harmed or at risk is still there afterwards, and if it's a link,
    leads where it did. If something kept and a target meet through two mounts, there's no survey.
12. What's called gone, broken or thinned really is.
13. Keeping never changes which entries are seen, their order or their fates, nor the mode changes
    that are suggested.
14. `chmod -R` never makes the advice longer than a line for each folder would. It changes only the
    `chmod` lines, and not the rest of the report, `--list` or the exit code.
15. Following the advice never changes the mode of a file that's still there afterwards, by any name.
16. Nothing that `rm` would take for an option is surveyed as a target.

## Other rules
- The seen entries are the targets and all that's found below those that the tool would enter. The
  folders on the way to a target aren't counted, and a refused `.` or `/` isn't looked into.
- The names in a folder that can be listed but not entered are seen, and remain. What's deeper stays
  unseen, so a mode change that opens it comes with the advice to survey again. If it's empty, its
  parent decides whether it goes, and it needs no mode change.
- A folder that can't be read goes only if it's empty, so it's uncertain, unless its link count or a
  target shows that it holds something.
- If a tool stops at its first error, whatever else it could remove in that target is uncertain,
  since that depends on its order.
- Entries in /proc, /sys and the like are uncertain, unless they're refused. So is what the survey
  itself failed to read, and the contents of a folder that the tool would also empty through a second
  mount.
- If a listing fails for a reason other than permissions, such as the limit on open files, the report
  says that the survey failed to list the folder.
- The tool counts as sure not to get to a target only if one earlier target is sure to stop it, or
  to remove a step of the way. If it's uncertain which of the two happens, it might get there.
- If the targets also reach an entry through two mounts, that message is given in place of the one
  about a target that can't be followed.
- `--list` prints its warning about unseen data before the list, so `| head` doesn't lose it.
- Only regular files count as data. Sizes are in powers of 1,000.
- Each `chmod` names one of the user's own folders, and only adds the owner's permissions. It never
  suggests opening someone else's folder or clearing a sticky bit, nor opening the way to a target
  that it knows would remove nothing and fail anyway.
- A user who gets into their folder only by CAP_DAC_READ_SEARCH is told to add `u+x` just if a name has
  to go from it. That uncovers nothing, so it comes with no advice to survey again.
- A change that gets a stopping tool past an error is suggested even if the next target stops it anyway.
- One `chmod -R u+w FOLDER` stands for the lines of FOLDER and all below it, if the tool would try to
  empty FOLDER, its own change is exactly `u+w`, and there are changes below it, all exactly `u+w`.
  The topmost such folders are used, and each line stands where its folder's own would.
- For that, the tool would try to empty a folder if it may get into it once the changes are made. So a
  target doesn't count if it's refused, or if the tool is sure to have stopped or lost the way by then.
- By rule 7, a folder gets no `chmod -R` if it holds something that the user can't change (someone
  else's, immutable, or on a read-only or virtual disk), or that the survey couldn't list or examine
  or kept out of. Links don't count, since `chmod -R` skips them. The folders inside may still get one.
- By rule 15, it gets none if it holds a file that may keep a name, and that lacks `u+w` or would lose
  its set-group-ID bit. If the changes may take the tool to a target that couldn't be followed, a later
  one counts as sure to remove a name only if its path has no link or detour, and the tool carries on
  after an error.
- If a folder's path is too long for the kernel, its `chmod` goes down in pieces, by `env -C`.
- A name with a control character or invalid UTF-8 is quoted as `$'…'`, which an old `sh` can't read.
- A mode change can let one target remove a step of a later target's path. The report's totals and
  refusals for after the changes show that.
- Paths are shown with their links resolved: relative below the working folder, and otherwise
  absolute, unless a closed folder is in the way.
- If the working folder has been removed or covered by a mount, or its path has 4,096 bytes or more,
  there's no survey, and the exit code is 2.
- The `kept-` lines of `--list` go by path alone, whatever their harm.
- A kept link that runs through a closed folder is at risk, and isn't "known to lead nowhere".
- A broken link's cause is the first removed step along its path, whichever target comes first.
- A kept folder that can be listed but not entered is at risk, and so is each name in it.
- A kept entry that the targets' survey didn't meet is at risk, and never gone, if the tool may get
  into the folder that hides it. If the tool can't list that folder either, the entry stays.
- A kept link is judged by the fates that are shown, so it's at risk if it runs through an uncertain
  folder, even one that must hold what the link leads to.
- If the mode changes would take the tool to a target that can't be followed, all that's kept is at
  risk then, unless an earlier target is sure to harm it.
- Under `What you keep then:`, an entry that would no longer be harmed is `unharmed`. There too, a gone
  folder's line stands for its contents, and long lists are cut short.
- An argument such as `-1` is rejected once the rest of the command line is read, so `--help` or another
  mistake in it comes first.
- After the command line, a PATH that can't be kept is reported before any other reason for making no
  survey.
- If several of a file's names stay, `still named` gives a kept one.
- On a disk that ignores case, an ending is matched with the name as its folder lists it, or as it was
  typed if the folder can't be listed. In such a folder, a kept hard link whose name differs only in
  case from one that goes is at risk, on any disk.
