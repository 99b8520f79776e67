# Notes

## Rules that must always hold
1. The survey removes and changes nothing. It has no part in C, and runs no other program.
2. What it calls removed really goes, and what it calls remaining really stays, whatever the other
   targets are, and whether a mode, an ACL or a capability decides. What it can't know, it calls
   uncertain. If the tool would or might get to where the survey loses track of a target's path, there's
   no survey. For what else can protect a file, such as the append-only flag, it's enough that README.md
   names it.
3. A folder disappears only if everything inside it does.
4. A read-only file is judged by its parent's permissions, and never by its own. A prompt about it is
   taken as answered yes.
5. Every name that I can list in a folder that the tool would try to empty is seen, however that folder
   is reached. Every seen entry is counted once, as removed, remaining or uncertain. On a disk that
   ignores case, two spellings are one entry, except for a hard link in a folder that can't be listed.
6. In the report and in `--list` alike, I'm warned of every file that loses its last name, or else
   that the survey couldn't see them all.
7. A folder is said to be unreadable only if it really can't be listed.
8. The tool's habits are options on the command line, and with none it's GNU `rm -r`. Nothing that `rm`
   would take for an option is surveyed as a target.
9. The suggested mode changes are ones I can make, and they do what the report says. `chmod -R` never
   makes them longer than a line for each folder would.
10. Following the advice never changes the mode of a file that's still there afterwards, by any name.
    Pipes, sockets and devices are files here. A folder isn't, so `chmod -R` may add `u+w` to an empty
    folder that stays.
11. What's called gone, broken or thinned really is. Whatever I keep that isn't called harmed or at risk
    is still there afterwards, and if it's a link, leads where it did.
12. Keeping never changes which entries are seen, their order or their fates, nor the mode changes
    that are suggested.
13. There's no survey if the targets reach one entry through two mounts of its folder, or if a target
    and something kept meet in that way.

For what lies deeper than the limit on open files, a warning is enough. That goes for the names there in
rule 5, and for a second mount there in rules 2, 11 and 13.

## Other rules
### What's seen, and its fate
- The seen entries are the targets and all that's found below those that the tool would enter. The
  folders on the way to a target aren't counted, and a refused `.` or `/` isn't looked into.
- An empty folder that can be listed but not entered is judged by its parent, and needs no mode change.
- A folder that can't be read goes only if it's empty, so it's uncertain, unless its link count or a
  target shows that it holds something.
- If a listing fails for a reason other than permissions, such as the limit on open files, the report
  says that the survey failed to list the folder.
- To remove a name, Linux wants write and search permission on its folder from one source. So the names
  remain if one group's line in an ACL gives `r-x` and another's `rw-`, or if the mode gives `w` and only
  CAP_DAC_READ_SEARCH lets the user in.
- If a tool stops at its first error, whatever else it could remove in that target is uncertain,
  since that depends on its order.
- Entries in /proc, /sys and the like are uncertain, unless they're refused. So is what the survey
  itself failed to read, and the contents of a folder that the tool would also empty through a second
  mount.

### When there's no survey
- If there are several reasons, the first of these is given: a mistake in the command line, an argument
  such as `-1`, the working folder, a PATH that can't be kept, two mounts, and a target that can't be
  followed. `--help` comes before an argument such as `-1` too.
- There's none if the working folder has been removed or covered by a mount, or if its path has 4,096
  bytes or more.
- The message about two mounts names both paths. The one about targets that can't be followed names the
  first that the tool may get to. The path behind a `link/` counts, if the tool would follow it.
- There's still a survey if such a path is known to fail sooner, since it's missing, loops or runs through
  a closed folder. So there is if one earlier target is sure to stop the tool, or to remove a step of the
  way. If it's uncertain which of the two happens, the tool might get there.

### What's printed
- `--list` prints its warning about unseen data before the list, so `| head` doesn't lose it.
- Only regular files count as data. Sizes are in powers of 1,000.
- If a file loses a name and others stay, `still named` gives a kept one if there is one.
- Paths are shown with their links resolved: relative below the working folder, and otherwise
  absolute, unless a closed folder is in the way.
- A name with a control character or invalid UTF-8 is quoted as `$'…'`, which an old `sh` can't read.

### The mode changes
- They only add the owner's permissions. They never clear a sticky bit, nor open the way to a target
  that's known to remove nothing and fail anyway.
- A change that gets a stopping tool past an error is suggested even if the next target stops it anyway.
- A change that opens a folder that couldn't be seen into comes with the advice to survey again.
- A user who gets into their folder only by CAP_DAC_READ_SEARCH is told to add `u+x` just if a name has
  to go from it. That uncovers nothing, so it comes with no advice to survey again.
- A change can let one target remove a step of a later target's path. The report's totals and refusals
  for after the changes show that.
- If the changes would take the tool to a target that can't be followed, the advice says that its figures
  may be wrong, or to survey again. All that's kept is at risk then, unless an earlier target is sure to
  harm it. For rule 10, a later target is sure to remove a name only if its path has no link or detour,
  and the tool carries on after an error.
- A folder is an *archive* if the tool would try to empty it, its own change is exactly `u+w`, and there
  are changes below it, all exactly `u+w`. The tool would try if it may get in once the changes are made,
  so not if the target is refused, or if the tool is sure to have stopped or lost the way by then.
- By rule 9, a folder is no archive if it holds something that the user can't change (someone else's,
  immutable, or on a read-only or virtual disk), or that the survey couldn't list or examine or kept out
  of. Links don't count, since `chmod -R` skips them.
- By rule 10, an archive is *safe* unless it holds, at any depth, a file that may keep a name, kept or not,
  and that lacks `u+w` or has the set-group-ID bit of a group that isn't the user's, which `chmod` clears.
- Each topmost safe archive gets one `chmod -R u+w`, in place of the lines for it and all below it. That
  includes one inside a folder that gets none.
- The lines go in the survey's order, and a `chmod -R` stands where its folder's own line would. But the
  lines of an archive that isn't safe stand together, where its one line would have, and go down one
  branch at a time.
- If a folder's path is too long for the kernel, its `chmod` goes down in pieces, by `env -C`.

### What's kept
- In the report, a gone folder's line stands for its contents, which are still counted. The line of a
  folder whose contents can't be examined stands for what's hidden there.
- A link that's known to lead nowhere is harmed only by its own removal. One that runs through a closed
  folder isn't known to, and is at risk.
- A link is judged by the fates that are shown, so it's at risk if it runs through an uncertain folder,
  even one that must hold what the link leads to.
- A broken link's cause is the first removed step along its path, whichever target comes first.
- A folder that can be listed but not entered is at risk, and so is each name in it.
- An entry that the targets' survey didn't meet is at risk, and never gone, if the tool may get into the
  folder that hides it. If the tool can't list that folder either, the entry stays.
- `What you keep then:` gives the new counts and the entries whose harm changes, as the main section
  would. One that would no longer be harmed is `unharmed`. None of this affects the exit code.
- On a disk that ignores case, an ending is matched with the name as its folder lists it, or as it was
  typed if the folder can't be listed. In such a folder, a kept hard link whose name differs only in
  case from one that goes is at risk, on any disk.
