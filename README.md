# Before You Remove It

`before-rm` predicts what a recursive removal on Linux would delete, refuse and leave behind. Give it
the paths as you would give them to `rm -r`, as the same user and from the same folder. It shows
each target's surprises, the tree that would remain, the data that loses its last name and the
`chmod` commands that would finish the job. Tell it what you keep, and it says whether that comes to
harm. It removes and changes nothing.

Build it with `stet release -o out/before-rm`, and put that folder on your PATH.

## An example
Try this in an empty folder, as an ordinary user, since modes don't bind root.

    mkdir -p renders/final best
    echo draft > renders/draft.exr
    echo poster > renders/final/poster.png
    echo teapot > best/teapot.png
    ln renders/draft.exr backup.exr
    ln -s best latest
    chmod 555 renders/final
    before-rm -r renders latest/

It prints:

    For a tool that follows link/ into the folder behind it, refuses . and .., protects /,
    enters mounted disks, complains of missing targets and carries on after an error.

    Targets, in order
      1. renders: 1 removed
           refused: renders/final/poster.png: its folder is read-only
      2. latest/: 1 removed
           note: the slash sends the tool through the link, to empty best
           refused: latest: a link isn't removed when it's typed with a slash

    What would remain
      renders/
      └── final/  [mode 555]
          └── poster.png  [its folder is read-only]
      latest -> best  [a link isn't removed when it's typed with a slash]
      best/

    Data losing its last name: 1 file, 7 B (4.1 kB on disk)
           7 B  best/teapot.png

    Data that keeps another name, and frees no space: 1 file, 6 B (4.1 kB on disk)
           6 B  renders/draft.exr, with 1 name elsewhere

    Mode changes to finish the job
      chmod u+w renders/final
      With these: 5 removed, 2 remaining, 0 uncertain.
      Data losing its last name then: 2 files, 14 B (8.2 kB on disk)
      Then refused: latest: a link isn't removed when it's typed with a slash

    7 entries seen: 2 removed, 5 remaining, 0 uncertain.
    The tool would report an error. This survey has changed nothing.

## The tool's habits
With no options, the tool is GNU `rm -r`. If it would ask before it removes a read-only file, as `rm`
does at a terminal, the answer is taken to be yes.

| Option | The removal tool |
|-|-|
| `-r` | is recursive, which is always assumed |
| `-f` | says nothing of a target that seems to be missing |
| `--one-file-system` | keeps out of other disks that are mounted inside a target |
| `--no-preserve-root` | doesn't refuse `/` |
| `--trailing-slash follow`, `refuse` or `strip` | given `link/`, empties the folder behind the link, refuses it, or drops the slash and removes the link |
| `--dots refuse` or `empty` | refuses a target that ends in `.` or `..`, or empties it and then fails to remove it |
| `--on-error skip` or `stop` | carries on after an error, or gives up |

As for `rm`, an argument that starts with a dash is an option, unless it follows `--` or is a lone `-`.
If it's no known option there's no survey, so put `./` or `--` before a name such as `-001.exr`.

The report cuts long lists short, and `--all` shows them whole. For scripts, `--list` prints only a
line for each seen entry, with tabs between the columns: `removed`, `remaining` or `uncertain`, the
path quoted for a shell, and for a file that loses that name, `data-lost`, `data-kept` or
`data-uncertain`. Whenever the report would have this line, `--list` prints it on standard error:

    More data may be lost, since the tool may go where the survey couldn't see.

The exit code is 0 if the tool would report no error, 1 if it would, 3 if it might, and 2 if the
survey couldn't be made or printed. It's 4, in place of 0, 1 or 3, if anything that you keep is harmed
or at risk. A closed pipe, as after `| head`, ends it with 141.

## A read-only archive
The advice gives one `chmod -R u+w FOLDER` in place of the lines for FOLDER and all below it, if the
tool would try to empty FOLDER, its own change is exactly `u+w`, and there are changes below it, all
exactly `u+w` too. It uses the topmost such folders. So after `chmod -R a-w renders`, `before-rm renders`
gives just:

    chmod -R u+w renders

That also makes the files in there writable. So a folder keeps its own line if, at any depth, it holds
a file that lacks `u+w` and that will or may still have a name once the changes are made and the tool
has run, such as a hard link in a backup. That's so whether or not you keep that name. The same goes
for a set-group-ID file whose group isn't one of yours, since any `chmod` clears that bit.

A folder also keeps its own line if `chmod -R` might fail in it. That's so if it holds something that you
can't change, such as someone else's file, an immutable one or a read-only disk, or a part that the
survey didn't see, such as a disk that `--one-file-system` keeps out of. Links are no obstacle, since
`chmod -R` skips them. Either way, the folders inside it are still judged in the same way.

## ACLs and capabilities
To remove a name, Linux wants write and search permission on its folder together, from one source. It
isn't enough that one group's line in an ACL gives `r-x` and another's `rw-`, or that the mode gives `w`
and CAP_DAC_READ_SEARCH lets you in. The names in such a folder remain. If it's yours, the advice adds
the `u+x` that it lacks.

Unless you have CAP_DAC_OVERRIDE, as root does, the names in someone else's folder are uncertain if:
- The disk fails to give its ACL, or the survey can open no more files.
- Its path has 4,096 bytes or more.
- The system lets you write there, and neither its ACL nor its mode says why.

## What you keep
These options may be repeated. They only check, and the tool spares nothing for them.

| Option | Keeps |
|-|-|
| `--keep PATH` | that entry and all below it, without going through links there. `link` is the link, and `link/` the folder behind it, whatever the tool's habits |
| `--keep-ending END` | in the same way, every seen entry whose name ends in exactly END. If END starts with a dash, write `--keep-ending=-v2` |

If a PATH is missing, or can't be reached or followed, there's no survey and the exit code is 2, even
with `-f`. An END may match nothing, but can't be empty.

In the example, `before-rm --keep latest --keep-ending .exr renders latest/` adds this after the targets:

    What you keep: 1 gone, 0 broken, 1 thinned, 0 at risk
      gone: renders/draft.exr, since target 1 removes renders/draft.exr
      thinned: latest, since target 2 removes best/teapot.png

Each kept entry is judged after all the targets, and gets the first of these that applies:
1. `gone`: it's surely removed, even if its data keeps another name. A gone folder's line stands for
   its contents, which are still counted.
2. `broken`: it's a link that leads somewhere today, and its end or a step on the way is surely removed.
3. `thinned`: it's a link to a folder, and something below that folder is surely removed.
4. `at-risk`: one of those may happen, or the survey can't tell. That's so for a folder whose contents
   it can't examine, whose line stands for what's hidden there, and for a link that it can't follow.

A link that's known to lead nowhere is harmed only by its own removal, and a folder that stays isn't
harmed by losing entries. `--list` ends with a line for every harmed entry, in the order of the printed
paths: `kept-gone`, `kept-broken`, `kept-thinned` or `kept-at-risk`, a tab and the path.

If the suggested mode changes would change the harm, the advice adds `What you keep then:`, with the
new counts and the entries whose harm changes. That doesn't affect the exit code. If a file loses a
name and has a kept one that stays, the report says that it's `still named` by that one.

## A target that it can't follow
The survey can't follow a path through a link in /proc (as /dev/fd/3 is), one that has about 4,096
bytes or more once its links are resolved, or one on which the disk fails. That includes the path
behind a `link/` that the tool would follow. Such a target could lead anywhere. So if the tool would
or might get that far, there's no report or list, the exit code is 2, and the first one is named:

    before-rm: can't follow /proc/self/cwd/x to its end. Give it by another path, or leave it out

You still get a survey if the path is known to fail before that, since it's missing, loops or runs
through a closed folder. So you do if the tool is sure to have stopped by then, or to have removed a
step of the way. If the suggested mode changes would take the tool that far, the advice says that its
figures may be wrong, or to survey again.

## What it can't see
- Changes that are made after the survey.
- The append-only flag (`chattr +a`), swap files that are in use, and rules of a security module or
  a file server that apply only to removals. What these protect is wrongly called removed. So is an
  immutable entry whose path has 4,096 bytes or more. A suggested `chmod -R` fails on such an entry, or
  on an append-only one, and carries on with the rest.
- That a capability in a user namespace, as in a rootless container, doesn't cover what belongs to
  someone outside it.
- What lies deeper than the names in a folder that you may list but not enter, such as one of
  mode 444. Those names remain. If you change its mode, survey again.
- What lies deeper than the limit on open files (`ulimit -n`). Those names aren't counted. The report
  says where the survey got stuck, and both it and `--list` warn that more data may be lost. If a
  folder is mounted a second time down there, even what's called remaining may go, and so may what
  you keep.
- What happens to an entry that the targets reach through two mounts of its folder. There's no survey
  then: the exit code is 2, and the message names both paths. The same goes for something kept and a
  target that meet through two mounts.
- Whether two spellings are one name, on a disk that ignores case, if the file has several names and
  its folder can't be listed. They're taken for two hard links, so that name is counted twice and
  its data may wrongly be called lost, or be unfrozen by `chmod -R`. Elsewhere on such a disk, they're
  one entry.
- Snapshots, clones and open files, which can keep lost data's space in use.

Listing a folder or reading a link may update its access time, as `ls` does.

## How sure it is
The program surveys the disk, and then works out the removal on that survey. The proofs hold whatever
the survey finds. That it matches the disk is only tested.

Below, a folder is *closed* if you may not enter it. An entry is *allowed* if the permissions let you
remove its name. A target *reaches* an entry if its path leads there or to a folder above, and nothing
bars the way: no closed folder on the path, and from there down no closed or unreadable one, nor another
disk if the tool keeps to one.

It's proved that the program only reads files, and runs no other program.

Proved about permissions:
- An entry's own mode makes no difference to whether it's allowed.
- An entry is allowed only in a folder that you may enter and write to, with both rights from one
  source. If the folder is sticky, you must also own the entry or the folder, or be root.
- Mount points and immutable entries are never allowed, nor is anything in an immutable folder or on a
  read-only disk. On an ordinary disk, any other entry that could be examined is allowed if it passes
  the rule above.

Proved about what goes and what stays:
- An entry is called removed only if it's allowed and a target reaches it.
- A folder is called removed only if it was listed in full and everything in it is called removed.
  If anything in it remains, so does the folder.
- An entry that's sure not to be allowed, or not to be reached, is called remaining.
- A file, a link or an empty folder that's allowed and reached is called removed. If either is in
  doubt, it's at least uncertain. This leaves out a target whose path an earlier one may cut. For a tool
  that stops at an error, it covers only the first target, and only says that the entry isn't called
  remaining.
- Every target that was found is counted, and so is whatever is called removed or uncertain. The totals
  count each seen entry once, under its own fate.
- If a folder is mounted twice, the last three rules have exceptions. What's in it may be called
  uncertain, and then may not be counted, and a target whose path runs through it is left out.

Proved about data, and about what the survey can't see:
- Every regular file that could be examined, and that loses a name or may, is accounted for once, with
  all of its names that the survey met.
- Given a correct link count, a file's data is called lost exactly when all its names are removed.
- Its data is called safe only if one of its names is predicted to stay, which may be a kept one. A name
  that the survey didn't meet counts too, but only if the tool is predicted to go nowhere unseen.
- If the tool may enter a folder that the survey failed to list, it's predicted to go somewhere unseen.
- There's no report or list if the survey lost track of a target's path, unless a folder on the way
  there is known to be closed. No other target is judged to be one that can't be followed.
- The last two rules hold for every order of targets. They leave out only a target that the tool is
  predicted never to get to, since an earlier one removes a step of its path or stops the tool with an
  error. That there is such an error is only tested.

Proved about the advice:
- Each `chmod` names one of your own folders, and gives that folder only permissions that you lack,
  or have only by CAP_DAC_READ_SEARCH. `chmod -R` does more: it adds `u+w` to all that's inside, needed
  or not.
- If `chmod -R` would add a file's `u+w` or clear its set-group-ID bit, all of that file's names are
  predicted to go, given a correct link count.
- The changes are enough, in this sense: whatever would be called removed with all of your folders
  unlocked is allowed and reached after just these changes.
- Given the folders that the tool would try to empty, `-R` goes to just the topmost ones that qualify,
  as in "A read-only archive". No change is lost, and there's never more than a line for each.
- As far as the survey can tell, `chmod -R` meets no obstacle. Each folder in it was listed in full.
  Everything but links was examined, is on a writable disk, isn't immutable, and is yours unless you may
  set anyone's modes.

Proved about what you keep, given what's kept and the steps of each kept link's path:
- A kept entry gets the first of the four harms that applies by the predicted fates, and no other entry
  gets any.
- One with no warning is predicted to stay, and if it's a link, so is each of its steps.
- The entry that's blamed for a gone, broken or thinned one is predicted to go.
- An entry that was met only in the search for what's kept is never taken to be removed. It's in doubt
  if the tool may enter the unlisted folder that hid it from the survey.

Only tested:
- Which rights you have on a folder, and whether they come from one source, by its mode, its ACL and
  your capabilities.
- Reading the disk, finding each entry just once, telling disks apart and resolving paths, which
  includes telling a path that fails from one that can't be followed.
- Where the tool's habits take it for `link/`, `.`, `..` and `/`, and which of those it refuses.
- The cases that are left out above, what an earlier target does to a later one's path, that a folder
  goes once it's emptied, the reasons for refusals and the exit code.
- That the warning about unseen data has a cause.
- That each mode change is needed, that the changes open what couldn't be seen into, and that they
  get a tool past its errors.
- Which folders the tool would try to empty, which names are still sure to go if the changes take it to
  a target that couldn't be followed, the order of the `chmod` lines, and that what else `chmod -R`
  unlocks leaves the advice's figures true.
- Finding what's kept and where its links lead, noticing that it meets a target through two mounts,
  and which target makes the harm after the mode changes uncertain. That search works on a copy of the
  finished survey, so it can't change what's seen or predicted.
- The command line and all that's printed, including the warnings about data and the `chmod` lines.

test/against_real.py surveys random trees, follows the advice, really removes the targets and
compares. It uses GNU `rm`, and a small remover for the other habits. It checks the list, and the
report's totals, tree and warnings about data. All that the tool meets has to be counted. An entry may
be uncertain only if it depends on a folder that a target can't list, or on a tool that stops. Each
suggested permission has to make a difference, unless it's for a target that the survey couldn't yet
see all of, or is the `u+w` that `chmod -R` also gives to files and empty folders. Some of the trees are
frozen, and where the advice is final and a folder that the tool is sure to empty meets the three
conditions, it may lack `-R` only if the real `chmod -R` fails or a frozen file in it may stay. Each file
that's left has to have the mode that it had. test/archive.sh has fixed cases.
If the tests run as root, other trees have ACLs and a user with some capabilities, and test/shared.sh
has fixed cases of those.
test/paste.sh pastes the advice for odd names and very deep folders into real shells.
test/lengths.sh compares the longest targets with `rm`, and test/dashes.py those with a dash.
test/detours.py sends random targets and links
through /proc, and asks the kernel whether the tool gets there. test/kept_against_real.py keeps parts of
random trees, and compares the harm that's foretold, with and without the advice, with a real removal.
test/spellings.sh and test/deep.py time names that differ only in case, and very deep trees.
Mounts, disks that ignore case or fail, `--one-file-system` and `--no-preserve-root` are tested only on
a simulated disk.

A million entries take about 5 seconds and 750 MB, if they're in the disk cache. Keeping them
adds about 200 MB. With a million kept links to them as well, it's about 9 seconds and 1.3 GB.
