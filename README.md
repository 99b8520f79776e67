# Before You Remove It

`before-rm` predicts what a recursive removal on Linux would delete, refuse and leave behind. Give it
the paths as you would give them to `rm -r`, as the same user and from the same folder. It shows
each target's surprises, the tree that would remain, the data that loses its last name and the
`chmod` commands that would finish the job. It removes and changes nothing.

Build it with `stet release -o out/before-rm`, and put that folder on your PATH.

## An example
Try this in an empty folder, as an ordinary user, since modes don't bind root.

    mkdir -p renders/final best
    echo draft > renders/draft.exr
    echo poster > renders/final/poster.png
    echo teapot > best/teapot.png
    ln renders/draft.exr backup.exr
    ln -s best latest
    chmod 555 renders/final
    before-rm -r renders latest/

It prints:

    For a tool that follows link/ into the folder behind it, refuses . and .., protects /,
    enters mounted disks, complains of missing targets and carries on after an error.

    Targets, in order
      1. renders: 1 removed
           refused: renders/final/poster.png: its folder is read-only
      2. latest/: 1 removed
           note: the slash sends the tool through the link, to empty best
           refused: latest: a link isn't removed when it's typed with a slash

    What would remain
      renders/
      └── final/  [mode 555]
          └── poster.png  [its folder is read-only]
      latest -> best  [a link isn't removed when it's typed with a slash]
      best/

    Data losing its last name: 1 file, 7 B (4.1 kB on disk)
           7 B  best/teapot.png

    Data that keeps another name, and frees no space: 1 file, 6 B (4.1 kB on disk)
           6 B  renders/draft.exr, with 1 name elsewhere

    Mode changes to finish the job
      chmod u+w renders/final
      With these: 5 removed, 2 remaining, 0 uncertain.
      Data losing its last name then: 2 files, 14 B (8.2 kB on disk)
      Then refused: latest: a link isn't removed when it's typed with a slash

    7 entries seen: 2 removed, 5 remaining, 0 uncertain.
    The tool would report an error. This survey has changed nothing.

## The tool's habits
With no options, the tool is GNU `rm -r`.

| Option | The removal tool |
|-|-|
| `-r` | is recursive, which is always assumed |
| `-f` | says nothing of a target that seems to be missing |
| `--one-file-system` | keeps out of other disks that are mounted inside a target |
| `--no-preserve-root` | doesn't refuse `/` |
| `--trailing-slash follow`, `refuse` or `strip` | given `link/`, empties the folder behind the link, refuses it, or drops the slash and removes the link |
| `--dots refuse` or `empty` | refuses a target that ends in `.` or `..`, or empties it and then fails to remove it |
| `--on-error skip` or `stop` | carries on after an error, or gives up |

The report cuts long lists short, and `--all` shows them whole. For scripts, `--list` prints only a
line for each seen entry, with tabs between the columns: `removed`, `remaining` or `uncertain`, the
path quoted for a shell, and for a file that loses that name, `data-lost`, `data-kept` or
`data-uncertain`.

The exit code is 0 if the tool would report no error, 1 if it would, 3 if it might, and 2 if the
survey couldn't be made or printed.

## What it can't see
- Changes that are made after the survey.
- The append-only flag (`chattr +a`), swap files that are in use, and rules of a security module or
  a file server that apply only to removals. What these protect is wrongly called removed. So is an
  immutable entry whose path has 4,096 bytes or more.
- What lies deeper than the names in a folder that you may list but not enter, such as one of
  mode 444. Those names remain. If you change its mode, survey again.
- What lies deeper than the limit on open files, or behind a target whose path has about 4,096 bytes
  or more once its links are resolved. The report says where the survey got stuck.
- Snapshots, clones and open files, which can keep lost data's space in use.

Listing a folder or reading a link may update its access time, as `ls` does.

## How sure it is
Proved, for every input:
- The program only reads files, and runs no other program.
- A folder is called removed only if it was listed in full and everything in it is called removed.
  If anything in it remains, so does the folder.
- The ruling on one name ignores that entry's own mode. It allows the removal only in a folder that
  the user may enter and write to, and only as the sticky bit allows. In an ordinary writable folder
  it allows any entry that could be examined, apart from immutable ones and mount points.
- The totals count each seen entry once, under its own fate.
- Given the fates of a file's names and a correct link count, its data is called lost exactly when
  all of them are removed, and safe only if one stays or is out of reach.
- A suggested `chmod` is for one of your own folders, and adds only permissions that you lack.

The rest is only tested: reading the disk and finding each entry just once, resolving paths, applying
the rulings target by target, matching up hard links, the wording, and that the mode changes are
needed and enough. The main test surveys random trees, follows the advice, really removes the targets
and compares. It uses GNU `rm`, and a small remover for the other habits. It also checks that every
name that the tool can list is counted, and that no folder it can list is called unreadable. Mounts
are tested only on a simulated disk.

A million entries take about 5 seconds and 700 MB, if they're in the disk cache.
