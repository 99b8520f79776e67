#!/bin/bash
# Checks on the real kernel that a folder that can be listed is read, even if it can't be entered.
. "$(dirname "$0")/helpers.sh"

# Takes the lines of the list, in any order.
lists() { diff <(printf '%b\n' "$@" | sort) <(sort "$out"); }

mkdir -p r/final/sub r/empty
echo a > r/final/a.exr
echo b > r/draft.exr
ln -s r latest
six=('removed\tr/'{'draft.exr\tdata-lost',empty} 'remaining\tr'{,/final,/final/a.exr,/final/sub})
for mode in 400 600 644 444; do
  chmod "$mode" r/final r/empty
  for targets in r 'r r/final' 'r/final r'; do
    survey 1 --list $targets
    lists "${six[@]}"
  done
  survey 1 --list latest/
  lists "${six[@]}" 'remaining\tlatest'
done

survey 1 r
says '6 entries seen: 2 removed, 4 remaining, 0 uncertain.'
says "refused: r/final/a.exr and 1 more beside it: its folder can't be entered"
says $'finish the job\n  chmod u+wx r/final\n  With these:'
says 'survey again'
never_says "can't be read"

# An empty one goes, with no mode change.
mkdir -p hollow/a/b/empty
chmod 444 hollow/a/b/empty
survey 0 hollow
says '4 entries seen: 4 removed, 0 remaining, 0 uncertain.'
says 'Mode changes to finish the job: none needed'

# A folder that can't be listed is uncertain.
mkdir -p dark/shut
touch dark/shut/f
for mode in 300 000; do
  chmod "$mode" dark/shut
  survey 3 --list dark
  lists 'uncertain\tdark' 'uncertain\tdark/shut'
  survey 3 dark
  says "dark/shut: it can't be read"
done

# An earlier target meets `c` by a path that `a` blocks, and a later one reaches it from below.
mkdir -p a/b/c/here
touch a/b/c/f
(
  cd a/b/c/here
  ln -s .. up
  chmod 444 .. "$top/a"
  survey 1 --list "$top/a" up/
  lists 'remaining\t'{"$top/a",../..,..,../f,.,up}
)

# The survey sees into the working folder, but a tool that comes from the closed folder above can't.
mkdir -p lone/here
touch lone/here/f
(
  cd lone/here
  chmod 600 ..
  survey 1 "$top/lone"
  says "refused: .: its folder can't be entered"

  # It has to be opened to get at f, even if someone else's file keeps the working folder itself.
  if is_root; then
    mkdir theirs
    touch theirs/g
    chown 4242 theirs
    survey 1 "$top/lone"
    says $'/lone\n  With these: 1 removed, 4 remaining, 0 uncertain.'
  fi
)

# Runs a command in a folder below `deep` that no path is long enough to name.
at_the_bottom() (
  for name in deep $(printf '%0200d ' {1..25}); do
    mkdir -p "$name"
    cd "$name"
  done
  "$@"
)
at_the_bottom mkdir empty final
at_the_bottom touch final/f
at_the_bottom chmod 444 empty final
survey 1 deep
says '29 entries seen: 1 removed, 28 remaining, 0 uncertain.'

# The same goes for someone else's, which only root can set up.
if is_root; then
  at_the_bottom chown 4242 empty final
  survey 1 deep
  says '29 entries seen: 1 removed, 28 remaining, 0 uncertain.'
fi

# If the survey runs out of open files, it doesn't blame the folder.
mkdir -p "$(printf 'tall/%.0s' {1..100})"
(
  ulimit -n 50
  survey 3 tall
  never_says "can't be read"
  says 'tall: the survey failed to list it'
)

# Stet opens no folder in /proc, but it can list them.
survey 1 --list /proc/sys/kernel/random
says $'\t/proc/sys/kernel/random/uuid'
