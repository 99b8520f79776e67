#!/bin/bash
# Checks on the real kernel that there's no survey if the tool may get to a target that can't be
# followed, and that there is one if it can't get there.
. "$(dirname "$0")/helpers.sh"

# Takes the exit code and the list, and then the arguments.
lists() {
  survey "$1" --list "${@:3}"
  prints_only "$2"
  never_complains
}

# Takes the target as it should be named, and then the arguments.
declines() {
  for options in '' -rf --list '--list -f'; do
    survey 2 $options "${@:2}"
    prints_only ''
    complains "before-rm: can't follow $1 to its end. Give it by another path, or leave it out"
  done
}

mkdir x b
echo frame > x/f
echo scene > b/g
x_goes='removed\tx\nremoved\tx/f\tdata-lost\n'

# The tool would remove what seems to remain, or cut the path to what seems to go.
ln -s x l
declines /proc/self/cwd/x x/. /proc/self/cwd/x
declines /proc/self/cwd/l /proc/self/cwd/l l/

# The first such target is named, as the report would quote it.
declines /proc/self/cwd/b x /proc/self/cwd/b
declines /proc/self/cwd/b/g /proc/self/cwd/b/g x /proc/self/cwd/x
declines "'/proc/self/cwd/old renders//'" '/proc/self/cwd/old renders//'
declines "\$'/proc/self/cwd/\\x0a\\xff'" $'/proc/self/cwd/\n\xff'

# A tool that has stopped doesn't get there, but one that only might have stopped may.
lists 1 'remaining\tx\n' --on-error stop x/. /proc/self/cwd/x
lists 1 "$x_goes" --on-error stop x missing /proc/self/cwd/b
declines /proc/self/cwd/b -f --on-error stop x missing /proc/self/cwd/b
mkdir -m 300 dark
declines /proc/self/cwd/b --on-error stop dark /proc/self/cwd/b

# These paths are known to fail.
mkdir -m 600 shut
ln -s loop loop
ln -s shut/f hidden
lists 1 "$x_goes" x missing/b b/g/h
lists 1 "$x_goes" x loop/f shut/f shut/../../../../../../../../proc/self/cwd/b
lists 1 'remaining\thidden\nremaining\tloop\n' hidden/ loop/

# A link matters only if the tool would follow it, and it's still there.
ln -sfn /proc/self/cwd/x l
declines l/ l/
lists 0 'removed\tl\n' l
lists 0 'removed\tl\n' --trailing-slash strip l/
lists 1 'remaining\tl\n' --trailing-slash refuse l/
lists 1 'removed\tl\n' l l/f
lists 1 'removed\tl\n' l l/
declines /proc/self/cwd/b l l/f /proc/self/cwd/b

# This path is short as it's typed, and too long once its links are resolved.
twelve=$(printf '%0200d/' {1..12})
mkdir -p "$twelve"
ln -s "$twelve" l1
(
  cd "$twelve"
  mkdir -p "$twelve"
  touch "${twelve}f"
  ln -s "$twelve" l2
)
declines l1/l2/f l1/l2/f
declines l1/l2/ l1/l2/
lists 1 'removed\tl1\n' l1 l1/l2/f

# The advice would get a stopped tool as far as such a target, which removes the x that it counts.
mkdir ro
touch ro/f
chmod 555 ro
survey 1 --on-error stop ro/f /proc/self/cwd/x x/.
advice_is 'chmod u+w ro'
prints "  These figures may be wrong, since the survey can't follow /proc/self/cwd/x to its end."
