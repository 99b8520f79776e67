#!/bin/bash
# Checks folders where the right to write and the right to enter don't come together, by an ACL or by
# a capability, against real removals.
set -eu
top=$PWD

skip() { echo "$1" > "$SKIP_FILE"; exit 0; }
fail() { echo "$*"; tail -n 30 "$top/out" | cut -c -200; exit 1; }
as_user() { setpriv --bounding-set="$capabilities" --inh-caps=-all "$@" < /dev/null; }

# Takes the expected exit code, and then the arguments.
survey() {
  local code=0
  as_user "$PROGRAM" "${@:2}" > "$top/out" || code=$?
  [ "$code" = "$1" ] || fail "${*:2}: expected exit code $1, but got $code"
}
prints() { grep -qxF -- "$1" "$top/out" || fail "expected: $1"; }
fates_are() { [ "$(cut -f 1 "$top/out" | xargs)" = "$1" ] || fail "expected: $1"; }
advice() { sed -n '/^Mode changes/,/^  With these/p' "$top/out" | sed '1d;$d'; }

# Takes the bits that the ACL of shared gives the user's group: as the folder's group, and by name.
set_acl() {
  python3 -c '
import os, struct, sys
own, named = map(int, sys.argv[1:])
entries = [(0x01, 7, -1), (0x04, own, -1), (0x08, named, os.getegid()), (0x10, 7, -1), (0x20, 5, -1)]
acl = struct.pack("<I", 2) + b"".join(struct.pack("<HHi", *entry) for entry in entries)
os.setxattr("shared", "system.posix_acl_access", acl)' "$@"
}

[ "$(id -u)" = 0 ] || skip "only root can give folders away and keep one capability"
capabilities=-all
mkdir shared best
touch shared/1.exr best/teapot.png
ln -s ../best shared/latest
chown "4242:$(id -g)" shared

# Someone else's folder needn't be readable, with an ACL or without.
chmod 733 shared
survey 0 --list shared/1.exr shared/latest
fates_are 'removed removed'
set_acl 1 3 || skip "this disk has no ACLs"
survey 0 --list shared/1.exr shared/latest
fates_are 'removed removed'
set_acl 1 2
survey 1 --list shared/1.exr shared/latest
fates_are 'remaining remaining'

set_acl 5 7
survey 0 --list shared/1.exr shared/latest
fates_are 'removed removed'
set_acl 5 6
survey 1 --list shared/1.exr shared/latest
fates_are 'remaining remaining'

# The link stays, so the second target goes through it.
survey 4 --keep best shared/latest shared/latest/
prints '  gone: best/teapot.png, since target 2 removes best/teapot.png'
prints '       0 B  best/teapot.png'
as_user rm -r shared/1.exr shared/latest shared/latest/ 2> errors && fail "expected rm to fail"
[ "$(echo shared/* best/*)" = 'shared/1.exr shared/latest best/*' ] || fail "rm did otherwise"

# This capability lets its user into any folder, but not to change it.
capabilities=-all,+dac_read_search
for mode_and_letters in 644:x 444:wx 000:wx 555:w; do
  mkdir d
  touch d/f
  chmod "${mode_and_letters%:*}" d
  survey 1 --list d
  fates_are 'remaining remaining'
  as_user rm -r d 2> errors && fail "expected rm to fail"

  survey 1 d
  [ "$(advice)" = "  chmod u+${mode_and_letters#*:} d" ] || fail "$mode_and_letters: wrong advice"
  grep -q 'survey again' out && fail "the survey has seen it all"
  as_user sh -ec "$(advice); rm -r d" || fail "the advice wasn't enough"
done

# The same goes where the path is too long to ask the kernel about.
(
  for name in deep $(printf '%0200d ' {1..25}); do
    mkdir "$name"
    cd "$name"
  done
  mkdir -p d/open
  touch d/open/f
  chmod 644 d
)
survey 1 --list deep
[ "$(grep -v ^remaining out | cut -f 1,3)" = $'removed\tdata-lost' ] || fail "expected just f to go"
as_user rm -r deep 2> errors && fail "expected rm to fail"
[ "$(find deep | wc -l)" = 28 ] || fail "rm did otherwise"
