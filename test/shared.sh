#!/bin/bash
# Checks folders where the right to write and the right to enter don't come together, by an ACL or by
# a capability, against real removals.
. "$(dirname "$0")/helpers.sh"

fates_are() { [ "$(cut -f 1 "$out" | xargs)" = "$1" ] || fail "expected: $1"; }

# Takes the bits that the ACL of shared gives the user's group: as the folder's group, and by name.
give_group() { set_acl shared user::7 "group::$1" "group:$(id -g):$2" mask::7 other::5; }

is_root || skip "only root can give folders away and keep one capability"
exec < /dev/null  # so that rm asks nothing
mkdir shared best
touch shared/1.exr best/teapot.png
ln -s ../best shared/latest
chown "4242:$(id -g)" shared

# Someone else's folder needn't be readable, with an ACL or without.
chmod 733 shared
survey 0 --list shared/1.exr shared/latest
fates_are 'removed removed'
give_group 1 3 || skip "this disk has no ACLs"
survey 0 --list shared/1.exr shared/latest
fates_are 'removed removed'
give_group 1 2
survey 1 --list shared/1.exr shared/latest
fates_are 'remaining remaining'

give_group 5 7
survey 0 --list shared/1.exr shared/latest
fates_are 'removed removed'
give_group 5 6
survey 1 --list shared/1.exr shared/latest
fates_are 'remaining remaining'

# The link stays, so the second target goes through it.
survey 4 --keep best shared/latest shared/latest/
prints '  gone: best/teapot.png, since target 2 removes best/teapot.png'
prints '       0 B  best/teapot.png'
unprivileged rm -r shared/1.exr shared/latest shared/latest/ 2> errors && fail "expected rm to fail"
[ "$(echo shared/* best/*)" = 'shared/1.exr shared/latest best/*' ] || fail "rm did otherwise"

# This capability lets its user into any folder, but not to change it.
capabilities=-all,+dac_read_search
for mode_and_letters in 644:x 444:wx 000:wx 555:w; do
  mkdir d
  touch d/f
  chmod "${mode_and_letters%:*}" d
  survey 1 --list d
  fates_are 'remaining remaining'
  unprivileged rm -r d 2> errors && fail "expected rm to fail"

  survey 1 d
  advice_is "chmod u+${mode_and_letters#*:} d"
  never_says 'survey again'
  unprivileged sh -ec "$(advice); rm -r d" || fail "the advice wasn't enough"
done

# The same goes where the path is too long to ask the kernel about.
(
  for name in deep $(printf '%0200d ' {1..25}); do
    mkdir "$name"
    cd "$name"
  done
  mkdir -p d/open
  touch d/open/f
  chmod 644 d
)
survey 1 --list deep
[ "$(grep -v ^remaining "$out" | cut -f 1,3)" = $'removed\tdata-lost' ] || fail "expected just f to go"
unprivileged rm -r deep 2> errors && fail "expected rm to fail"
[ "$(find deep | wc -l)" = 28 ] || fail "rm did otherwise"
