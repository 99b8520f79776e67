#!/bin/bash
# Checks the advice for read-only archives, on the real kernel and with modes that bind the user.
. "$(dirname "$0")/helpers.sh"

new_tree frozen renders/fog/frames/1.exr renders/fog/tex/wood.png
mkdir renders/empty
chmod -R a-w renders
for all in '' --all; do
  survey 1 $all renders
  advice_is 'chmod -R u+w renders'
  prints '  With these: 7 removed, 0 remaining, 0 uncertain.'
done
survey 1 renders/fog
advice_is 'chmod u+w renders' 'chmod -R u+w renders/fog'
survey 1 renders/fog/frames
advice_is 'chmod u+w renders/fog' 'chmod u+w renders/fog/frames'

# A writable folder in between makes no difference, but the top needs a change of its own.
chmod 755 renders/fog
survey 1 renders
advice_is 'chmod -R u+w renders'
chmod 755 renders
survey 1 renders
advice_is 'chmod u+w renders/fog/frames' 'chmod u+w renders/fog/tex'

new_tree locked renders/fog/frames/1.exr renders/locked/x
chmod -R a-w renders
chmod 000 renders/locked
survey 1 renders
advice_is 'chmod u+w renders' 'chmod -R u+w renders/fog' 'chmod u+rwx renders/locked'
prints "  They open folders that couldn't be seen into, so survey again before you remove."

new_tree linked 'old work/fog/1.exr' z/a/f
chmod -R a-w 'old work' z
ln -s z latest
survey 1 'old work' latest/
advice_is "chmod -R u+w 'old work'" 'chmod -R u+w z'
prints '  With these: 5 removed, 2 remaining, 0 uncertain.'

# chmod -R would also unfreeze a file under the name that it has in the backup.
new_tree backed_up a/fog/frames/1.exr a/tex/wood/oak.png
mkdir backup
ln a/fog/frames/1.exr backup
chmod -R a-w a backup
for keep in '' '--keep backup'; do
  survey 1 $keep a
  advice_is 'chmod u+w a' 'chmod u+w a/fog' 'chmod u+w a/fog/frames' 'chmod -R u+w a/tex'
  prints '  With these: 7 removed, 0 remaining, 0 uncertain.'
done
survey 1 a backup
advice_is 'chmod -R u+w a' 'chmod u+w backup'
chmod 644 backup/1.exr
survey 1 a
advice_is 'chmod -R u+w a'

# Only root can give files away. chmod -R skips someone else's link, but would fail on their file.
is_root || exit 0
new_tree shared renders/fog/frames/1.exr renders/tex/theirs.png
ln -s frames renders/fog/link
chown -h 4242 renders/fog/link renders/tex/theirs.png
chmod -R a-w renders
survey 1 renders
advice_is 'chmod u+w renders' 'chmod -R u+w renders/fog' 'chmod u+w renders/tex'
advice | unprivileged sh -e || fail "the advice failed"
unprivileged rm -r renders < /dev/null || fail "the advice wasn't enough"

# Any chmod takes the set-group-ID bit from a file whose group isn't the user's.
new_tree setgid a/bin/render
chgrp 4242 a/bin/render
chmod 2755 a/bin/render
ln a/bin/render backup
chmod 555 a a/bin
survey 1 a
advice | unprivileged sh -e || fail "the advice failed"
[ "$(stat -c %a backup)" = 2755 ] || fail "the advice changed the mode of backup"
