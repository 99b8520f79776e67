#!/bin/bash
# Checks what mode bits don't show, an ACL and an immutable file, against a real removal.
. "$(dirname "$0")/helpers.sh"

is_root || skip "only root can give files away and make them immutable"
mkdir -p top/granted top/withheld
touch top/granted/f top/withheld/f top/frozen
chown 4242:4242 top/granted top/withheld
chmod 777 top/withheld

set_acl top/granted user::7 user:0:7 group::5 mask::7 other::5 || skip "this disk has no ACLs"
set_acl top/withheld user::7 user:0:5 group::5 mask::7 other::7

chattr +i top/frozen || skip "this disk has no immutable files"
trap 'chattr -i top/frozen' EXIT

survey 1 --list top
sed -n 's/^remaining\t//p' "$out" | sort > predicted
unprivileged rm -rf top 2> errors || true
find top | sort > actual
diff predicted actual
printf '%s\n' top top/frozen top/withheld top/withheld/f | diff - actual
