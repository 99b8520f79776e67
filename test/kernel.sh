#!/bin/sh
# Checks what mode bits don't show, an ACL and an immutable file, against a real removal.
set -eu

skip() { echo "$1" > "$SKIP_FILE"; exit 0; }
unprivileged() { setpriv --bounding-set=-all --inh-caps=-all "$@"; }

[ "$(id -u)" = 0 ] || skip "only root can give files away and make them immutable"
mkdir -p top/granted top/withheld
touch top/granted/f top/withheld/f top/frozen
chown 4242:4242 top/granted top/withheld
chmod 777 top/withheld

# The entries are the owner, user 0, the group, the mask and everyone else.
python3 -c '
import os, struct
for folder, ours, others in [("top/granted", 7, 5), ("top/withheld", 5, 7)]:
    entries = [(0x01, 7, -1), (0x02, ours, 0), (0x04, 5, -1), (0x10, 7, -1), (0x20, others, -1)]
    acl = struct.pack("<I", 2) + b"".join(struct.pack("<HHi", *entry) for entry in entries)
    os.setxattr(folder, "system.posix_acl_access", acl)' || skip "this disk has no ACLs"

chattr +i top/frozen || skip "this disk has no immutable files"
trap 'chattr -i top/frozen' EXIT

unprivileged "$PROGRAM" --list top | sed -n 's/^remaining\t//p' | sort > predicted
unprivileged rm -rf top 2> errors || true
find top | sort > actual
diff predicted actual
printf '%s\n' top top/frozen top/withheld top/withheld/f | diff - actual
