#!/bin/sh
# Surveys 100,000 files, as one target and as 20,000.
set -eu

python3 -c '
import os
for shot in range(5):
    os.makedirs(f"renders/{shot}")
    for frame in range(20000):
        os.close(os.open(f"renders/{shot}/{frame}.exr", os.O_CREAT, 0o644))'

timeout 60 "$PROGRAM" renders > report
grep -qF '100,006 entries seen: 100,006 removed, 0 remaining, 0 uncertain.' report
grep -qF 'Data losing its last name: 100,000 files' report

timeout 60 "$PROGRAM" -f renders/0/* renders/0 renders/0 > report
grep -qF '20,001 entries seen: 20,001 removed, 0 remaining, 0 uncertain.' report
[ "$(wc -l < report)" -lt 50 ]

# Keeps them all, and a link to each of 20,000.
python3 -c '
import os
os.mkdir("portfolio")
for frame in range(20000):
    os.symlink(f"../renders/0/{frame}.exr", f"portfolio/{frame}")'

code=0
timeout 60 "$PROGRAM" --keep portfolio --keep-ending .exr renders/0/* renders > report || code=$?
[ "$code" = 4 ]
grep -qF 'What you keep: 100,000 gone, 20,000 broken, 0 thinned, 0 at risk' report
[ "$(wc -l < report)" -lt 70 ]

# Freezes them, along with 10,000 folders that each need a change.
unprivileged() {
  if [ "$(id -u)" = 0 ]; then setpriv --bounding-set=-all --inh-caps=-all "$@"; else "$@"; fi
}
python3 -c '
import os
for take in range(10000):
    os.makedirs(f"renders/takes/{take}/empty")'
trap 'chmod -R u+w renders' EXIT
chmod -R a-w renders

code=0
unprivileged timeout 60 "$PROGRAM" renders > report || code=$?
[ "$code" = 1 ]
[ "$(grep chmod report)" = '  chmod -R u+w renders' ]
grep -qF 'With these: 120,007 removed, 0 remaining, 0 uncertain.' report
