#!/bin/bash
# Surveys 100,000 files, as one target and as 20,000.
. "$(dirname "$0")/helpers.sh"

python3 -c '
import os
for shot in range(5):
    os.makedirs(f"renders/{shot}")
    for frame in range(20000):
        os.close(os.open(f"renders/{shot}/{frame}.exr", os.O_CREAT, 0o644))'

survey 0 renders
says '100,006 entries seen: 100,006 removed, 0 remaining, 0 uncertain.'
says 'Data losing its last name: 100,000 files'

survey 0 -f renders/0/* renders/0 renders/0
says '20,001 entries seen: 20,001 removed, 0 remaining, 0 uncertain.'
[ "$(wc -l < "$out")" -lt 50 ] || fail "expected a short report"

# Keeps them all, and a link to each of 20,000.
python3 -c '
import os
os.mkdir("portfolio")
for frame in range(20000):
    os.symlink(f"../renders/0/{frame}.exr", f"portfolio/{frame}")'

survey 4 --keep portfolio --keep-ending .exr renders/0/* renders
says 'What you keep: 100,000 gone, 20,000 broken, 0 thinned, 0 at risk'
[ "$(wc -l < "$out")" -lt 70 ] || fail "expected a short report"

# Freezes them, along with 10,000 folders that each need a change.
python3 -c '
import os
for take in range(10000):
    os.makedirs(f"renders/takes/{take}/empty")'
chmod -R a-w renders

survey 1 renders
advice_is 'chmod -R u+w renders'
says 'With these: 120,007 removed, 0 remaining, 0 uncertain.'
