#!/bin/sh
# Surveys 100,000 files, as one target and as 20,000.
set -eu

python3 -c '
import os
for shot in range(5):
    os.makedirs(f"renders/{shot}")
    for frame in range(20000):
        os.close(os.open(f"renders/{shot}/{frame}.exr", os.O_CREAT, 0o644))'

timeout 60 "$PROGRAM" renders > report
grep -qF '100,006 entries seen: 100,006 removed, 0 remaining, 0 uncertain.' report
grep -qF 'Data losing its last name: 100,000 files' report

timeout 60 "$PROGRAM" -f renders/0/* renders/0 renders/0 > report
grep -qF '20,001 entries seen: 20,001 removed, 0 remaining, 0 uncertain.' report
[ "$(wc -l < report)" -lt 50 ]
