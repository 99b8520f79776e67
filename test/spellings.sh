#!/bin/sh
# Surveys 15,000 files that each have a hard link whose name differs only in case.
set -eu

python3 -c '
import os
os.mkdir("tex")
for number in range(15000):
    open(f"tex/{number}.JPG", "w").close()
    os.link(f"tex/{number}.JPG", f"tex/{number}.jpg")'

timeout 20 "$PROGRAM" tex/* > report
grep -qF '30,000 entries seen: 30,000 removed, 0 remaining, 0 uncertain.' report
grep -qF 'Data losing its last name: 15,000 files' report

code=0
timeout 20 "$PROGRAM" --keep tex tex/*.JPG > report || code=$?
[ "$code" = 4 ]
grep -qF 'What you keep: 15,000 gone, 0 broken, 0 thinned, 0 at risk' report
grep -qF 'Data losing its last name: none' report
