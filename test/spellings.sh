#!/bin/bash
# Surveys 15,000 files that each have a hard link whose name differs only in case.
. "$(dirname "$0")/helpers.sh"
max_seconds=20

python3 -c '
import os
os.mkdir("tex")
for number in range(15000):
    open(f"tex/{number}.JPG", "w").close()
    os.link(f"tex/{number}.JPG", f"tex/{number}.jpg")'

survey 0 tex/*
says '30,000 entries seen: 30,000 removed, 0 remaining, 0 uncertain.'
says 'Data losing its last name: 15,000 files'

survey 4 --keep tex tex/*.JPG
says 'What you keep: 15,000 gone, 0 broken, 0 thinned, 0 at risk'
says 'Data losing its last name: none'
