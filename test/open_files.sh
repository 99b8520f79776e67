#!/bin/bash
# Checks that --list warns of data in a tree that's deeper than the limit on open files.
. "$(dirname "$0")/helpers.sh"

warning="More data may be lost, since the tool may go where the survey couldn't see."

# Stet's runtime puts a line of its own on standard error when it meets the limit.
warns() { [ "$(grep -cxF "$warning" "$err")" = "$1" ] || fail "expected the warning $1 time(s)"; }

bottom=deep$(printf '/d%.0s' {1..100})
mkdir -p "$bottom"
echo frame > "$bottom/f"
chmod -R 555 deep
chmod 755 "$bottom"

(ulimit -n 64; survey 1 --list deep)
[ "$(cut -f 1 "$out" | sort -u)" = remaining ] || fail "expected only what remains"
warns 1
(ulimit -n 64; survey 1 --list deep deep)
warns 1
(ulimit -n 64; survey 1 deep)
prints "$warning"
warns 0

(ulimit -n 1024; survey 1 --list deep)
prints $'removed\t'"$bottom/f"$'\tdata-lost'
never_complains

# A file's other name is down there.
mkdir a
ln "$bottom/f" a/f
(ulimit -n 64; survey 1 --list a deep)
prints $'removed\ta/f\tdata-uncertain'
warns 1

# The warning comes even if nobody reads the list to its end, as with `| head`.
exec 3> >(true)
wait $!
(ulimit -n 64; unprivileged "$PROGRAM" --list deep) >&3 2> "$err" || true
warns 1
