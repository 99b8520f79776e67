#!/bin/bash
# Checks that --list warns of data in a tree that's deeper than the limit on open files.
set -eu
trap 'chmod -R u+rwx .' EXIT

fail() { echo "$*"; tail -n 3 out err | cut -c -300; exit 1; }
unprivileged() {
  if [ "$(id -u)" = 0 ]; then setpriv --bounding-set=-all --inh-caps=-all "$@"; else "$@"; fi
}

warning="More data may be lost, since the tool may go where the survey couldn't see."

# Takes the limit on open files, and then the arguments.
survey() {
  local code=0
  (ulimit -n "$1"; unprivileged "$PROGRAM" "${@:2}") > out 2> err || code=$?
  [ "$code" = 1 ] || fail "${*:2}: expected exit code 1, but got $code"
}
prints() { grep -qxF "$1" out || fail "expected: $1"; }

# Stet's runtime puts a line of its own on standard error when it meets the limit.
warns() { [ "$(grep -cxF "$warning" err)" = "$1" ] || fail "expected the warning $1 time(s)"; }

bottom=deep$(printf '/d%.0s' {1..100})
mkdir -p "$bottom"
echo frame > "$bottom/f"
chmod -R 555 deep
chmod 755 "$bottom"

survey 64 --list deep
[ "$(cut -f 1 out | sort -u)" = remaining ] || fail "expected only what remains"
warns 1
survey 64 --list deep deep
warns 1
survey 64 deep
prints "$warning"
warns 0

survey 1024 --list deep
prints $'removed\t'"$bottom/f"$'\tdata-lost'
[ ! -s err ] || fail "expected nothing on standard error"

# A file's other name is down there.
mkdir a
ln "$bottom/f" a/f
survey 64 --list a deep
prints $'removed\ta/f\tdata-uncertain'
warns 1

# The warning comes even if nobody reads the list to its end, as with `| head`.
exec 3> >(true)
wait $!
(ulimit -n 64; unprivileged "$PROGRAM" --list deep) >&3 2> err || true
warns 1
