#!/bin/bash
# Runs the built program, $PROGRAM, in an empty folder.
set -eu

fail() { echo "$*"; exit 1; }

# Any name comes out as one line, which a shell reads back as that name.
mkdir odd
touch odd/$'two\nlines' odd/$'\xff\xfe' odd/"it's" odd/$'\e[2J' odd/'$(x)' odd/-rf odd/é
"$PROGRAM" --list odd > list
[ "$(wc -l < list)" = 8 ] || fail "expected 8 entries: $(cat list)"
while IFS=$'\t' read -r fate path _; do
  [ "$fate" = removed ] && eval "test -e $path" || fail "wrong line: $fate $path"
done < list
"$PROGRAM" --list odd/$'\xff\xfe' > list

# Lost output isn't a success.
code=0
"$PROGRAM" --list odd > /dev/full 2> error || code=$?
[ "$code" = 2 ] || fail "expected 2 for a full disk, but got $code"

# The working folder is read even if the same survey has met it below a closed folder.
unprivileged() {
  if [ "$(id -u)" = 0 ]; then setpriv --bounding-set=-all --inh-caps=-all "$@"; else "$@"; fi
}
mkdir -p shut/here/sub
touch shut/here/sub/f
(top=$PWD; cd shut/here; chmod 600 ..; unprivileged "$PROGRAM" --list "$top/shut" sub || true) > list
chmod 700 shut
grep -qx $'removed\tsub/f\tdata-lost' list || fail "below a closed folder: $(cat list)"

# The working folder may be closed as well, and the advice still has to work.
(
  cd shut/here
  chmod 600 .. .
  eval "$(unprivileged "$PROGRAM" sub | sed -n 's/^  chmod/unprivileged chmod/p')"
  unprivileged "$PROGRAM" sub
) > report || fail "in a closed folder: $(cat report)"
chmod 700 shut

# A tree may be far deeper than the longest path.
python3 -c '
import os
for _ in range(3000):
    os.mkdir("deep")
    os.chdir("deep")
open("f", "w").close()
os.chmod(".", 0o555)'
unprivileged "$PROGRAM" --list deep > list || true
chmod -R u+w deep
[ "$(grep -c ^remaining list)" = 3001 ] || fail "a read-only folder at the bottom keeps them all"
unprivileged "$PROGRAM" --list deep > list
rm -r deep
[ "$(grep -c ^removed list)" = 3001 ] || fail "a deep tree goes whole"

# The survey can't read a link in /proc, but the tool goes through it, and takes the last name.
mkdir one other
echo x > one/f
ln one/f other/g
for target in /proc/self/cwd/other/g /proc/self/cwd/other; do
  code=0
  "$PROGRAM" --list one "$target" > list 2> error || code=$?
  [ "$code" = 2 ] && [ ! -s list ] || fail "$target may be its other name: $(cat list)"
  grep -qF "can't follow $target to its end" error || fail "$target has to be named: $(cat error)"
done
