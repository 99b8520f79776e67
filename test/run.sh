#!/bin/bash
# Checks odd names, lost output, a closed working folder and a very deep tree, on the real kernel.
. "$(dirname "$0")/helpers.sh"

# Any name comes out as one line, which a shell reads back as that name.
mkdir odd
touch odd/$'two\nlines' odd/$'\xff\xfe' odd/"it's" odd/$'\e[2J' odd/'$(x)' odd/-rf odd/é
survey 0 --list odd
[ "$(wc -l < "$out")" = 8 ] || fail "expected 8 entries"
while IFS=$'\t' read -r fate path _; do
  [ "$fate" = removed ] && eval "test -e $path" || fail "wrong line: $fate $path"
done < "$out"
survey 0 --list odd/$'\xff\xfe'

# Lost output isn't a success.
code=0
"$PROGRAM" --list odd > /dev/full 2> "$err" || code=$?
[ "$code" = 2 ] || fail "expected 2 for a full disk, but got $code"

# The working folder is read even if the same survey has met it below a closed folder.
mkdir -p shut/here/sub
touch shut/here/sub/f
(cd shut/here; chmod 600 ..; survey 1 --list "$top/shut" sub)
chmod 700 shut
prints $'removed\tsub/f\tdata-lost'

# The working folder may be closed as well, and the advice still has to work.
(
  cd shut/here
  chmod 600 .. .
  survey 1 sub
  advice | unprivileged sh -e || fail "the advice failed"
  survey 0 sub
)
chmod 700 shut

# A tree may be far deeper than the longest path.
python3 -c '
import os
for _ in range(3000):
    os.mkdir("deep")
    os.chdir("deep")
open("f", "w").close()
os.chmod(".", 0o555)'
survey 1 --list deep
chmod -R u+w deep
[ "$(grep -c ^remaining "$out")" = 3001 ] || fail "a read-only folder at the bottom keeps them all"
survey 0 --list deep
rm -r deep
[ "$(grep -c ^removed "$out")" = 3001 ] || fail "a deep tree goes whole"

# The survey can't read a link in /proc, but the tool goes through it, and takes the last name.
mkdir one other
echo x > one/f
ln one/f other/g
for target in /proc/self/cwd/other/g /proc/self/cwd/other; do
  survey 2 --list one "$target"
  prints_only ''
  grep -qF "can't follow $target to its end" "$err" || fail "$target has to be named"
done
