# What the shell scripts share. Each one starts in an empty folder, with the built program in
# $PROGRAM, and reads this file first.
set -eu

top=$PWD
scripts=$(dirname "$(realpath "${BASH_SOURCE[0]}")")

# A folder that a script has locked has to be opened before it can be cleared away.
trap 'chmod -R u+rwx "$top"' EXIT

# These hold what the last survey printed.
out=$top/out
err=$top/err
touch "$out" "$err"

fail() { echo "$*"; tail -n 40 "$out" "$err" | cut -c -200; exit 1; }
skip() { echo "$1" > "$SKIP_FILE"; exit 0; }
is_root() { [ "$(id -u)" = 0 ]; }

# Runs a command with modes that bind it. For that, root gives up all but these capabilities.
capabilities=-all
unprivileged() {
  if is_root; then setpriv --bounding-set="$capabilities" --inh-caps=-all "$@"; else "$@"; fi
}

# Takes a name for the new working folder, and the files to put in it.
new_tree() {
  mkdir "$top/$1"
  cd "$top/$1"
  for file in "${@:2}"; do
    mkdir -p "$(dirname "$file")"
    touch "$file"
  done
}

# Takes a folder and the lines of its ACL, as acl.py does. Fails if the disk has no ACLs.
set_acl() { python3 "$scripts/acl.py" "$@"; }

# Takes the exit code to expect, and then the program's arguments. A script may lower the time limit.
max_seconds=60
survey() {
  local code=0
  unprivileged timeout "$max_seconds" "$PROGRAM" "${@:2}" > "$out" 2> "$err" || code=$?
  [ "$code" = "$1" ] || fail "$(cut -c -200 <<< "${*:2}"): expected exit code $1, but got $code"
}

# These check the last survey's output for a whole line, for all of it (with escapes such as \t), and
# for any part of it.
prints() { grep -qxF -- "$1" "$out" || fail "expected the line: $1"; }
prints_only() { printf '%b' "$1" | cmp -s - "$out" || fail "expected just: $1"; }
says() { [[ $(< "$out") == *"$1"* ]] || fail "expected: $1"; }
never_says() { [[ $(< "$out") != *"$1"* ]] || fail "didn't expect: $1"; }

# Takes the one line that it should have put on standard error.
complains() { printf '%s\n' "$1" | cmp -s - "$err" || fail "expected the error: $1"; }
never_complains() { [ ! -s "$err" ] || fail "expected nothing on standard error"; }

# Prints the commands that it suggested.
advice() { LC_ALL=C sed -n '/^Mode changes/,/^  With these/p' "$out" | sed '1d;$d'; }
advice_is() { [ "$(advice)" = "$(printf '  %s\n' "$@")" ] || fail "expected the advice: $*"; }
