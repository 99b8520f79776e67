#!/bin/bash
# Pastes the suggested mode changes into a shell, for folders with odd names, and then really removes.
. "$(dirname "$0")/helpers.sh"

# Takes a shell and some targets. One round of advice has to be enough to remove them all.
paste_and_remove() {
  survey 1 -- "${@:2}"
  advice > "$top/advice"
  HOME=$top unprivileged $1 < "$top/advice" > "$top/pasted" 2>&1 \
    || fail "$1: $(tail -c 200 "$top/pasted")"
  unprivileged rm -r -- "${@:2}" < /dev/null || fail "$1: the advice wasn't enough"
}

lock() {
  for name in "$@"; do
    mkdir -- "$name"
    touch -- "$name/f"
    chmod 555 -- "$name"
  done
}

printable=(
  'old renders' ' lead' 'trail ' "it's" "'" '"' 'back\slash' 'end\' '$HOME' '$(touch ran)'
  '`touch ran`' 'a;touch ran' 'a&b' 'a|b' '>ran' '(a)' '*' 'b?stander' '[b]ystander' '{bystander,x}'
  '~' '~root' '#a' '!!' 'a!b' 'a=b' '%1' - -- -R -w --reference=bystander é 日本
)
unprintable=($'two\nlines' $'x\ntouch ran' $'end\n' $'tab\tbed' $'\r' $'\e[2J' $'\xff\xfe' $'\x01a1'
  $'it\'s\n' $'\\n\n' $'-\n' $'!!\n' $'\xe2\x80\xaegnp.exe')

mkdir here
cd here
lock bystander

# At a prompt, bash also expands ! and acts on tabs. A plain sh may not know $'…'.
for shell in 'bash -e' 'bash --norc -i' 'sh -e'; do
  names=("${printable[@]}")
  [ "$shell" = 'sh -e' ] || names+=("${unprintable[@]}")

  # They're spelled from the working folder, and then from the root.
  for prefix in '' ../; do
    lock "${names[@]/#/$prefix}"
    paste_and_remove "$shell" "${names[@]/#/$prefix}"
    [ "$(wc -l < "$top/advice")" = "${#names[@]}" ] || fail "$shell: expected a line for each"
    [ "$(ls -A)" = bystander ] || fail "$shell: a name was run as a command"
    [ "$(stat -c %a bystander)" = 555 ] || fail "$shell: another folder was changed"
  done

  # Each is an archive, which takes one recursive line, and has a link that leads out of it.
  for name in "${names[@]}"; do
    mkdir -p -- "$name/in"
    ln -s ../../bystander "./$name/in/out"
    chmod -R a-w -- "$name"
  done
  paste_and_remove "$shell" "${names[@]}"
  [ "$(grep -c '^  chmod -R u+w ' "$top/advice")" = "${#names[@]}" ] || fail "$shell: expected -R"
  [ "$(ls -A)" = bystander ] || fail "$shell: a name was run as a command"
  [ "$(stat -c %a bystander)" = 555 ] || fail "$shell: another folder was changed"
done

# A folder may be deeper than any one path can reach, whose limit is in bytes.
for shell in 'bash -e' 'sh -e'; do
  (
    for name in deep $(printf -- '-é%0200d ' {1..45}); do
      mkdir -- "$name"
      cd -- "$name"
      lock locked
    done
  )
  paste_and_remove "$shell" deep
done

# So may an archive, whose bottom is as far again below its top.
(
  for name in deep $(printf -- '-é%0200d ' {1..25}) archive $(printf '%0200d ' {1..25}); do
    mkdir -- "$name"
    cd -- "$name"
  done
  touch f
)
find deep -name archive -prune -execdir chmod -R a-w archive \;
paste_and_remove 'sh -e' deep
[ "$(wc -l < "$top/advice")" = 1 ] || fail "expected one line"
grep -qx "  env -C .* chmod -R u+w '.*/archive'" "$top/advice" || fail "expected it in pieces"
