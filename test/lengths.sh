#!/bin/bash
# Pads targets to either side of the longest path, in each place that takes padding, and compares the
# survey with a real removal.
set -eu

for size in 4094 4095 4096 4097 9000; do
  slashes=$(printf "%$((size - 3))s" '' | tr ' ' /)
  for target in ".${slashes}/a" ".${slashes}a/" ".${slashes}l/" "a${slashes}/f" \
      "a${slashes}//" "l${slashes}//" "a/f${slashes}" "a/.${slashes}"; do
    mkdir -p a
    touch a/f
    ln -sfn a l

    predicted=0 actual=0
    "$PROGRAM" --list "$target" > list || predicted=$?
    rm -r "$target" 2> /dev/null || actual=$?
    gone=$(for path in a a/f l; do [ -e $path ] || [ -L $path ] || echo $path; done)

    if [ "$predicted" != "$actual" ] || [ "$(grep ^removed list | cut -f 2 | sort)" != "$gone" ]; then
      echo "$(tr -s / <<< "$target") in $size bytes: the survey gave $predicted, and rm $actual"
      exit 1
    fi
  done
done
