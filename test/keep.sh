#!/bin/bash
# Checks what's said of kept entries, on the real kernel and with modes that bind the user.
. "$(dirname "$0")/helpers.sh"

# Takes the lines of the report's section.
section_is() {
  [ "$(sed -n '/^What you keep:/,/^$/p' "$out")" = "$(printf '%s\n' "$@")" ] || fail "expected: $*"
}

# Takes the path and the reason.
cannot_keep() {
  survey 2 -f --keep "$1" x
  prints_only ''
  complains "before-rm: can't keep $1: $2"
}

no_harm='What you keep: 0 gone, 0 broken, 0 thinned, 0 at risk'
one_broken='What you keep: 0 gone, 1 broken, 0 thinned, 0 at risk'
one_thinned='What you keep: 0 gone, 0 broken, 1 thinned, 0 at risk'

# A link is broken by the removal of another link, although its file stays.
new_tree links
mkdir -p renders/fog portfolio
echo frame > renders/fog/1.exr
ln -s renders/fog latest
ln -s ../latest/1.exr portfolio/fog.exr
ln -s ../latest/nothing portfolio/old
survey 4 --keep portfolio latest
section_is "$one_broken" '  broken: portfolio/fog.exr, since target 1 removes latest'
survey 4 --list --keep portfolio latest
prints_only 'removed\tlatest\nkept-broken\tportfolio/fog.exr\n'

survey 4 --keep latest renders
section_is "$one_broken" '  broken: latest, since target 1 removes renders'
for target in renders/fog/1.exr latest/; do
  survey 4 --keep latest "$target"
  section_is "$one_thinned" '  thinned: latest, since target 1 removes renders/fog/1.exr'
done
survey 0 --keep latest/ latest
section_is "$no_harm"

# A kept hard link keeps the data, but not another name.
new_tree hard_links
mkdir renders portfolio
echo frame > renders/1.exr
ln renders/1.exr portfolio/best.exr
survey 0 --keep portfolio renders
prints '       6 B  renders/1.exr, still named portfolio/best.exr'
prints '2 entries seen: 2 removed, 0 remaining, 0 uncertain.'
survey 4 --keep renders/1.exr renders
section_is 'What you keep: 1 gone, 0 broken, 0 thinned, 0 at risk' \
  '  gone: renders/1.exr, since target 1 removes renders/1.exr'

# Only the advice would break the link.
new_tree read_only
mkdir -p renders/final portfolio
touch renders/draft.exr renders/final/poster.png
ln -s ../renders/final/poster.png portfolio/p
chmod 555 renders/final
survey 1 --keep portfolio renders
section_is "$no_harm"
prints '  chmod u+w renders/final'
prints '  What you keep then: 0 gone, 1 broken, 0 thinned, 0 at risk'
prints '    broken: portfolio/p, since target 1 removes renders'

survey 4 --on-error stop --keep-ending .exr renders
section_is 'What you keep: 0 gone, 0 broken, 0 thinned, 1 at risk' \
  '  at-risk: renders/draft.exr, since target 1 may remove renders/draft.exr'

# The survey can't tell.
new_tree hidden
mkdir -p portfolio/private
touch x portfolio/private/a
ln -s /proc/self/cwd/x portfolio/l
chmod 000 portfolio/private
survey 4 --keep portfolio x
section_is 'What you keep: 0 gone, 0 broken, 0 thinned, 2 at risk' \
  "  at-risk: portfolio/l, since the survey can't follow the link to its end" \
  "  at-risk: portfolio/private, since the survey can't examine its contents"
cannot_keep portfolio/private/a "the path goes through a folder that can't be entered"
cannot_keep /proc/self/cwd/x "the survey couldn't follow the path to its end"
cannot_keep portfolio/l/ "the survey couldn't follow the path to its end"

# An ending is any bytes.
new_tree odd
touch $'a\xff' a-v2 b
survey 4 --list --keep-ending $'\xff' --keep-ending=-v2 $'a\xff' a-v2 b
prints $'kept-gone\t$\'a\\xff\''
prints $'kept-gone\ta-v2'

# What lies deeper than the limit on open files may go, or may be a link to what does.
new_tree deep
bottom=deep$(printf '/d%.0s' {1..100})
mkdir -p "$bottom"
touch x "$bottom/f"
ln -s "$PWD/x" "$bottom/l"
(ulimit -n 64; survey 4 --list --keep "$bottom/f" deep)
prints $'kept-at-risk\t'"$bottom/f"
(ulimit -n 64; survey 4 --keep deep x)
prints 'What you keep: 0 gone, 0 broken, 0 thinned, 1 at risk'
survey 4 --keep deep x
prints "$one_broken"
