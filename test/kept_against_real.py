#!/usr/bin/env python3
"""Keeps parts of random trees, really removes the targets, and compares the harm with what was said.

Usage: kept_against_real.py [CASES [FIRST_SEED]], in an empty folder, with the program in $PROGRAM.
"""
import collections
import os
import re

from random_case import (
    IS_ROOT, NAMES, TOP, Case, SharedCase, check_cases, first_half, is_contained, is_within, named_by,
    seeds, steps_of,
)
from reading import absolute, read_chmods, read_listing

HARMS = ["gone", "broken", "thinned", "at-risk"]

# The steps are the entries that the link's path needs.
Lead = collections.namedtuple("Lead", "end steps")


class KeptCase(Case):
    def restrict(self):
        """Works out what each path and link means, before any mode is in the way."""
        typed = [self.spell(self.cwd)] if self.random.random() < 0.4 else []
        typed += [TOP] if self.random.random() < 0.4 else []
        sound_links = [link for link in self.paths("link") if os.path.exists(link)]
        typed += [os.path.relpath(link) for link in sound_links if self.random.random() < 0.2]
        self.kept_paths = [path for path in typed if is_contained(path)]
        self.endings = self.random.sample(NAMES, self.random.randint(0 if self.kept_paths else 1, 1))
        self.tops = {
            os.path.realpath(path) if path.endswith("/") else named_by(path) for path in self.kept_paths
        }
        self.leads = {link: lead_of(link) for link in sound_links}
        super().restrict()

    def __str__(self):
        return f"{super().__str__()}, keeping {self.kept_paths} and the endings {self.endings}"

    def survey_keeping(self, *options):
        paths = [f"--keep={path}" for path in self.kept_paths]
        return self.survey(*paths, *[f"--keep-ending={end}" for end in self.endings], *options)

    def kept(self, seen):
        tops = self.tops | {path for path in seen if path.endswith(tuple(self.endings))}
        return {path for path in self.kinds if any(is_within(path, top) for top in tops)}

    def ask(self, path, *command):
        """Asks the kernel, by the path from the working folder and by the one from the root."""
        paths = [os.path.relpath(path, self.cwd), path]
        return [self.run("env", "LC_ALL=C", *command, each) for each in paths]

    def is_denied(self, path):
        return all("denied" in answer.stderr for answer in self.ask(path, "stat", "-L"))

    def harm_by(self, path, removed):
        """Returns the first that applies of gone, broken and thinned, as README.md defines them."""
        if path in removed:
            return "gone"
        if path not in self.leads:
            return None
        end, steps = self.leads[path]
        if removed & (steps | {end}):
            return "broken"
        return "thinned" if any(is_within(each, end) for each in removed) else None

    def hides_contents(self, folder):
        if self.kinds[folder] != "folder":
            return False
        rights = ["-r", "-x"] if self.children(folder) else ["-r"]
        return any(all(each.returncode for each in self.ask(folder, "test", right)) for right in rights)


class SharedKeptCase(KeptCase, SharedCase):
    """The same, with ACLs and some capabilities."""


def lead_of(link):
    steps = {os.path.join(*step) for step in steps_of(link + "/.") if step[1] not in (".", "..")}
    return Lead(os.path.realpath(link), steps)


def read_harms(case, listing):
    """Returns the list's usual lines, and each kept entry's harm by its absolute path."""
    usual = re.sub(r"^kept-.*\n", "", listing, flags=re.MULTILINE)
    assert listing.startswith(usual), ("the harms come last", listing)
    rows = [line.removeprefix("kept-").split("\t") for line in listing[len(usual) :].splitlines()]
    paths = [path for _, path in rows]
    assert paths == sorted(set(paths)), listing
    return usual, {absolute(case, path): harm for harm, path in rows}


def read_section(case, report, title):
    """Returns the counts and the lines, where a gone folder's line stands for its contents."""
    found = re.search(rf"^( *){title}: (.*)\n((?:\1  .*\n)*)", report, re.MULTILINE)
    if not found:
        return None, {}
    harms = {}
    for line in found.group(3).splitlines():
        harm, shown = re.match(r" +(\S+): ([^,]+)", line).groups()
        path = absolute(case, shown)
        covered = [each for each in case.kinds if is_within(each, path)] if harm == "gone" else [path]
        assert not harms.keys() & covered, ("it has two lines", path, report)
        harms |= dict.fromkeys(covered, harm)
    return [int(count) for count in re.findall(r"\d+", found.group(2))], harms


def counts_of(harms):
    return [list(harms.values()).count(harm) for harm in HARMS]


def check_survey(case, totals):
    """Returns the seen entries, and the harms that the list and the report agree on."""
    plain, survey = case.survey("--list"), case.survey_keeping("--list")
    usual, harms = read_harms(case, survey.stdout)
    assert usual == plain.stdout, ("keeping changed the survey", plain, survey)
    assert survey.returncode == (4 if harms else plain.returncode), (plain, survey)

    report = case.survey_keeping("--all")
    assert read_section(case, report.stdout, "What you keep") == (counts_of(harms), harms), report
    assert report.returncode == survey.returncode, (report, survey)
    assert read_chmods(report.stdout) == read_chmods(case.survey().stdout), report

    fates, _ = read_listing(case, usual)
    assert harms.keys() <= case.kept(fates), ("some of these aren't kept", harms)
    removed = {path for path in fates if fates[path] == "removed"}
    doubted = {path for path in fates if fates[path] != "remaining"}
    for path in [path for path in harms if harms[path] == "at-risk"]:
        cannot_tell = case.is_denied(path) or case.hides_contents(path)
        may_happen = case.harm_by(path, doubted) and not case.harm_by(path, removed)
        assert cannot_tell or may_happen, ("this could be known", path, report.stdout)
    totals.update(harms.values())
    return fates.keys(), harms


def follow_advice(case, harms, totals):
    """Makes the mode changes, and returns the harms that the advice foretells."""
    report = case.survey_keeping("--all").stdout
    counts, changes = read_section(case, report, "What you keep then")
    then = {path: harm for path, harm in (harms | changes).items() if harm != "unharmed"}
    assert counts == (counts_of(then) if then != harms else None), report

    for command in read_chmods(report):
        case.run_chmod(command, report)
    if "survey again" not in report:
        assert read_harms(case, case.survey_keeping("--list").stdout)[1] == then, report
    totals["changed by the advice"] += then != harms
    return then


def check_removal(case, seen, harms, hiding, totals):
    case.remove()
    removed = case.kinds.keys() - case.survivors()
    for path in case.kept(seen):
        said, actual = harms.get(path), case.harm_by(path, removed)
        if said in ("broken", "thinned"):
            # A worse harm may have been only possible.
            assert actual in HARMS[: HARMS.index(said) + 1], (path, said, actual)
        elif said == "gone":
            assert actual == "gone", (path, actual)
        elif said is None and (path in seen or not any(is_within(path, top) for top in hiding)):
            assert actual is None, ("there was no warning", path, actual)
            assert path not in case.leads or os.path.samefile(path, case.leads[path].end), path
            totals["unharmed links" if path in case.leads else "unharmed"] += 1


def check(case, totals):
    unreached = [path for path in case.kept_paths if case.run("stat", "--", path).returncode != 0]
    if unreached:
        survey = case.survey_keeping()
        assert (survey.returncode, survey.stdout) == (2, ""), survey
        assert survey.stderr.startswith(f"before-rm: can't keep {unreached[0]}: "), survey
        totals["can't keep"] += 1
        return

    seen, harms = check_survey(case, totals)

    # Such a folder's warning stands for the names in it that the survey couldn't find.
    hiding = [path for path in harms if case.hides_contents(path)]
    if case.seed % 2:
        harms = follow_advice(case, harms, totals)
    check_removal(case, seen, harms, hiding, totals)


def main():
    totals = check_cases(check, {
        KeptCase: seeds(),
        SharedKeptCase: first_half(seeds()) if IS_ROOT else [],
    })

    kinds = [*HARMS, "unharmed", "unharmed links", "can't keep", "changed by the advice"]
    assert min(totals[kind] for kind in kinds) > 0


main()
