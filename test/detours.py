#!/usr/bin/env python3
"""Sends some targets and links of random trees round through /proc, where the survey can't follow.
It has to decline if the tool gets there, and otherwise to be right about a real removal.

Usage: detours.py [CASES [FIRST_SEED]], in an empty folder, with the built program in $PROGRAM.
"""
import copy
import os
import re

from random_case import HOME, Case, check_cases, seeds
from reading import read_chmods, read_listing

# A link to /proc/self/root, so a path leads to the same place with this in front of it.
PORTAL = HOME + "/portal"


def point(link, text):
    if os.path.lexists(link):
        os.unlink(link)
    os.symlink(text, link)


class DetourCase(Case):
    def restrict(self):
        for link in self.paths("link"):
            point(link, self.divert(os.path.dirname(link), os.readlink(link), 0.5))
        self.targets = [self.divert(self.cwd, target, 0.15) for target in self.targets]
        if self.random.random() < 0.4 and "--on-error=stop" not in self.habits:
            self.habits.append("--on-error=stop")
        super().restrict()

    def divert(self, start, path, chance):
        return PORTAL + os.path.join(start, path) if self.random.random() < chance else path

    def with_targets(self, targets):
        case = copy.copy(self)
        case.targets = targets
        return case

    def gets_to_portal(self, target):
        """Asks the kernel. For this, the portal leads to an error that nothing else here gives."""
        if {"--trailing-slash=refuse", "--trailing-slash=strip"} & set(self.habits):
            target = target.rstrip("/")
        point(PORTAL, "x" * 300)
        answer = self.run("env", "LC_ALL=C", "stat", "--", target)
        point(PORTAL, "/proc/self/root")
        return "File name too long" in answer.stderr

    def remove_until_portal(self):
        """Returns the tool's exit code so far, and the index of the target that gets there."""
        exit_code = 0
        for index, target in enumerate(self.targets):
            if self.gets_to_portal(target):
                return exit_code, index
            exit_code |= self.with_targets([target]).remove().returncode
            if exit_code and "--on-error=stop" in self.habits:
                break
        return exit_code, None

    def is_in_doubt_before(self, index):
        """Whether the earlier targets leave it open what's gone, or if the tool has stopped.
        against_real.py checks that such doubt has a cause."""
        earlier = self.with_targets(self.targets[:index]).survey("--list")
        may_have_stopped = earlier.returncode == 3 and "--on-error=stop" in self.habits
        return may_have_stopped or "uncertain\t" in earlier.stdout


def message(target):
    return f"before-rm: can't follow {target} to its end. Give it by another path, or leave it out\n"


def check_survey(case, totals):
    survey, report = case.survey("--list"), case.survey()
    assert survey.returncode == report.returncode, (survey, report)
    detours = [index for index, target in enumerate(case.targets) if case.gets_to_portal(target)]
    doubtful = [index for index in detours if case.is_in_doubt_before(index)]
    exit_code, reached = case.remove_until_portal()

    if survey.returncode == 2:
        causes = [index for index in doubtful if reached is None or index < reached]
        causes += [] if reached is None else [reached]
        assert survey.stderr in [message(case.targets[index]) for index in causes], (causes, survey)
        assert (survey.stdout, report.stdout, report.stderr) == ("", "", survey.stderr), report
        totals["declined" if reached is not None else "declined in doubt"] += 1
        return

    assert reached is None, ("the tool goes where the survey can't follow", reached, survey)
    assert survey.returncode in (exit_code, 3) and not survey.stderr, survey
    fates, _ = read_listing(case, survey.stdout)
    survivors = case.survivors()
    assert case.kinds.keys() - survivors <= fates.keys(), ("it went unseen", survey)
    for path, fate in fates.items():
        assert fate in ("remaining" if path in survivors else "removed", "uncertain"), (path, survey)
    totals["not reached" if detours else "no detour"] += 1


def check_advice(case, totals):
    """Unless it says to survey again, the advice doubts its figures just if the next survey declines."""
    report = case.survey().stdout
    commands = read_chmods(report)
    if not commands or "survey again" in report:
        return
    for command in commands:
        case.run_chmod(command, report)

    doubt = re.search(r"These figures may be wrong, since the survey can't follow (\S+) to", report)
    changed = case.survey()
    assert changed.stderr == (message(doubt.group(1)) if doubt else ""), (report, changed)
    totals["doubtful advice" if doubt else "sure advice"] += 1


def check(case, totals):
    check_advice(case, totals)
    check_survey(case, totals)


def main():
    point(PORTAL, "/proc/self/root")
    totals = check_cases(check, {DetourCase: seeds()})

    assert min(totals["declined"], totals["not reached"], totals["no detour"]) > 0
    assert min(totals["doubtful advice"], totals["sure advice"]) > 0
    assert totals["declined"] > 5 * totals["declined in doubt"]


main()
