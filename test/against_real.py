#!/usr/bin/env python3
"""Surveys random trees, really removes the targets, and compares the two.

Usage: against_real.py [CASES [FIRST_SEED]], in an empty folder, with the built program in $PROGRAM.
"""
import collections
import os
import re

from random_case import IS_ROOT, Case, FrozenCase, SharedCase, check_cases, first_half, is_within, seeds
from reading import (
    absolute, read_chmods, read_data, read_drawing, read_listing, read_targets, read_totals
)

FATES = ["removed", "remaining", "uncertain"]
# In these, a link leads through a closed folder, the working folder is closed and below another, or
# the advice leaves a file's fate uncertain.
RARE_SEEDS = [3429, 4791, 5795, 5963, 6477, 12327, 33423]
OWNER_BITS = {"r": 0o400, "w": 0o200, "x": 0o100}


def check_seen(case, visits, fates, report, totals):
    """All that the tool meets is counted, refused targets too, and nothing outside the targets is.
    The report counts and draws the same entries as the list."""
    uncounted = {path for visit in visits for path in visit.met} - fates.keys()
    assert not uncounted, ("the tool meets these, and they weren't counted", uncounted)
    strays = fates.keys() - {path for visit in visits for path in visit.scope}
    assert not strays, ("no target leads to these", strays)

    counts = collections.Counter(fates.values())
    assert read_totals(report) == (len(fates), *(counts[fate] for fate in FATES)), report
    drawing = read_drawing(case, report)
    drawn = {path: "uncertain" if "[uncertain" in drawing[path] else "remaining" for path in drawing}
    assert drawn == {path: fate for path, fate in fates.items() if fate != "removed"}, report

    listable = {folder for visit in visits for folder in visit.listed}
    for path, remarks in drawing.items():
        if "can't be read" in remarks or "contents not seen" in remarks:
            assert path not in listable, ("it can be listed", path, remarks)
            totals["unread"] += 1
    totals["listable"] += len(listable)
    totals["refused targets"] += sum(fates.get(visit.named) == "remaining" for visit in visits)


def unknowable(case, visits, removal):
    """Returns the entries whose fate depends on an unreadable folder or on the tool's order, and
    whether the tool's exit code does."""
    stops = "--on-error=stop" in case.habits
    doubtful, may_complain = set(), False
    for index, visit in enumerate(visits):
        may_not_arrive = visit.way & doubtful or (stops and may_complain)
        may_give_up = stops and (visit.unreadable or f"{index} stops" in removal.stdout)
        if may_not_arrive or may_give_up:
            doubtful |= visit.met
        doubtful |= visit.unreadable
        doubtful |= {top for top in visit.met if any(is_within(path, top) for path in doubtful)}
        may_complain |= bool(visit.unreadable)
    return doubtful, may_complain


def check_doubt_has_cause(case, visits, survey, report, removal):
    """Nothing is uncertain without a cause of its own."""
    fates, data = read_listing(case, survey.stdout)
    doubtful, may_complain = unknowable(case, visits, removal)
    uncertain = {path for path in fates if fates[path] == "uncertain"}
    assert uncertain <= doubtful, ("this could be known", uncertain - doubtful, survey)
    assert "More data may be lost" not in report, ("the survey can see all that the tool can", report)
    assert survey.returncode != 3 or may_complain, ("the exit code could be known", survey)

    doubtful_files = {case.inodes.get(path) for path in uncertain}
    for path in data:
        assert data[path] != "data-uncertain" or case.inodes[path] in doubtful_files, (path, survey)


def check_data(case, fates, data, report, survivors, totals):
    """The report and the list both name each file that loses a name, and tell the truth about it."""
    names_of = collections.defaultdict(set)
    for path, inode in case.inodes.items():
        names_of[inode].add(path)

    lines, listed = read_data(case, report), {}
    for line in lines:
        names = names_of[case.inodes[line.path]]
        going = {name for name in names if fates.get(name) in ("removed", "uncertain")}
        actual = "data-kept" if names & survivors else "data-lost"
        assert line.fate in (actual, "data-uncertain"), (line, report)
        assert line.path in going - listed.keys(), ("it stays, or is named twice", line, report)
        assert (line.size, line.going) == (case.sizes[line.path], len(going)), (line, report)
        if line.still_named:
            assert line.still_named in names & survivors, (line, report)
        elif line.fate == "data-kept":
            assert line.elsewhere == len(names - going), (line, report)
        listed |= dict.fromkeys(going, line.fate)

    unwarned = case.inodes.keys() - survivors - listed.keys()
    assert not unwarned, ("these went without a warning", unwarned, report)
    assert data == listed, (data, report)
    totals["files with several names"] += sum(line.going > 1 for line in lines)


def check_prediction(case, totals):
    before = case.snapshot()
    survey = case.survey("--list")
    report = case.survey("--all").stdout
    assert case.snapshot() == before, "the survey changed something"
    fates, data = read_listing(case, survey.stdout)
    visits = case.visits()
    check_seen(case, visits, fates, report, totals)

    removal = case.remove()
    assert survey.returncode in (removal.returncode, 3), (survey, removal)
    survivors = case.survivors()
    assert case.kinds.keys() - survivors <= fates.keys(), ("it went unseen", survey, removal)
    for path, fate in fates.items():
        actual = "remaining" if path in survivors else "removed"
        assert fate in (actual, "uncertain"), (path, survey, removal)

    for path in survivors & case.inodes.keys():
        mode = os.lstat(path).st_mode & 0o7777
        assert mode == case.file_modes[case.inodes[path]], ("it stays, with a new mode", path)

    check_data(case, fates, data, report, survivors, totals)
    check_doubt_has_cause(case, visits, survey, report, removal)
    totals.update([*fates.values(), *data.values()])


def removed_by(case):
    fates, _ = read_listing(case, case.survey("--list").stdout)
    return {path for path in fates if fates[path] == "removed"}


def effects(case):
    """Returns how near each entry is to going, what each target removes, and how many errors the
    tool reports. What's only possible counts half."""
    fates, _ = read_listing(case, case.survey("--list").stdout)
    scores = {path: ["remaining", "uncertain", "removed"].index(fates[path]) for path in fates}
    return scores, *read_targets(case.survey("--all").stdout)


def is_needed(case, folder, letter):
    """Whether the removal would go worse without this one permission."""
    scores, summaries, errors = effects(case)
    mode = os.lstat(folder).st_mode
    os.chmod(folder, mode & ~OWNER_BITS[letter])
    scores_without, summaries_without, errors_without = effects(case)
    os.chmod(folder, mode)

    if any(scores_without.get(path, 0) < score for path, score in scores.items()):
        return True
    # A target needs its own path, even if a later one would remove the same entries.
    if letter == "x" and summaries_without != summaries:
        return True
    # The tool can ignore a missing target, but not a closed folder on the way to it.
    may_quiet = "-rf" in case.habits and (letter == "x" or "--on-error=stop" in case.habits)
    return may_quiet and errors_without > errors


def parents(paths):
    return {os.path.dirname(path) for path in paths}


def was_hidden(case, visit, opened):
    """Whether one of the opened folders kept the survey from seeing all of a target."""
    if opened & (visit.listed | parents(visit.way | visit.searched)):
        return True
    # The survey doesn't look behind a link that the kernel won't follow.
    if visit.is_behind_link and opened & visit.searched:
        return True
    # The working folder may be the only way round a closed folder above it.
    if case.cwd not in opened & visit.searched:
        return False
    is_below_opened = any(is_within(os.path.dirname(case.cwd), folder) for folder in opened)
    return is_below_opened or case.run("test", "-e", case.cwd).returncode != 0


def used_blindly(case, changes):
    """Returns the folders that are used by a target whose outcome the changes have uncovered. The
    survey couldn't know whether changing those would be of use."""
    opened = {folder for folder, letters in changes if letters != "w"}
    folders, uncovered, may_have_stopped = set(), set(), False
    for visit in case.visits():
        depends_on_earlier = may_have_stopped or uncovered & (visit.way | visit.scope)
        if depends_on_earlier or was_hidden(case, visit, opened):
            may_have_stopped = "--on-error=stop" in case.habits
            uncovered |= visit.scope
            folders |= visit.searched | visit.scope | parents(visit.scope - visit.only_emptied)
    return folders


def check_changes_are_needed(case, changes, report, totals):
    excused = used_blindly(case, changes) if "survey again" in report else set()
    for folder, letters in changes:
        for letter in letters:
            if is_needed(case, folder, letter):
                totals[f"needed {letter}"] += 1
            else:
                assert folder in excused, ("needless", folder, letter, report)


def changes_by(case, command):
    """Returns what a chmod is meant to add to each folder. With -R, an empty one isn't meant."""
    *_, rights, path = command
    top = absolute(case, path)
    below = [each for each in case.paths("folder") if is_within(os.path.dirname(each), top)]
    locked = [
        each
        for each in below
        if "-R" in command and case.children(each) and not os.lstat(each).st_mode & OWNER_BITS["w"]
    ]
    return [(folder, rights[len("u+") :]) for folder in [top, *locked]]


def can_unlock_whole(case, top):
    """Asks the real chmod -R, and puts the modes back."""
    paths = [path for path in case.kinds if is_within(path, top) and case.kinds[path] != "link"]
    modes = {path: os.lstat(path).st_mode for path in paths if os.path.lexists(path)}
    works = case.run("chmod", "-R", "u+w", os.path.relpath(top, case.cwd)).returncode == 0
    for path, mode in modes.items():
        os.chmod(path, mode)
    return works


def may_leave_frozen(case, top):
    """Whether a folder holds a file that chmod u+w changes, and that has a name that isn't called removed."""
    staying = {case.inodes[path] for path in case.inodes.keys() - removed_by(case)}
    for path, inode in case.inodes.items():
        if is_within(path, top) and inode in staying:
            mode = case.file_modes[inode]
            if not mode & OWNER_BITS["w"] or (mode & 0o2000 and os.lstat(path).st_gid != os.getegid()):
                return True
    return False


def check_grouping(case, commands, changes, report, totals):
    """A line has -R just if its folder qualifies, that works and it unfreezes nothing that stays. No
    line is left below it. The changes have been made."""
    visits = case.visits()
    may_empty, sure_to_empty, may_be_gone = set(), set(), set()
    for index, visit in enumerate(visits):
        may_empty |= visit.listed
        if index == 0 or not ("--on-error=stop" in case.habits or visit.way & may_be_gone):
            sure_to_empty |= visit.listed
        may_be_gone |= visit.met

    lines = {absolute(case, command[-1]): command for command in commands}
    for top, command in lines.items():
        below = {path: letters for path, letters in changes if is_within(os.path.dirname(path), top)}
        qualifies = command[-2] == "u+w" and set(below.values()) == {"w"}
        if "-R" in command:
            assert qualifies and top in may_empty and not below.keys() & lines, (command, report)
            totals["recursive"] += 1
        elif qualifies and top in sure_to_empty and "survey again" not in report:
            if can_unlock_whole(case, top):
                assert may_leave_frozen(case, top), ("one line would do", command, report)
                totals["left frozen"] += 1
            else:
                totals["can't be recursive"] += 1


def follow_advice(case, totals):
    """Makes the suggested mode changes, and surveys again as often as the report says to."""
    for _ in case.kinds:
        report = case.survey().stdout
        commands = read_chmods(report)
        if not commands:
            return
        changes = []
        for command in commands:
            changes += changes_by(case, command)
            case.run_chmod(command, report)
        totals["mode changes"] += len(commands)

        check_changes_are_needed(case, changes, report, totals)
        check_grouping(case, commands, changes, report, totals)
        if "survey again" not in report:
            changed = case.survey().stdout
            counts = re.search(r"With these: (.*\n)", report).group(1)
            assert f"seen: {counts}" in changed, (report, changed)
            foretold = re.findall(r"^  (Data .* last name) then: (.*)", report, re.MULTILINE)
            warnings = re.findall(r"^(Data .* last name): (.*)", changed, re.MULTILINE)
            assert foretold == warnings, ("the advice hides a loss", foretold, warnings)
    raise AssertionError("the advice never ends")


def check_advice_is_complete(case):
    """Unlocking every other folder of the user's gets no more removed."""
    removed = removed_by(case)
    modes = {}
    for path in case.paths("folder"):
        if os.path.lexists(path) and os.lstat(path).st_uid == os.geteuid():
            modes[path] = os.lstat(path).st_mode
            os.chmod(path, modes[path] | 0o700)
    assert removed_by(case) == removed, "more could have been removed"
    for path in reversed(modes):
        os.chmod(path, modes[path])


def check(case, totals):
    if case.seed % 2 or isinstance(case, FrozenCase):
        follow_advice(case, totals)
        check_advice_is_complete(case)
    check_prediction(case, totals)


def main():
    totals = check_cases(check, {
        Case: [*seeds(), *RARE_SEEDS],
        FrozenCase: first_half(seeds()),
        SharedCase: seeds() if IS_ROOT else [],
    })

    assert min(totals["removed"], totals["remaining"]) > 5 * totals["uncertain"] > 0
    assert min(totals["data-lost"], totals["data-kept"]) > 5 * totals["data-uncertain"]
    assert min(totals["mode changes"], totals["listable"], totals["unread"]) > 0
    assert min(totals["refused targets"], totals["files with several names"]) > 0
    assert min(totals[f"needed {letter}"] for letter in OWNER_BITS) > 0
    assert min(totals["recursive"], totals["left frozen"]) > 0
    assert totals["can't be recursive"] > 0 or not IS_ROOT


main()
