#!/usr/bin/env python3
"""Surveys random trees, really removes the targets, and compares the two.

Usage: against_real.py [CASES [FIRST_SEED]], in an empty folder, with the built program in $PROGRAM.
"""
import collections
import os
import random
import re
import shutil
import subprocess
import sys

PROGRAM = os.path.abspath(os.environ["PROGRAM"])
HOME = os.path.realpath(".")
TOP = HOME + "/top"
IS_ROOT = os.geteuid() == 0
# Modes don't bind root, unless it gives up its capabilities.
UNPRIVILEGED = ["setpriv", "--bounding-set=-all", "--inh-caps=-all"] if IS_ROOT else []
REMOVER = os.path.join(os.path.dirname(os.path.abspath(__file__)), "remover.py")
SLASH_HABITS = [[f"--trailing-slash={habit}"] for habit in ("follow", "refuse", "strip")]
OTHER_HABITS = ["--dots=empty", "--on-error=stop"]
NAMES = ["a", "b", "c", "d"]
UNREADABLE_MODES = [0o000, 0o100, 0o300]
LIST_ONLY_MODES = [0o400, 0o444, 0o600, 0o644]
FOLDER_MODES = [0o755] * 14 + [0o555, 0o1777] * 3 + [0o777] + UNREADABLE_MODES + LIST_ONLY_MODES


class Case:
    """A random tree below TOP, a working folder in it, and some targets."""

    def __init__(self, seed):
        self.random = random.Random(seed)
        self.kinds = {TOP: "folder"}  # Parents come before what they hold.
        os.mkdir(TOP)
        self.fill(TOP, 3)
        for path in self.paths("link"):
            os.symlink(self.spell(os.path.dirname(path)), path)

        self.cwd = self.random.choice([TOP] * 4 + self.paths("folder"))
        os.chdir(self.cwd)
        typed = [self.spell(self.cwd) for _ in range(self.random.randint(1, 4))]
        self.targets = [target for target in typed if is_contained(target)] or ["missing"]
        self.prefix = [] if self.random.random() < 0.1 else UNPRIVILEGED
        self.habits = self.random.choice([["-r"], ["-rf"]])
        if self.random.random() < 0.4:
            self.habits += self.random.choice(SLASH_HABITS)
            self.habits += self.random.sample(OTHER_HABITS, self.random.randint(0, 2))
        self.has_unreadable = False
        self.inodes = {path: os.lstat(path).st_ino for path in self.paths("file")}
        self.folders_by_inode = {os.lstat(path).st_ino: path for path in self.paths("folder")}
        self.restrict()

    def paths(self, kind):
        return [path for path in self.kinds if self.kinds[path] == kind]

    def fill(self, folder, depth):
        for name in self.random.sample(NAMES, self.random.randint(2 if depth == 3 else 0, 4)):
            path = f"{folder}/{name}"
            kind = self.random.choice(["folder"] * depth * 2 + ["file", "file", "link", "link"])
            files = self.paths("file")
            self.kinds[path] = kind
            if kind == "folder":
                os.mkdir(path)
                self.fill(path, depth - 1)
            elif kind == "file" and files and self.random.random() < 0.3:
                os.link(self.random.choice(files), path)
            elif kind == "file":
                with open(path, "w") as file:
                    file.write("x" * self.random.randint(0, 50))

    def spell(self, start):
        """Returns a path that mostly leads to an entry, often by a detour."""
        choose = self.random.choice
        goal = choose(list(self.kinds))
        via = choose([start, start, choose(self.paths("folder"))])
        path = os.path.relpath(goal, via)
        if via != start:
            path = f"{os.path.relpath(via, start)}/{path}"
        if self.random.random() < 0.1:
            path = goal
        if self.kinds[goal] == "link":
            return path + choose(["", "/", "/", "//", "/.", f"/{choose(NAMES)}", f"/../{choose(NAMES)}"])
        return path + choose([""] * 12 + ["/", "/", "/.", "/..", f"/{choose(NAMES)}"])

    def restrict(self):
        for path, kind in reversed(self.kinds.items()):
            if IS_ROOT and self.random.random() < 0.15:
                os.lchown(path, 4242, self.random.choice([0, 4242]))
            if kind == "folder":
                mode = self.random.choice(FOLDER_MODES)
                is_own = os.lstat(path).st_uid == os.geteuid()
                self.has_unreadable |= not mode & (0o400 if is_own else 0o044)
                os.chmod(path, mode)
            elif kind == "file":
                os.chmod(path, self.random.choice([0o644, 0o444, 0o000]))

    def run(self, *command):
        return subprocess.run(
            self.prefix + list(command), stdin=subprocess.DEVNULL, capture_output=True, text=True
        )

    def survey(self, *options):
        return self.run(PROGRAM, *self.habits, *options, "--", *self.targets)

    def remove(self):
        tool = ["rm"] if len(self.habits) == 1 else [sys.executable, "-IS", REMOVER]
        return self.run(*tool, *self.habits, "--", *self.targets)

    def listable(self):
        """Returns the folders that the tool would try to empty, and that the kernel lets it list."""
        habits = [habit for habit in self.habits if habit != "--on-error=stop"]
        walk = self.run(sys.executable, "-IS", REMOVER, "--dry-run", *habits, "--", *self.targets)
        assert not walk.stderr, walk
        return {self.folders_by_inode[int(inode)] for inode in walk.stdout.split()}

    def snapshot(self):
        facts = {}
        for path in self.kinds:
            if os.path.lexists(path):
                stat = os.lstat(path)
                facts[path] = (stat.st_mode, stat.st_ino, stat.st_ctime_ns, stat.st_mtime_ns)
        return facts

    def survivors(self):
        for path in self.paths("folder"):
            if os.path.lexists(path):
                os.chmod(path, 0o755)
        return {path for path in self.kinds if os.path.lexists(path)}

    def clear(self):
        os.chdir(HOME)
        if TOP in self.survivors():
            shutil.rmtree(TOP)


def is_contained(target):
    """The removal is real, so no target may lead out of the tree, with or without its last link."""
    folder, name = os.path.split(target.rstrip("/"))
    places = [os.path.realpath(target), os.path.normpath(f"{os.path.realpath(folder)}/{name}")]
    return all(place == TOP or place.startswith(TOP + "/") for place in places)


def read_listing(case, listing):
    """Returns the fates of the entries and of the files' data, by their absolute paths."""
    lines = [line.split("\t") for line in listing.replace("/proc/self/cwd", ".").splitlines()]
    rows = {os.path.normpath(os.path.join(case.cwd, line[1])): line for line in lines}
    fates = {path: row[0] for path, row in rows.items()}
    assert len(fates) == len(lines), "an entry was counted twice"
    assert fates.keys() <= case.kinds.keys(), "an entry was made up"
    return fates, {path: row[2] for path, row in rows.items() if len(row) == 3}


def read_drawing(case, report):
    """Returns the remarks on each entry of the tree that would remain, by its absolute path."""
    drawing = report.split("What would remain\n")[1].split("\n\n")[0]
    names, remarks = [], {}
    for line in drawing.replace("/proc/self/cwd", ".").splitlines():
        indent, name, rest = re.fullmatch(r"  ([ │├└─]*)(\S+)(.*)", line).groups()
        names[len(indent) // 4 :] = [name]
        remarks[os.path.normpath(os.path.join(case.cwd, *names))] = rest
    return remarks


def check_listable_is_seen(case, fates, totals):
    """Every name that the tool can list is counted, and its folder isn't said to be unreadable."""
    listable = case.listable()
    uncounted = {path for path in case.kinds if os.path.dirname(path) in listable} - fates.keys()
    assert not uncounted, ("names that can be listed weren't counted", uncounted)

    for path, remarks in read_drawing(case, case.survey("--all").stdout).items():
        if "can't be read" in remarks or "contents not seen" in remarks:
            assert path in case.kinds.keys() - listable, ("it can be listed", path, remarks)
            totals["unread"] += 1
    totals["listable"] += len(listable)


def check_prediction(case, totals):
    before = case.snapshot()
    survey = case.survey("--list")
    assert case.snapshot() == before, "the survey changed something"
    fates, data = read_listing(case, survey.stdout)
    check_listable_is_seen(case, fates, totals)

    removal = case.remove()
    assert survey.returncode in (removal.returncode, 3), (survey, removal)
    survivors = case.survivors()
    for path in case.kinds:
        actual = "remaining" if path in survivors else "removed"
        assert fates.get(path, "remaining") in (actual, "uncertain"), (path, survey, removal)

    kept = {inode for path, inode in case.inodes.items() if path in survivors}
    for path, inode in case.inodes.items():
        actual = "data-kept" if inode in kept else "data-lost"
        assert data.get(path, "data-kept") in (actual, "data-uncertain"), (path, survey)

    if survey.returncode == 3 or "uncertain" in fates.values():
        has_stopped = "--on-error=stop" in case.habits and survey.returncode == 1
        assert case.has_unreadable or has_stopped, ("nothing was hidden, so nothing is uncertain", survey)
    totals.update([*fates.values(), *data.values()])


def removed_by(case):
    fates, _ = read_listing(case, case.survey("--list").stdout)
    return {path for path in fates if fates[path] == "removed"}


def follow_advice(case, totals):
    """Makes the suggested mode changes, and surveys again as often as the report says to."""
    for _ in case.kinds:
        report = case.survey().stdout
        commands = [line.split() for line in report.splitlines() if line.startswith("  chmod ")]
        if not commands:
            return
        for command in commands:
            assert case.run(*command).returncode == 0, (command, report)
        totals["mode changes"] += len(commands)
        if "survey again" in report:
            continue

        promised = report.split("With these: ")[1].splitlines()[0]
        assert f"seen: {promised}" in case.survey().stdout, report
        if "--on-error=stop" not in case.habits:
            for _, rights, path in commands:
                removed = removed_by(case)
                case.run("chmod", rights.replace("+", "-"), path)
                assert removed - removed_by(case) or case.has_unreadable, ("needless", path, report)
                case.run("chmod", rights, path)
    raise AssertionError("the advice never ends")


def check_advice_is_complete(case):
    """Unlocking every other folder of the user's gets no more removed."""
    removed = removed_by(case)
    modes = {}
    for path in case.paths("folder"):
        if os.path.lexists(path) and os.lstat(path).st_uid == os.geteuid():
            modes[path] = os.lstat(path).st_mode
            os.chmod(path, modes[path] | 0o700)
    assert removed_by(case) == removed, "more could have been removed"
    for path in reversed(modes):
        os.chmod(path, modes[path])


def main():
    count = int(sys.argv[1]) if len(sys.argv) > 1 else 500
    first = int(sys.argv[2]) if len(sys.argv) > 2 else 0
    totals = collections.Counter()
    for seed in range(first, first + count):
        case = Case(seed)
        try:
            if seed % 2:
                follow_advice(case, totals)
                check_advice_is_complete(case)
            check_prediction(case, totals)
        except AssertionError:
            print(f"seed {seed}, in {case.cwd}: {case.habits} {case.targets}")
            raise
        finally:
            case.clear()

    print(dict(totals))
    assert min(totals["removed"], totals["remaining"]) > 5 * totals["uncertain"] > 0
    assert min(totals["data-lost"], totals["data-kept"]) > 5 * totals["data-uncertain"]
    assert min(totals["mode changes"], totals["listable"], totals["unread"]) > 0


main()
