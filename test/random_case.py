"""Random trees and their targets, and the loop that checks one for each seed."""
import collections
import copy
import errno
import os
import random
import shutil
import subprocess
import sys

from acl import set_acl

PROGRAM = os.path.abspath(os.environ["PROGRAM"])
HOME = os.path.realpath(".")
TOP = HOME + "/top"
IS_ROOT = os.geteuid() == 0
# Modes don't bind root, unless it gives up its capabilities.
UNPRIVILEGED = ["setpriv", "--bounding-set=-all", "--inh-caps=-all"] if IS_ROOT else []
REMOVER = os.path.join(os.path.dirname(os.path.abspath(__file__)), "remover.py")
SLASH_HABITS = [[f"--trailing-slash={habit}"] for habit in ("follow", "refuse", "strip")]
OTHER_HABITS = ["--dots=empty", "--on-error=stop"]
NAMES = ["a", "b", "c", "d"]
UNREADABLE_MODES = [0o000, 0o100, 0o300]
LIST_ONLY_MODES = [0o400, 0o444, 0o600, 0o644]
FOLDER_MODES = [0o755] * 14 + [0o555, 0o1777] * 3 + [0o777] + UNREADABLE_MODES + LIST_ONLY_MODES


class Visit:
    """What the tool meets at one target. Make it before any mode is in the way."""

    def __init__(self, kinds, target):
        self.named = named_by(target)
        self.is_behind_link = target.endswith("/") and kinds.get(self.named) == "link"

        # Its path needs these entries, and the right to enter these folders.
        steps = steps_of(target)
        self.way = {os.path.join(*step) for step in steps if step[1] not in (".", "..")}
        self.searched = {folder for folder, _ in steps}

        # It could meet these if no mode were in the way.
        tops = [self.named, os.path.realpath(target)] if self.is_behind_link else [self.named]
        self.scope = {path for path in kinds if any(is_within(path, top) for top in tops)}

        # It would empty this folder, and never ask to remove it.
        only_empties = self.is_behind_link or os.path.basename(target.rstrip("/")) in (".", "..")
        self.only_emptied = {tops[-1]} if only_empties else set()

        # Case.visits fills these in.
        self.met = set()  # the target, and what's found below it
        self.listed = set()
        self.unreadable = set()  # folders that the tool tries to list, and can't


class Case:
    """A random tree below TOP, a working folder in it, and some targets."""

    def __init__(self, seed):
        self.seed = seed
        self.random = random.Random(seed)
        self.kinds = {TOP: "folder"}  # Parents come before what they hold.
        os.mkdir(TOP)
        self.fill(TOP, 3)
        for path in self.paths("link"):
            os.symlink(self.spell(os.path.dirname(path)), path)

        self.cwd = self.random.choice([TOP] * 4 + self.paths("folder"))
        os.chdir(self.cwd)
        typed = [self.spell(self.cwd) for _ in range(self.random.randint(1, 4))]
        self.targets = [target for target in typed if is_contained(target)] or ["missing"]
        self.prefix = [] if self.random.random() < 0.1 else UNPRIVILEGED
        self.habits = self.random.choice([["-r"], ["-rf"]])
        if self.random.random() < 0.4:
            self.habits += self.random.choice(SLASH_HABITS)
            self.habits += self.random.sample(OTHER_HABITS, self.random.randint(0, 2))
        self.blank_visits = [Visit(self.kinds, target) for target in self.targets]
        self.inodes = {path: os.lstat(path).st_ino for path in self.paths("file")}
        self.sizes = {path: os.lstat(path).st_size for path in self.paths("file")}
        self.folders_by_inode = {os.lstat(path).st_ino: path for path in self.paths("folder")}
        self.file_modes = {}  # by inode
        self.restrict()

    def __str__(self):
        return f"{type(self).__name__} {self.seed}, in {self.cwd}: {self.habits} {self.targets}"

    def paths(self, kind):
        return [path for path in self.kinds if self.kinds[path] == kind]

    def children(self, folder):
        return {path for path in self.kinds if os.path.dirname(path) == folder}

    def fill(self, folder, depth):
        for name in self.random.sample(NAMES, self.random.randint(2 if depth == 3 else 0, 4)):
            path = f"{folder}/{name}"
            kind = self.random.choice(["folder"] * depth * 2 + ["file", "file", "link", "link"])
            files = self.paths("file")
            self.kinds[path] = kind
            if kind == "folder":
                os.mkdir(path)
                self.fill(path, depth - 1)
            elif kind == "file" and files and self.random.random() < 0.3:
                os.link(self.random.choice(files), path)
            elif kind == "file":
                with open(path, "w") as file:
                    file.write("x" * self.random.randint(0, 50))

    def spell(self, start):
        """Returns a path that mostly leads to an entry, often by a detour."""
        choose = self.random.choice
        goal = choose(list(self.kinds))
        via = choose([start, start, choose(self.paths("folder"))])
        path = os.path.relpath(goal, via)
        if via != start:
            path = f"{os.path.relpath(via, start)}/{path}"
        if self.random.random() < 0.1:
            path = goal
        if self.kinds[goal] == "link":
            return path + choose(["", "/", "/", "//", "/.", f"/{choose(NAMES)}", f"/../{choose(NAMES)}"])
        return path + choose([""] * 12 + ["/", "/", "/.", "/..", f"/{choose(NAMES)}"])

    def restrict(self):
        for path, kind in reversed(self.kinds.items()):
            if IS_ROOT and self.random.random() < 0.15:
                os.lchown(path, 4242, self.random.choice([0, 4242]))
            if kind == "folder":
                os.chmod(path, self.random.choice(FOLDER_MODES))
            elif kind == "file":
                self.set_file_mode(path, self.random.choice([0o644, 0o444, 0o000]))

    def set_file_mode(self, path, mode):
        os.chmod(path, mode)
        self.file_modes[self.inodes[path]] = mode

    def run(self, *command):
        return subprocess.run(
            self.prefix + list(command), stdin=subprocess.DEVNULL, capture_output=True, text=True
        )

    def survey(self, *options):
        return self.run(PROGRAM, *self.habits, *options, "--", *self.targets)

    def run_chmod(self, command, report):
        assert self.run(*command).returncode == 0, (command, report)

    def remove(self):
        tool = ["rm"] if len(self.habits) == 1 else [sys.executable, "-IS", REMOVER]
        return self.run(*tool, *self.habits, "--", *self.targets)

    def visits(self):
        """Asks the kernel what the tool would meet at each target, if nothing had been removed."""
        habits = [habit for habit in self.habits if habit != "--on-error=stop"]
        walk = self.run(sys.executable, "-IS", REMOVER, "--dry-run", *habits, "--", *self.targets)
        assert not walk.stderr, walk

        visits = copy.deepcopy(self.blank_visits)
        for index, event, inode in map(str.split, walk.stdout.splitlines()):
            visit, folder = visits[int(index)], self.folders_by_inode.get(int(inode))
            if event == "finds":
                visit.met.add(visit.named)
            elif event == "lists":
                visit.listed.add(folder)
                visit.met |= {folder} | self.children(folder)
            else:
                visit.unreadable.add(folder)
                visit.met.add(folder)
        return visits

    def snapshot(self):
        facts = {}
        for path in self.kinds:
            if os.path.lexists(path):
                stat = os.lstat(path)
                facts[path] = (stat.st_mode, stat.st_ino, stat.st_ctime_ns, stat.st_mtime_ns)
        return facts

    def survivors(self):
        for path in self.paths("folder"):
            if os.path.lexists(path):
                os.chmod(path, 0o755)
        return {path for path in self.kinds if os.path.lexists(path)}

    def clear(self):
        os.chdir(HOME)
        if TOP in self.survivors():
            shutil.rmtree(TOP)


class FrozenCase(Case):
    """Nearly all of it has had `chmod -R a-w`, and one target is mostly a folder near the top."""

    def restrict(self):
        archives = [path for path in self.paths("folder") if os.path.dirname(path) == TOP]
        if archives and self.random.random() < 0.8:
            index = self.random.randrange(len(self.targets))
            self.targets[index] = os.path.relpath(self.random.choice(archives))
            self.blank_visits[index] = Visit(self.kinds, self.targets[index])

        for path, kind in reversed(self.kinds.items()):
            if IS_ROOT and self.random.random() < 0.05:
                os.lchown(path, 4242, 4242)
            if kind == "folder":
                os.chmod(path, self.random.choice([0o555] * 100 + FOLDER_MODES))
            elif kind == "file":
                if IS_ROOT and self.random.random() < 0.5:
                    os.chown(path, -1, 4242)
                self.set_file_mode(path, self.random.choice([0o444] * 4 + [0o644, 0o2755, 0o6644]))


class SharedCase(Case):
    """Many folders are someone else's or have an ACL, and the user has any mix of the capabilities
    that bear on a removal. Only root can make one."""

    def restrict(self):
        super().restrict()
        chances = {"dac_read_search": 0.5, "dac_override": 0.1, "fowner": 0.2}
        held = "".join(f",+{name}" for name in chances if self.random.random() < chances[name])
        self.prefix = ["setpriv", f"--bounding-set=-all{held}", "--inh-caps=-all"]
        for path in self.paths("folder"):
            if self.random.random() < 0.4:
                os.chown(path, 4242, self.random.choice([os.getegid()] * 3 + [4242]))
                os.chmod(path, os.lstat(path).st_mode & 0o1700 | self.bits() << 3 | self.bits())
            if self.random.random() < 0.5:
                self.add_acl(path)

    def bits(self):
        return self.random.choice([7, 7, 6, 5, 3, *range(8)])

    def add_acl(self, folder):
        chance = self.random.random
        users = [f"user:{id}:{self.bits()}" for id in (0, 4243) if chance() < 0.2]
        groups = [f"group:{id}:{self.bits()}" for id in (os.getegid(), 4243) if chance() < 0.8]
        lines = [f"user::{os.lstat(folder).st_mode >> 6 & 7}", *users, f"group::{self.bits()}", *groups]
        lines += [f"mask::{self.random.choice([7, self.bits()])}", f"other::{self.bits()}"]
        try:
            set_acl(folder, lines)
        except OSError as error:
            if error.errno != errno.EOPNOTSUPP:  # test/shared.sh reports a disk with no ACLs.
                raise


def seeds():
    """Returns the seeds that the command line asks for, as [CASES [FIRST_SEED]]."""
    count = int(sys.argv[1]) if len(sys.argv) > 1 else 500
    first = int(sys.argv[2]) if len(sys.argv) > 2 else 0
    return range(first, first + count)


def first_half(items):
    return items[: len(items) // 2]


def check_cases(check, seeds_by_class):
    """Calls check(case, totals) on a case for each seed of each class. Returns the totals, in which
    the checks count what they've met, so that a script can tell that its cases weren't all trivial."""
    totals = collections.Counter()
    for make, its_seeds in seeds_by_class.items():
        for seed in its_seeds:
            case = make(seed)
            try:
                check(case, totals)
            except AssertionError:
                print(case)
                raise
            finally:
                case.clear()

    print(dict(totals))
    return totals


def is_contained(target):
    """The removal is real, so no target may lead out of the tree, with or without its last link."""
    return is_within(os.path.realpath(target), TOP) and is_within(named_by(target), TOP)


def is_within(path, top):
    return path == top or path.startswith(top + "/")


def named_by(path):
    """Returns the entry that a path names. A link at its end isn't followed."""
    folder, name = os.path.split(path.rstrip("/"))
    return os.path.normpath(f"{os.path.realpath(folder)}/{name}")


def steps_of(path, followed=()):
    """Returns each name that's looked up to resolve a path, with its folder. Links add their own."""
    names, steps = path.split("/"), set()
    for index, name in enumerate(names):
        if not name:
            continue
        folder = os.path.realpath("/".join([*names[:index], "."]))
        steps.add((folder, name))
        entry = os.path.join(folder, name)
        if index + 1 < len(names) and os.path.islink(entry) and entry not in followed:
            steps |= steps_of(os.path.join(folder, os.readlink(entry), ""), (*followed, entry))
    return steps
