#!/usr/bin/env python3
"""Checks that the time for a very deep tree doesn't depend on what its folders are called."""
import itertools
import os
import resource
import subprocess

PROGRAM = os.environ["PROGRAM"]
HOME = os.getcwd()
# The survey holds each folder above it open.
MAX_DEPTH = resource.getrlimit(resource.RLIMIT_NOFILE)[1] - 100


def seconds_for(names, depth):
    """Surveys folders that are nested and named in turn, and returns the CPU time."""
    for name in itertools.islice(itertools.cycle(names), depth):
        os.mkdir(name)
        os.chdir(name)
    os.chdir(HOME)

    try:
        before = sum(resource.getrusage(resource.RUSAGE_CHILDREN)[:2])
        report = subprocess.check_output([PROGRAM, "--", names[0]], text=True, timeout=45)
        assert f"{depth:,} entries seen: {depth:,} removed, 0 remaining, 0 uncertain." in report, report
        return sum(resource.getrusage(resource.RUSAGE_CHILDREN)[:2]) - before
    finally:
        subprocess.check_call(["rm", "-r", "--", names[0]])


def check(names, depth):
    depth = min(depth, MAX_DEPTH)
    plain = seconds_for(["q" * len(name) for name in names], depth)
    named = seconds_for(names, depth)
    assert named < 3 * plain + 0.5, (names, depth, named, plain)


def names_on_mounts():
    """Returns the names along the paths of some of this machine's mounts, the shortest first."""
    with open("/proc/self/mountinfo", errors="surrogateescape") as table:
        paths = {line.split(" ")[4] for line in table} - {"/"}
    return [path.split("/")[1:] for path in sorted(sorted(paths), key=len)[:10]]


for names in names_on_mounts():
    check(names, 3_000)
check(["dev"], 12_000)
