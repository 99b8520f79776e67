"""Reads what the program prints, for against_real.py."""
import os
import re


def read_listing(case, listing):
    """Returns the fates of the entries and of the files' data, by their absolute paths."""
    lines = [line.split("\t") for line in listing.replace("/proc/self/cwd", ".").splitlines()]
    rows = {os.path.normpath(os.path.join(case.cwd, line[1])): line for line in lines}
    fates = {path: row[0] for path, row in rows.items()}
    assert len(fates) == len(lines), "an entry was counted twice"
    assert fates.keys() <= case.kinds.keys(), "an entry was made up"
    return fates, {path: row[2] for path, row in rows.items() if len(row) == 3}


def read_drawing(case, report):
    """Returns the remarks on each entry of the tree that would remain, by its absolute path."""
    drawing = report.split("What would remain\n")[1].split("\n\n")[0]
    names, remarks = [], {}
    for line in drawing.replace("/proc/self/cwd", ".").splitlines():
        indent, name, rest = re.fullmatch(r"  ([ │├└─]*)(\S+)(.*)", line).groups()
        names[len(indent) // 4 :] = [name]
        remarks[os.path.normpath(os.path.join(case.cwd, *names))] = rest
    return remarks
