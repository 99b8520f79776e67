"""Reads what the program prints, for the scripts that try random cases."""
import collections
import os
import re

DATA_TITLES = {
    "Data losing its last name": "data-lost",
    "Data that may lose its last name": "data-uncertain",
    "Data that keeps another name, and frees no space": "data-kept",
}
DATA_LINE = re.compile(
    r" +(\d+) B  ([^\s,]+)(?: \(and (\d+) more names?\))?"
    r"(?:, still named (\S+)|, with (\d+) names? elsewhere)?"
)

# `going` counts the names that go or may go. A kept file has one of the last two.
DataLine = collections.namedtuple("DataLine", "fate size path going still_named elsewhere")


def absolute(case, *names):
    path = os.path.join(*names).replace("/proc/self/cwd", ".")
    return os.path.normpath(os.path.join(case.cwd, path))


def read_listing(case, listing):
    """Returns the fates of the entries and of the files' data, by their absolute paths."""
    lines = [line.split("\t") for line in listing.splitlines()]
    rows = {absolute(case, line[1]): line for line in lines}
    fates = {path: row[0] for path, row in rows.items()}
    assert len(fates) == len(lines), "an entry was counted twice"
    assert fates.keys() <= case.kinds.keys(), "an entry was made up"
    return fates, {path: row[2] for path, row in rows.items() if len(row) == 3}


def read_drawing(case, report):
    """Returns the remarks on each entry of the tree that would remain, by its absolute path."""
    drawing = report.split("What would remain\n")[1].split("\n\n")[0]
    names, remarks = [], {}
    for line in drawing.removeprefix("  Nothing that was seen.").splitlines():
        indent, name, rest = re.fullmatch(r"  ([ │├└─]*)(\S+)(.*)", line).groups()
        names[len(indent) // 4 :] = [name]
        path = absolute(case, *names)
        assert path not in remarks, ("it's drawn twice", path, report)
        remarks[path] = rest
    return remarks


def read_targets(report):
    """Returns each target's first line, and a score for the errors: 2 if sure, and 1 if possible."""
    lines = report.split("Targets, in order\n")[1].split("\n\n")[0].splitlines()
    spoken = [line.strip() for line in lines if not line.endswith("(the tool says nothing)")]
    errors = sum(2 * line.startswith("refused:") + line.startswith("may be") for line in spoken)
    return [line for line in lines if re.match(r"  \d+\. ", line)], errors


def read_chmods(report):
    """Returns the words of each suggested command. No random name needs quoting."""
    return [line.split() for line in report.splitlines() if line.startswith("  chmod ")]


def read_totals(report):
    """Returns how many entries are seen, removed, remaining and uncertain."""
    pattern = r"^(\d+) entr(?:y|ies) seen: (\d+) removed, (\d+) remaining, (\d+) uncertain\.$"
    return tuple(map(int, re.search(pattern, report, re.MULTILINE).groups()))


def read_data(case, report):
    """Returns the files that the report names for their data. Each title has to add its files up."""
    found = []
    for paragraph in report.split("\n\n"):
        heading, *lines = paragraph.splitlines()
        title, _, amount = heading.partition(": ")
        if title not in DATA_TITLES:
            continue

        files = [read_data_line(case, DATA_TITLES[title], line) for line in lines]
        sizes = [file.size for file in files]
        assert sizes == sorted(sizes, reverse=True), ("the largest comes first", report)
        total = f"{sum(sizes)} B" if sum(sizes) < 1000 else r"\S+ kB"
        assert re.match(f"{len(files)} files?, {total} " if files else "none$", amount), report
        found += files
    return found


def read_data_line(case, fate, line):
    size, path, more, other, elsewhere = DATA_LINE.fullmatch(line).groups()
    going, still_named = 1 + int(more or 0), other and absolute(case, other)
    return DataLine(fate, int(size), absolute(case, path), going, still_named, int(elsewhere or 0))
