#!/usr/bin/env python3
"""Draws command lines with dashes in them, and asks the real rm which arguments are its targets."""
import itertools
import os
import random
import subprocess

PROGRAM = os.environ["PROGRAM"]
# No word that's made of these is an option of one of the two programs alone.
CHARACTERS = "01.,:%=+- \t\nexrfé"


def run(*command):
    return subprocess.run(
        command, stdin=subprocess.DEVNULL, capture_output=True, env={**os.environ, "LC_ALL": "C"}
    )


def check(arguments):
    names = set(arguments) | {"frame"}
    for name in names:
        open(name, "w").close()

    survey = run(PROGRAM, "--list", *arguments)
    removal = run("rm", "-r", *arguments)
    gone = names - set(os.listdir())
    if b"rm --help" in removal.stderr:
        assert (survey.returncode, survey.stdout) == (2, b""), (survey, removal)
    elif survey.returncode == 2:
        # Only rm takes an abbreviation, such as --r, or --- for its ---presume-input-tty.
        assert not survey.stdout and {"--r", "--f", "---"} & set(arguments), survey
    else:
        paths = [line.split(b"\t")[1] for line in survey.stdout.splitlines()]
        called = run("bash", "-c", b"printf '%s\\0' " + b" ".join(paths)).stdout.decode()
        assert {os.path.basename(path) for path in called.split("\0") if path} == gone, survey
        assert survey.returncode == removal.returncode, (survey, removal)

    for name in os.listdir():
        os.remove(name)


def main():
    tails = [tail for size in range(3) for tail in itertools.product(CHARACTERS, repeat=size)]
    words = ["-" + "".join(tail) for tail in tails]
    for word in words:
        check([word, "frame"])

    draw = random.Random(0)
    for _ in range(500):
        choices = ["frame", "--", "-", "-rf", draw.choice(words), draw.choice(words) + ".exr"]
        check(["frame"] * draw.randint(0, 1) + draw.choices(choices, k=draw.randint(1, 4)) + ["last"])


main()
