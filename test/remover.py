"""A removal tool with the habits that rm lacks, for against_real.py. It predicts nothing: it makes
the system calls, in a random order, and the kernel decides.

It prints a line for each event, which begins with the target's index: `finds` if the target is
there, `lists` or `can't-list` and a folder's inode number, and `stops`. With --dry-run it removes
nothing."""
import os
import random
import stat
import sys

split = sys.argv.index("--")
options, targets = sys.argv[1:split], sys.argv[split + 1 :]
exit_code = 0


def tell(event, inode=0):
    print(index, event, inode)


def complain(error=None):
    """Returns whether the error is one to ignore."""
    global exit_code
    if "-rf" in options and isinstance(error, (FileNotFoundError, NotADirectoryError)):
        return True
    if "--on-error=stop" in options:
        tell("stops")
        sys.exit(1)
    exit_code = 1
    return False


def has_kind(is_kind, name, parent=None):
    try:
        return is_kind(os.lstat(name, dir_fd=parent).st_mode)
    except OSError:
        return False


def empty(name, parent=None):
    try:
        folder = os.open(name, os.O_RDONLY | os.O_DIRECTORY, dir_fd=parent)
    except OSError:
        tell("can't-list", os.lstat(name, dir_fd=parent).st_ino)
        return True  # It may be empty already.
    names = os.listdir(folder)
    tell("lists", os.fstat(folder).st_ino)
    random.shuffle(names)
    return all([remove(each, folder) for each in names])


def remove(name, parent=None):
    is_folder = has_kind(stat.S_ISDIR, name, parent)
    if is_folder and not empty(name, parent):
        return False
    try:
        if "--dry-run" not in options:
            (os.rmdir if is_folder else os.unlink)(name, dir_fd=parent)
        return True
    except OSError as error:
        return complain(error)


for index, target in enumerate(targets):
    bare = target.rstrip("/")
    if os.path.lexists(bare):
        tell("finds")
    if os.path.basename(bare) in (".", "..") and has_kind(stat.S_ISDIR, bare):
        if "--dots=empty" in options:
            empty(bare)
        complain()
    elif "--trailing-slash=strip" in options:
        remove(bare)
    elif "--trailing-slash=refuse" in options and bare != target and has_kind(stat.S_ISLNK, bare):
        complain()
    else:
        remove(target)

sys.exit(exit_code)
