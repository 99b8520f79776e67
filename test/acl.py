"""Gives a folder an ACL, for machines that have no setfacl.

Usage: acl.py FOLDER LINE..., where each line is as setfacl takes it, with a digit for its bits. They
have to be in Linux's order, as in: user::7 user:1000:6 group::5 group:100:6 mask::7 other::5
"""
import os
import struct
import sys

VERSION = 2
TAGS = {"user": 0x01, "group": 0x04, "mask": 0x10, "other": 0x20}
TAGS_WITH_ID = {"user": 0x02, "group": 0x08}


def set_acl(folder, lines):
    acl = struct.pack("<I", VERSION)
    for line in lines:
        whom, id, bits = line.split(":")
        acl += struct.pack("<HHi", TAGS_WITH_ID[whom] if id else TAGS[whom], int(bits), int(id or -1))
    os.setxattr(folder, "system.posix_acl_access", acl)


if __name__ == "__main__":
    set_acl(sys.argv[1], sys.argv[2:])
