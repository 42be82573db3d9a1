#!/usr/bin/env python3
"""Deletes, replaces and damages the built program's file, and checks who can then use the board."""
import errno, os, struct
from terminal import Terminal, redraw

own_list, folders_list = "system.posix_acl_access", "system.posix_acl_default"


def list_for(user):
    """An access control list that lets in the owner and this user, but not the file's group."""
    entries = [(1, 6, -1), (2, 6, user), (4, 0, -1), (16, 6, -1), (32, 0, -1)]
    return struct.pack("<I", 2) + b"".join(struct.pack("<HHi", *entry) for entry in entries)


def permissions(path):
    found = os.stat(path)
    listed = os.getxattr(path, own_list) if own_list in os.listxattr(path) else None
    return oct(found.st_mode), found.st_gid, listed


def check(folder, mode, listed=b""):
    path = f"{folder}/board.json"
    with Terminal(path, umask=0o022) as terminal:
        terminal.wait_for("Doing")
        terminal.press("nA\r", "#1")
        with open(path, "rb") as file:
            older = file.read()
        os.chown(path, -1, 50 if os.getuid() == 0 else max([os.getgid(), *os.getgroups()]))
        if listed or own_list in os.listxattr(path):
            os.setxattr(path, own_list, listed)
        os.chmod(path, mode)
        wanted = permissions(path)
        terminal.press("u", "urgent")
        os.remove(path)
        terminal.press("b" + redraw, "blocked")
        assert permissions(path) == wanted, (folder, permissions(path), wanted)
        with open(f"{folder}/older", "wb") as file:
            file.write(older)
        os.chmod(file.name, 0o666)
        os.replace(file.name, path)
        terminal.wait_for("keep?")
        terminal.press("1", ".aside-1")
        assert permissions(path) == wanted, (folder, permissions(path), wanted)
        os.truncate(path, 10)
        os.chmod(path, 0o666)
        terminal.quit()

    assert permissions(f"{path}.aside-2") == wanted, (folder, permissions(f"{path}.aside-2"))


for folder in ["private", "team", "listed", "inherits"]:
    os.mkdir(folder)
check("private", 0o600)
check("team", 0o660)
try:
    os.setxattr("inherits", folders_list, list_for(1234))
except OSError as error:
    assert error.errno == errno.ENOTSUP
    print("This disk has no access control lists.")
else:
    check("listed", 0o660, list_for(1234))
    check("inherits", 0o660)
