#!/usr/bin/env python3
"""Gives the built program something other than an ordinary file, which it has to refuse at once."""
import os, socket, subprocess


def expect_refusal(path):
    ended = subprocess.run([os.environ["PROGRAM"], path], input=b"", capture_output=True, timeout=10)
    assert ended.returncode == 1 and b"can't read the board" in ended.stderr, (path, ended)


os.mkfifo("pipe")
os.mkdir("folder")
with socket.socket(socket.AF_UNIX) as listener:
    listener.bind("socket")

for number, path in enumerate(["pipe", "folder", "socket", "/dev/null"]):
    expect_refusal(path)
    os.symlink(path, f"link{number}")
    expect_refusal(f"link{number}")
