#!/usr/bin/env python3
"""Deletes the built program's file, and then ends the program in each way that it can survive."""
import fcntl, json, os, pty, select, signal, struct, termios


def wait_for(terminal, expected):
    output = b""
    while expected.encode() not in output:
        assert select.select([terminal], [], [], 30)[0], f"no {expected}: {output}"
        output += os.read(terminal, 65536)


# The board is outside the working folder, where only the real limits can stop a save beside it.
os.mkdir("elsewhere")
for way, code in [("q", 0), ("ctrl-c", 130), ("term", -signal.SIGTERM), ("close", -signal.SIGHUP)]:
    path = os.path.abspath(f"{way}.json")
    pid, terminal = pty.fork()
    if pid == 0:
        os.chdir("elsewhere")
        fcntl.ioctl(0, termios.TIOCSWINSZ, struct.pack("HHHH", 24, 80, 0, 0))
        signal.signal(signal.SIGHUP, signal.SIG_DFL)
        os.execve(os.environ["PROGRAM"], ["taskboard", path], {**os.environ, "TERM": "xterm"})

    wait_for(terminal, "Doing")
    os.write(terminal, b"nOnly copy\r")
    wait_for(terminal, "#1")
    os.remove(path)
    if way == "close":
        os.close(terminal)
    else:
        if way == "term":
            os.kill(pid, signal.SIGTERM)
        else:
            os.write(terminal, b"q" if way == "q" else b"\x03")
        wait_for(terminal, f"set aside as {path}.aside-1")

    ended = os.waitstatus_to_exitcode(os.waitpid(pid, 0)[1])
    assert ended == code and not os.path.exists(path), (way, ended)
    with open(f"{path}.aside-1") as file:
        assert [card["title"] for card in json.load(file)["cards"]] == ["Only copy"]
