#!/usr/bin/env python3
"""Has the built program save in every way that it can, and looks for anything else that changed."""
import fcntl, os, pty, select, struct, subprocess, termios
from pathlib import Path


def snapshot(top):
    """A folder's time gives away even a file that was made and then removed."""
    return {str(path.relative_to(top)): path.lstat().st_ctime_ns for path in [top, *top.rglob("*")]}


def press(terminal, keys, expected):
    output = b""
    os.write(terminal, keys.encode())
    while expected.encode() not in output:
        assert select.select([terminal], [], [], 30)[0], f"no {expected}: {output}"
        output += os.read(terminal, 65536)


def put_back(file, contents):
    spare = file.with_name("spare")
    spare.write_bytes(contents)
    spare.replace(file)


cases = [([], "work/board.json"), (["../team/b.json"], "team/b.json"), (["link"], "team/b.json")]
for number, (arguments, name) in enumerate(cases):
    top = Path(f"case{number}").absolute()
    for folder in ["work", "team", "home"]:
        (top / folder).mkdir(parents=True)
        (top / folder / "notes.txt").write_text("Not the board's")
    (top / "work/link").symlink_to("../team/b.json")
    (top / f"{name}.aside-1").symlink_to("../home/planted")
    file, before = top / name, snapshot(top)

    terminal, its_side = pty.openpty()
    fcntl.ioctl(terminal, termios.TIOCSWINSZ, struct.pack("HHHH", 24, 400, 0, 0))
    program = subprocess.Popen(
        [os.environ["PROGRAM"], *arguments], cwd=top / "work",
        stdin=its_side, stdout=its_side, stderr=its_side,
        env={**os.environ, "TERM": "xterm", "HOME": f"{top}/home", "TMPDIR": f"{top}/home"},
    )
    try:
        press(terminal, "", "Doing")
        press(terminal, "nA\r", "#1")
        backup = file.read_bytes()
        press(terminal, "b", "blocked")
        for answer, aside in [("1", ".aside-2"), ("2", ".aside-3")]:
            put_back(file, backup)
            press(terminal, "", "keep?")
            press(terminal, answer, aside)
        put_back(file, b"damaged")
        press(terminal, "q", "\x1b[?1049l")
        assert program.wait(30) == 0
    finally:
        program.kill()

    changed = {path for path, _ in before.items() ^ snapshot(top).items()}
    expected = {os.path.dirname(name), name, *(f"{name}.aside-{n}" for n in [2, 3, 4])}
    assert changed == expected, (arguments, changed)
