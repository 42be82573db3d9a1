#!/usr/bin/env python3
"""Has the built program save in every way that it can, and looks for anything else that changed."""
import os
from pathlib import Path
from terminal import Terminal


def snapshot(top):
    """A folder's time gives away even a file that was made and then removed."""
    return {str(path.relative_to(top)): path.lstat().st_ctime_ns for path in [top, *top.rglob("*")]}


def put_back(file, contents):
    spare = file.with_name("spare")
    spare.write_bytes(contents)
    spare.replace(file)


cases = [([], "work/board.json"), (["../team/b.json"], "team/b.json"), (["link"], "team/b.json")]
for number, (arguments, name) in enumerate(cases):
    top = Path(f"case{number}").absolute()
    for folder in ["work", "team", "home"]:
        (top / folder).mkdir(parents=True)
        (top / folder / "notes.txt").write_text("Not the board's")
    (top / "work/link").symlink_to("../team/b.json")
    (top / f"{name}.aside-1").symlink_to("../home/planted")
    file, before = top / name, snapshot(top)

    env = {"HOME": f"{top}/home", "TMPDIR": f"{top}/home"}
    with Terminal(*arguments, columns=400, cwd=top / "work", env=env) as terminal:
        terminal.wait_for("Doing")
        terminal.press("nA\r", "#1")
        backup = file.read_bytes()
        terminal.press("b", "blocked")
        for answer, aside in [("1", ".aside-2"), ("2", ".aside-3")]:
            put_back(file, backup)
            terminal.wait_for("keep?")
            terminal.press(answer, aside)
        put_back(file, b"damaged")
        terminal.quit()

    changed = {path for path, _ in before.items() ^ snapshot(top).items()}
    expected = {os.path.dirname(name), name, *(f"{name}.aside-{n}" for n in [2, 3, 4])}
    assert changed == expected, (arguments, changed)
