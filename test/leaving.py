#!/usr/bin/env python3
"""Deletes the built program's file, and then ends the program in each way that it can survive."""
import json, os, signal
from terminal import Terminal

# The board is outside the working folder, where only the real limits can stop a save beside it.
os.mkdir("elsewhere")
for way, code in [("q", 0), ("ctrl-c", 130), ("term", -signal.SIGTERM), ("close", -signal.SIGHUP)]:
    path = os.path.abspath(f"{way}.json")
    farewell = f"set aside as {path}.aside-1"
    with Terminal(path, cwd="elsewhere") as terminal:
        terminal.wait_for("Doing")
        terminal.press("nOnly copy\r", "#1")
        os.remove(path)
        if way == "close":
            terminal.hang_up()
        elif way == "term":
            terminal.program.terminate()
            terminal.wait_for(farewell)
        else:
            terminal.press("q" if way == "q" else "\x03", farewell)
        ended = terminal.exit_code()

    assert ended == code and not os.path.exists(path), (way, ended)
    with open(f"{path}.aside-1") as file:
        assert [card["title"] for card in json.load(file)["cards"]] == ["Only copy"]
