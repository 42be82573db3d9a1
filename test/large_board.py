#!/usr/bin/env python3
"""Opens a board of many years' work in the built program, pulls a card, reads the report,
sets up work columns, marks the card, takes back a move, keeps the board when
a backup is put back, and deletes a card after the file has gone."""
import datetime, json, os, shutil, sys, time
from terminal import Terminal, redraw

count = int(sys.argv[1]) if len(sys.argv) > 1 else 20_000
done, to_do, doing, review = range(4)


def card(number, path):
    """A card that spent a day in each column of the path."""
    added = datetime.date(2010, 1, 1) + datetime.timedelta(number % 3650)
    moves = [{"to": to, "on": str(added + datetime.timedelta(i))} for i, to in enumerate(path)]
    return {"id": number, "title": f"Card {number}", "lane": number % 2, "history": {"moves": moves}}


cards = [card(n, [to_do, doing, review, doing, review, done]) for n in range(1, count)]
cards.append(card(count, [to_do]))
layout = {
    "columns": [{"name": "Done"}, {"name": "To do"}, {"name": "Doing", "limit": 3}, {"name": "Review"}],
    "column_order": [to_do, doing, review, done],
    "lanes": ["Features", "Fixes"],
    "lane_order": [0, 1],
}
with open("large.json", "w") as file:
    json.dump({"layout": layout, "cards": cards, "next_card_id": count + 1}, file)
shutil.copy("large.json", "backup.json")
os.chmod("large.json", 0o600)


def press(keys, expected):
    began = time.monotonic()
    terminal.press(keys, expected)
    print(f"{keys!r} took {time.monotonic() - began:.3f} s")


with Terminal("large.json", patience=60) as terminal:
    press("", f"Pull next, into Doing: #{count}")
    press("p", "right?")  # Its last move was years ago.
    press("y", "1/3")
    press("r", f"Finished: {count - 1}, most of them in 5 days or less.")
    press("\x1b", "Pull next")
    press("sjwjw" + redraw, "until a card is ready")
    press("qd" + redraw, "Pull next, into Review")
    press("p" + redraw, "until a card is ready")
    press("z" + redraw, "moved to Review")
    press("y" + redraw, "Pull next, into Review")
    press("r", f"Started and finished: {count - 1}, most with 4 days or less in progress.")
    press("\x1b", "quit")
    os.replace("backup.json", "large.json")
    press("", "keep?")
    press("1", "large.json.aside-1")
    press("nSpare\r" + redraw, f"#{count + 1} 0d")
    os.remove("large.json")
    press("x" + redraw, "history will be gone")
    press("yr", "Started and finished")
    press("\x1b", "quit")
    terminal.quit()

assert os.stat("large.json").st_mode & 0o777 == 0o600
with open("large.json") as file:
    saved = json.load(file)["cards"]
assert [each["history"] for each in saved[:-1]] == [each["history"] for each in cards[:-1]]
moves = [(move["to"], "is_ready" in move) for move in saved[-1]["history"]["moves"]]
assert moves == [(to_do, False), (doing, False), (doing, True)]
