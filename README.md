# Task board with limits

This is a task board that runs in a terminal, for a small team that starts more than it finishes. You
carry cards across columns that have limits on work in progress, in lanes for different kinds of work.
Every move is dated, so the board can suggest the next card to pull, flag the cards that are taking
longer than most finished ones did, and report the time spent in each column.

## Your first card
Build the program, and start it. It keeps the board in board.json, unless you name another file, as in
`tmp/main team.json`.

    stet build
    tmp/main

A new board is empty. Press these keys to take a card across it:

1. Press `n`, type `Write the docs`, and press Enter. The card appears in To do.
2. Press `p` to pull it into Doing.
3. Press `d` to mark it as ready, and `p` to pull it into Review.
4. Press `d` and `p` again to pull it into Done.

A terminal of 80 by 12 now shows this, and a taller one has more empty rows:

     To do 0           │ Doing 0/3         │ Review 0/2        │ Done 1
     Features ─────────┼───────────────────┼───────────────────┼────────────────────
                       │                   │                   │ Write the docs
                       │                   │                   │  #1 0d
     Fixes ────────────┼───────────────────┼───────────────────┼────────────────────
                       │                   │                   │
                       │                   │                   │
                       │                   │                   │
    ────────────────────────────────────────────────────────────────────────────────
    #1 Write the docs
    Nothing to pull. Press n to add a card.
    n new  m move  b block  u urgent  r report  s setup  ? keys  q quit

Each heading counts its column's cards, and `0/3` means that the limit is 3. A card's tile has its title,
its number, its days and any flags. Where there's no room for words, `✓` means ready, `!` urgent,
`✗` blocked and `*` old. Each change was saved as you made it, so you can press `q` to quit.

## Keys
| Key | What it does |
|-|-|
| Arrows, or `h` `j` `k` `l` | Move the cursor |
| Shift-arrows, or `H` `J` `K` `L` | Carry the card to the next column or lane |
| `m` | Move the card to any column |
| `p` | Pull the suggested card, which is marked `→` |
| `d` | Mark a card in a work column as ready to be pulled, or take the mark off |
| `z` | Take back the card's latest move or ready mark |
| `n`, `N` | Add a card, or an urgent one |
| `b`, `u` | Mark the card blocked or urgent, or take the mark off |
| `e`, `x` | Edit its title, or delete it |
| Enter | Show its history, and its days and ready days in each column. Page Down scrolls |
| `r` | Report each column's days and ready days |
| `s` | Set up columns, limits and lanes |
| `w`, in setup | Make a column a work column, or take that off |
| `?`, `q` | List the keys, or quit |

## How the board works
**Limits.** A column that's full takes a card only if that's urgent, and no urgent card is there already.

**Work columns** are where cards are worked on, and in the others they only wait. On a new board they're
Doing and Review. A card in one is suggested only once it's marked ready, and a move to another column
takes the mark off. You can move a card by hand even if it's blocked or isn't ready.

**The suggestion** is the card furthest to the right that can go on to the next column. It's never one
that's blocked. Within a column, urgent cards come first, then started ones, then those with the most
days, and then the one with the lowest number.

**Days.** Each day of a card's age belongs to the column where the card was when that day ended, and it's
a *ready day* if the card was ready then. A card is *started* once it has entered what's now a work
column, and its *days in progress* are its age, less the days before that. A started card's tile shows
those, and any other's shows its age.

**Old cards.** An unfinished card is flagged as old if it has more days in progress than over half of the
finished cards that were started. On a board with no work column, tiles, order and this flag go by age.

**Mistakes.** `z` shows the latest line of a card's history, and `y` takes it back, whoever made it. The
card's column, ready mark and days are then as if that line had never been made. There's no redo.

**A wrong clock.** The board asks before it dates a line if today is over 30 days from every date on the
board. No line is dated before the card's last, so it also asks if that would put one over 30 days after
today. To correct a date, put the clock right, take the line back, and make it again. A card that was
added on a wrong date has to be deleted and added again.

## Sharing a board
Several people on one machine can have the same file open, and they see each other's changes within a
second or so. Each needs to be able to write the file and its folder. A change that a teammate has
overtaken is refused, and the screen says why.

If the file comes to hold a board that didn't grow from the one on screen, such as another board or an
older copy, the screen keeps its own, refuses every change, and asks which you want:

| Key | What it does |
|-|-|
| `1` | Set the file's board aside, and save yours as the file |
| `2` | Set yours aside, and take the file's |
| `q` | Set yours aside, print where, and quit |

A board is set aside beside the file, under a name such as `board.json.aside-1`, and opens like any other.
So to restore a backup, copy it over the file, and answer `2` on every open board.

NOTES.md has the finer rules, such as when each change is refused.

## Known limits
**Files**
- A hard link splits a board in two. Only a symbolic link shares it.
- On a network or synced folder, copies on different machines don't take turns to save.
- If the board's folder is deleted, nothing can be saved until it's made again.
- SIGUSR1 and SIGALRM end the program without setting a board aside.
- JSON that isn't a board may be refused as if a newer version had saved it.
- Earlier versions may be unable to read a file that this one has saved, so upgrade everyone together.

**Losses that aren't noticed**
- Nothing notices a file that's replaced while nobody has it open, or the loss of a change that no open
  board has shown.
- An edit by hand is followed without a question, because boards are told apart by the file's `stamps`,
  a random number for each saved change. Two changes draw the same one by a chance of 1 in 2^53.
- A file from before there were stamps is protected only once the open board has shown a change that
  has one.
- A file that's put in place in the very instant of a save may be overwritten.

**Teammates, dates and the screen**
- Just after a teammate rearranges the columns, `p` goes where your screen said, which may no longer be
  the next column.
- A `d` or a "Reopen?" that's waiting for your answer is taken though a teammate has moved the card away
  and back.
- A wrong clock passes without a question if it's within 30 days of any date on the board, even a wrong
  one, or if the board has no cards.
- The report and a card's days cut column names at 20 characters.

## What's proved, and what's only tested
`stet prove` checks the proofs, and `stet test --scripts` runs the tests. The proofs are about a given
board, change and date. They don't rule out a panic, or a failure to save a change that's allowed.

### Proved
- **Limits** hold for every card that enters a column, whether it's new, moved or taken back. No column is
  ever over its limit by more than one card, which is urgent.
- **A change** is refused just when the rules for cards, columns and lanes here and in NOTES.md say so, and
  then leaves the board as it was. Otherwise it does what was asked and nothing else. A card's number is
  never used again.
- **Deleting** removes a card only if the request names it exactly as it is, and a column or lane only if
  the request has its present name.
- **Taking back** works as described, and removes only the latest line of the history that the user saw.
  No other change removes or alters a line of a card that stays on the board.
- **The suggestion** follows the rules above, and there's one whenever a card can be pulled. No card is
  pulled from a work column without a ready mark that was made since it last entered that column.
- **Days, ready days and days in progress** are counted as described. So a card's days in each column add
  up to its age, even after it has moved backward. For each column, the report adds up those days and
  counts the cards that have been there, and its ready days are never negative or more than its days.
- **The old flag** is set exactly as described.
- **A change that needs either question about the date** is made only if that very date is confirmed, and
  then goes ahead if it's allowed. No other change needs confirming. The date that's called the board's
  nearest really is.
- **Saving** has succeeded before a change counts as made. An open board makes sure that a teammate's save
  has reached the disk before it shows it, though that isn't proved for the answer `2`.
- **Only the file that you opened is ever replaced,** by a change or by the answer `1`. Every other write
  makes a new file, which is the board's if that has gone, or one that's set aside beside it. Such a file
  gets just the bytes that it was given, and for a board that's set aside, they're that board's.
- **An open board never loses a stamp,** except by the answer `2`, which sets it aside first. The answer
  `1` sets the file's board aside before it replaces anything.

### Only tested
- **The keys and the screen.** Tests check that each key asks for the right change, that a question names
  what was shown, and that the screen shows the proved answers, at many sizes. They also cover the
  report's averages and totals of ready days, blank names, mistyped limits, and dates in other time zones.
- **Teammates.** Tests have several people edit and answer at once, and check that nobody's edit undoes
  another's and that a selection stays put. Noticing a history that was changed and changed back is partly
  proved, and tested as a whole.
- **What ends up in the file.** Tests check that it holds what was shown and that "Not saved" is true,
  through crashes, power cuts, and a full or failing disk. They also check that an earlier version's file
  opens, and that one which is damaged, breaks a rule or isn't an ordinary file is refused.
- **A replaced file.** Random runs of edits, backups, deletions and answers check that stamps tell boards
  apart, and that a board that was set aside opens again. Each way to quit is tested too.
- **Names and permissions of files.** Tests check that a new file gets the name that was meant, that
  nothing else on the disk is left changed, and that a board that's set aside or written again is never
  more open than it was. Nothing limits where the program saves as it runs, and sharing between different
  Unix users isn't tested.
- **The whole board** is compared with a plain model over random runs of every kind of change, and the
  built program is run on a board of 20,000 cards.
