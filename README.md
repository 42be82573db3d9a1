# Task board with limits

A full-screen terminal board of columns and swimlanes, for a small team that starts more than it
finishes. It enforces limits on work in progress, dates every move, flags cards that are taking longer
than most finished ones did, suggests the next card to pull, and reports the time spent in each column.

     To do 1           │ Doing 3/3 full    │ Review 1/2        │ Done 2
     Features ─────────┼───────────────────┼───────────────────┼────────────────────
     Invite a teammate…│ Dark mode         │→Export to CSV     │ Sign-up form
      #7 2d            │  #4 3d            │  #3 15d ready old │  #1 5d
     Fixes ────────────┼───────────────────┼───────────────────┼────────────────────
                       │ Crash at login    │                   │ Typo in footer
                       │  #6 1d urgent     │                   │  #2 1d
                       │ Slow search       │                   │
                       │  #5 2d blocked    │                   │

## Running it

    stet build
    tmp/main              # keeps the board in board.json
    tmp/main team.json    # or in a file that you name

Each change is saved as it's made. Several people on one machine can have the same file open, and see
each other's changes within a second or so. Each needs to be able to write the file and its folder.

| Key | What it does |
|-|-|
| Arrows, or `h` `j` `k` `l` | Move the cursor |
| Shift-arrows, or `H` `J` `K` `L` | Carry the card to the next column or lane |
| `m` | Move the card to any column |
| `p` | Pull the suggested card, which is marked `→` |
| `d` | Mark a card in a work column as ready to be pulled, or take the mark off |
| `z` | Take back the card's latest move or ready mark |
| `n`, `N` | Add a card, or an urgent one |
| `b`, `u` | Mark the card blocked or urgent, or take the mark off |
| `e`, `x` | Edit its title, or delete it |
| Enter | Show its moves and marks, and its days and ready days in each column. Page Down scrolls |
| `r` | Report each column's days and ready days |
| `s` | Set up columns, limits and lanes |
| `w`, in setup | Make a column a work column, or take that off |
| `?`, `q` | List the keys, or quit |

Where there's no room for words, `✓` means ready, `!` urgent, `✗` blocked and `*` old. If even those
don't fit, the card's number gives way, and then its days. Whatever is cut short ends in `…`, and a
lane's name is cut only at the screen's edge.

`x` asks first. `y` is refused if a teammate has since changed the card's title, lane, urgency, block or
history, or in setup, has renamed the column or lane. Press `x` again to see what's there now.

## Work and waiting
**Work columns** are where cards are worked on. On a new board they're Doing and Review. An added column
isn't one until you press `w`, the last can't be one, and a column stays one while it holds a ready card.

**Ready.** From a work column, only a card that's marked ready is suggested, however urgent the others.
It still counts toward the column's limit, and any move to another column takes the mark off. Any card
can be moved by hand. A day is a *ready day* if the card was ready when it ended.

**Days in progress** run from the day that a card first entered what's now a work column, so `w` applies
to the past too. A removed column counts as it last was. They stop and resume as the card's age does,
and moving backward doesn't restart them. A started card's tile shows them, and any other's shows its
age. Within a column, urgent cards come first, then started ones, then those with the most days, and
then the lowest number.

**Old.** A card is old if it's started, unfinished, and has more days in progress than over half of the
finished cards that were started.

**With no work column,** tiles, order and the old flag go by age, and no card needs a mark. A file from
an earlier version opens that way. Once this version has saved it, earlier ones can't read it, so
upgrade everyone together.

## Taking back a slip
`z` shows the latest line of the selected card's history, and `y` takes it back, whoever made it and
whenever. That's a move to another column, or a ready mark put on or off. The card is back where it was,
ready if it was ready then, and its days, the flags, the suggestion and the report go by the lines that
are left. Its title, lane, urgency and block stay as they are. Another `z` takes back the line before.
There's no redo, and no question about reopening or the date.

It's refused, and the screen says why, if:
- The line is the one that added the card. Use `x` for that.
- A teammate has changed the card's history since the question was shown.
- The card would go back to a full column that can't take it. Make room, or raise the limit.
- It would be ready in what's no longer a work column. Press `w` on that column first.
- It would go back to a column that has been removed.

The file counts the lines taken back from each card. Earlier versions can't read a file that has such a
count, so upgrade everyone before anyone uses `z`.

## A replaced file
An open board follows teammates' changes, however many it has missed. If the file comes to hold a board
that didn't grow from the one on screen, such as another board or an older copy, the screen keeps its
own, refuses every change, and asks:

| Key | What it does |
|-|-|
| `1` | Set the file's board aside, and save yours as the file |
| `2` | Set yours aside, and take the file's |
| `q` | Set yours aside, print where, and quit. It does that too while the file is missing or damaged |

A board is set aside beside the file, under an unused name such as `board.json.aside-1`, and opens like
any other. If it can't be, the question stays. Ctrl-C tries too, but quits either way.

**Permissions.** A board that's set aside, or written again after its file was deleted, gets the mode and
group that the file had when it was last seen holding that board. If they can't be set, it's saved for
you alone. `1` gives the file your board's permissions if its own would let more people read it.

**To restore a backup,** copy it over the file, and answer `2` on every open board. Anyone who answers
`1` puts their own board back. Or have everyone quit first, but then nothing is set aside.

**What can't be noticed:**
- A file that's replaced while nobody has it open, or the loss of a change that no open board has shown.
- An edit by hand. Boards are told apart by the file's `stamps`, a random number for each saved change.
- A replacement of a file from before there were stamps, until the open board has shown a change that
  this version saved.
- A file that's put in place in the very instant of a save, which may overwrite it.

## A wrong clock
If no date on the board is within 30 days of today, either way, then adding a card, moving one to
another column or changing its ready mark asks first. It shows today and the board's nearest date, the
earlier on a tie. The dates of marks count too. `y` goes ahead, and `n` or Esc changes nothing.

No line is dated before the card's last, so a wrong date in the future would pass to its later moves and
marks. One that would be dated over 30 days after today asks first, every time, and shows that date. If
both questions are due, they're asked as one.

To correct the date of a move or a mark, put the clock right, take the line back with `z`, and make it
again. It's then dated today, since a date can't be edited. A card that was added on a wrong date has to
be deleted and added again.

Smaller errors pass without a question, as does any date for the first card on an empty board, or a
clock that's near a wrong date that was already accepted.

## What's proved
These rules are proved for a given board, change and date. That each key asks for the right change, that
the file ends up holding the result, and that the screen shows it and keeps up to date are only tested.
A change that the rules allow may still fail to be saved, and the proofs don't rule out a panic.

- **Limits.** A card gets into a column, whether it's new, moved or taken back, only if the column has
  room, or the card is urgent and no urgent card is there. No column is ever over its limit by more than
  one card, which is urgent.
- **Which changes are accepted.** A new card or a move is refused only for a limit, because it names a
  card, column or lane that has gone, because the card isn't where it was seen or is already there, or
  because card numbers have run out. A pull is also refused if the card is blocked, or is in a work
  column and isn't ready. A ready mark is refused unless the card is where it was seen, and that's a
  work column. An edit of a title, name or limit is refused if that's no longer what the user saw. The
  other refusals of edits in NOTES.md are proved too, except those of a blank name or a mistyped limit.
- **What a change does.** One that's accepted does what was asked and nothing else: the other cards,
  the rest of this card, its earlier moves, and the other columns and lanes stay as they were. Only
  a removed lane's cards change lane with it. One that's refused leaves the board as it was. A
  card's number is never used again.
- **Deleting.** A card leaves the board only by a deletion that names it exactly as it is, and a column or
  lane only by a removal that has its present name.
- **Taking back.** It removes only the latest line of the history that the user saw, and no other change
  removes or alters a line of a card that stays on the board. The card's column, ready mark, age, days
  in progress, and days and ready days in each column are then as if that line had never been made.
  It's refused just for the reasons under "Taking back a slip", or if the card has gone or its count of
  lines taken back has run out. Noticing a history that a teammate changed and then changed back is
  partly proved, and tested as a whole.
- **The suggestion.** A blocked or finished card is never suggested. The suggested card can be
  pulled, none can be pulled further to the right, and there's a suggestion whenever there can be.
  Of a column's cards that can be pulled, it's the first in the order under "Work and waiting".
- **Ready.** No card is suggested or pulled from a work column unless it's ready, by a mark made since
  it last entered that column. A ready card is always in a work column, and the last column isn't one.
  No mark or move is dated before the card's last.
- **Days.** Each day of a card's age goes to the column where the card was when that day ended. So
  its days are never negative and add up to its age, whatever its moves. For each column, the report
  adds up those days over all the cards, and counts the cards that have been there.
- **Ready days.** A card's ready days in a column are just those that ended with it ready there. They're
  never negative or more than its days there, and nor are the report's totals. That those totals are
  the sum of the cards' ready days is only tested.
- **Days in progress** are a card's age, less the days before it first entered what's now a work column.
- **Old cards.** A card counts as old exactly as "Work and waiting" says. With no work column, that's
  when it's unfinished, and older than over half of the finished cards were.
- **Far dates.** On a board that has cards, none is added or moved, and no ready mark is changed, on a
  day that's over 30 days from all of the board's dates, unless that day is confirmed. No move or mark is
  dated over 30 days after today unless that very date is confirmed. No other kind of change needs
  confirming, including taking a line back, and one that's allowed goes ahead once it's confirmed. The
  nearest date is one of the board's, and the earlier on a tie.
- **Saving.** A change counts as made only after its save has succeeded. When an open board catches up
  with a teammate's save, it first makes sure that the save has reached the disk. For a board that's
  taken with the answer `2`, that step isn't proved.
- **Where it saves.** The board's file is the one on the command line, or board.json, for the whole run.
  Only a change or the answer `1` replaces a file, and only that one. The only other writes are of a new
  file: the board's, if it has gone, or one that's set aside, under a name that's made from the board's
  file's and a number. The last step, from that path to a name in a folder, is only tested.
- **A replaced file.** Each saved change adds a stamp to the open board, and neither looking at the file
  nor making a change takes one away. So it takes up a file that lacks one only by the answer `2`, which
  sets your board aside first. `1` sets the file's board aside before it replaces anything.

## What's only tested or checked
- The keys and the screen are tested: that each key asks for the right change, that the screen shows
  the answers above, with each card in its cell, in order and with the right days on its tile, and the
  report's averages.
- That a file from an earlier version opens, with no work column, is tested.
- That marks are never dropped, and that numbers and lanes' names are cut as described, is tested at many
  sizes of screen.
- That only `y` confirms a date, and only the one that was shown, is tested.
- That `x` names the card, column or lane as it was shown, and that its question closes if that has
  changed, is tested.
- Permissions are tested, for random modes and each way to lose the file. So is that a board that's set aside
  or written again is no more open at any step, and that it keeps an access control list. Sharing between
  different users isn't tested.
- That `z` shows the latest line of the history that `y` then names, and asks nothing else, is tested.
  So are several people answering at once.
- That one person's edit doesn't undo another's is tested for pairs of editing keys. So is that a
  selection stays put when a teammate rearranges the board.
- That the date is the one in the user's time zone is tested, east and west of UTC, at midnight and
  across a change of the clocks.
- That the file holds what was shown, and that no teammate's change is lost, is tested with crashes,
  power cuts, a full or failing disk and several copies at once. So is a power cut when the file is
  reached through a link, and that "Not saved" is true.
- That stamps tell boards apart is tested, with three copies and random runs of edits, backups,
  restores, deletions and answers. So is that teammates alone are never asked. Two changes could draw
  the same stamp, by a chance of 1 in 2^53.
- That a board that was set aside opens again, and that an answer is only taken for the file that was
  asked about, are tested. So are answers on a failing disk or at the same time, and each way to quit.
- That such a name is FILE.aside-N, in the file's folder, is tested. So is that the built program
  changes nothing else in the working folder, the home folder or the board's, with the default file,
  one elsewhere or a link. While it saves, there's a hidden temporary file beside the board's.
- Nothing checks where it saves *as it runs*. The limits in package.stet can't name a file beside one
  that's given on the command line, so they have to say `may edit anything`.
- That blank names are refused is tested, and so are pipes, sockets, devices and folders as the file.
- Random runs of every kind of change are compared with a plain model of the board.
- A file is checked each time it's read. One that's damaged, or was edited to break a limit, is
  refused and left alone.
- The built program is run on a board of 20,000 cards.

NOTES.md has the choices that were made where the spec is silent.
