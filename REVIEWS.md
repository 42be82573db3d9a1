# Reviews

## 2027-01-07, of 7839102
One small bug, in drawing a tile. I found no panic, no wrong figure, and no lost data beyond the gaps
that README.md names.

### What I tried
All of it was in the built program, on a terminal.
- 40 random boards, with and without work columns, and with lines taken back. Tiles, old flags and the
  report matched a separate day-by-day count.
- Four copies on one new file, one through a link. All 240 cards added at once were kept. About 600
  more changes from random keys broke no limit, and nobody was asked which board to keep.
- A file that's cut short, emptied, renamed, deleted, or restored under an open `z` question. Getting a
  board back from its aside file. A dangling link, aside names that are taken, and pipes for the terminal.
- Wide, combining, control and invalid characters, a pasted title of 1 MB, a limit of 2^63 - 1, several
  time zones, 26 columns with 15 lanes, and each page and most dialogs at sizes from 1 by 1 up.
- 100,000 cards, either finished or all in To do, and a card with 20,000 moves. No key took over 0.6 s.

### Bugs
1. **A narrow tile drops its last marks, with no sign that it has.**
   - Input: an 80 by 24 terminal, and a new board's columns with one added. A finished card took 1 day.
     Card #1234 has been in Doing for 120 days, and is urgent and blocked.
   - Right answer: its tile has `!`, `✗` and `*`. It's old by rule 5 in NOTES.md, and README.md says that
     those marks stand in where there's no room for words.
   - What happened: the tile says `#1234 120d !✗`, so it doesn't look old unless it's selected. If it's
     also ready, the tile says `#1234 120d ✓!`, and it doesn't look blocked either. Card #123 with all
     four marks loses its `*` too.

### For the owner to decide
I saw each of these. They're documented, or could be deliberate, but could hurt a user. Worst first.
1. **A file from before there were stamps can still be wiped without a word.** X has such a file open,
   with two cards. It's deleted, and Y starts and adds D. X then shows only D, and nothing is set aside.
   An edit by hand that removes cards is followed in the same way. README.md names both gaps.
2. **A private board becomes readable by everyone.** With umask 022, a file of mode 600 is cut short, and
   `q` sets the board aside with mode 644, as NOTES.md says. If the file is deleted instead, the next
   change writes it again as 644. Should both keep the mode that the board had?
3. **Some slips can't be taken back** (the open question in NOTES.md). A finished card is reopened into
   Review and put straight back. If Review has since filled up, `z` and `y` are refused until there's
   room, though the card would only pass through. If Review has been removed, the wrong age stays for good.
4. **A hard link splits the board in two.** After `ln board.json other.json`, X opens one and Y the
   other, and each adds a card. Neither ever sees the other's, and neither is warned. NOTES.md accepts
   "a link", but only a symbolic one is shared.
5. **If the board's folder is deleted, the open board can't be saved anywhere.** `q` refuses to quit, and
   Ctrl-C says why and loses the board. The screen doesn't suggest making the folder again.
6. **`p` can skip a column, or go left.** Y adds QA after Review, and before X's screen catches up, `p`
   on X takes a ready card from Review straight to Done. If Y swaps Doing and Review, `p` moves a card
   leftward. It goes where X's screen said, but other pulls that no longer stand are refused.
7. **The report cuts column names at 20 characters.** "Waiting for customer reply" and "Waiting for
   customer payment" are both "Waiting for custome…", there and in a card's days by column.

## 2027-01-07, a second review, of cca5cf6
I found no new bug. The code hasn't changed since the review above, so its bug and its points still stand.

### What I tried
All of it was in the built program, on a terminal.
- 48 runs of 400 random keys, typed one by one and then sent all at once. Both ways saved the same board.
  Pasting on the board and into a title, paging through a long history and report, and mistyped limits.
- A failed sync or rename, a kill at several steps of a save, and a teammate stuck in one. No message was
  untrue, nothing shown was lost, and the next copy could always save.
- With the file deleted: SIGINT, SIGQUIT, SIGHUP, a terminal closed with SIGHUP ignored, and Ctrl-Z
  followed by `fg`, `bg`, `kill`, `exit` or closing. Each set the board aside. SIGUSR1 and SIGALRM don't.
- Three earlier versions, built from the history, sharing a file with this one. Their files opened, and
  they left alone one that they couldn't read.
- A backup restored under three copies, one of them suspended and one typing, with opposite answers.
  Every board could be found afterward. A teammate removing the selected column or lane in setup.
- Midnight passing under an open dialog and report, and 13 ways of writing TZ.
- File names with spaces, newlines or invalid UTF-8, and chains of links with `..`. Files with a
  byte-order mark, an unknown or repeated field, or the board twice or inside another document.
- 800 changes to 2,000 cards with a second copy watching. Each stayed under 7 MB.

### For the owner to decide
I saw each of these. They're documented, or could be deliberate, but could hurt a user. Worst first.
1. **`x` deletes a card that a teammate has changed since the question was shown.** X presses `x` on
   "Duplicate". Y retitles it "Real work", moves it to Doing and marks it ready. X's question still says
   "Duplicate", and `y` deletes "Real work" and its history for good. "Remove Fixes?" likewise removes a
   lane that Y has since renamed and put a card in. The tests allow this, but a stale `z`, title or limit
   is refused, and rule 6 says that a change that was shown is never lost. Should `y` be refused here too?
2. **One wrong date in the future spreads to the card's later lines, with no question.** A card was added
   on 2027-01-03, and has a move to Doing dated 2037-01-04. With the clock right, `d`, `p` and `L` each
   save 2037-01-04, so it finishes with an age of 3,654 and 0 days in progress, and those count in the
   report and toward what's old. NOTES.md has the rule, but the 30-day question looks only at today,
   and not at the date that's saved. Should it ask, or point to `z`?
3. **A stale question is taken if the card has left its column and come back.** X presses `d` on a card in
   Doing, and is asked about the date. Y moves it to Review, and sends it back. X's `y` then marks it
   ready, though it has just been returned. "Reopen?" does the same. Only `z` notices such a round trip.
4. **Lane names are cut to fit the first column,** though the rest of their line is free. With five columns
   at 80 wide, "Customer bugs" and "Customer requests" are both "Custome…". Only setup tells them apart.
