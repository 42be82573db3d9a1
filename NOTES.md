# Notes

## Rules that must always hold
1. A full column accepts only an urgent card, and just one of those at a time. So no column is ever
   over its limit by more than one card, and that card is urgent.
2. The suggested card can really be pulled, and none further to the right can. A blocked card is never
   suggested.
3. No card is suggested or pulled from a work column unless it's ready, by a mark made since it last
   entered that column. A ready card is always in a work column, and the last column is never one.
4. A card's days in each column add up to its age, even after it has moved backward. Its ready days in
   a column are never negative, or more than its days there.
5. A card is flagged as old exactly when it's started, unfinished, and has more days in progress than
   most finished cards that were started. While the board has no work column, it's exactly when it's
   unfinished, and older than most finished cards were.
6. A change does what was asked and nothing else, and one that's refused does nothing.
7. Taking back removes only the line that was shown, and the card's column, ready mark and days are then
   as if that line had never been made. No other change removes or alters a line of a card that stays on
   the board.
8. `y` never deletes a card that has changed since its question was shown, or removes a lane or column
   that has been renamed since.
9. No move or mark is dated over 30 days after today unless the user confirmed that very date.
10. A change that an open board has shown is never lost, even if a teammate has the same board open or
    the file is replaced. The user may then choose the other board, but both can still be opened afterward.
    README.md's known limits list the losses that can't be noticed.
11. Teammates who only use the program on one file are never asked which board to keep.
12. The program saves only the board's file, and the boards set aside beside it.
13. Setting a board aside, or writing its deleted file again, never lets more people read it.

## Other rules

### Columns, lanes and limits
- A limit is a whole number from 1 up, and counts the column's cards in every lane, blocked or not. One
  below what the column holds is refused, unless the one card too many is urgent.
- Two columns may each be over their limit at once. A card can't lose its urgent mark while that's what
  lets its column be over.
- A card in the last column is finished. That column can be renamed, but not moved, removed or limited.
- An added column isn't a work column until `w` makes it one, and a column stays one while it holds a
  ready card. A ready card still counts toward the limit.
- Only an empty column can be removed, and its days are still reported. A removed lane's cards go to
  the top lane. A board keeps at least two columns and one lane.
- A title or name of only spaces and zero-width or invisible characters is refused as blank. One that's
  already in a file stays.

### Cards
- A new card starts in the first column, in the cursor's lane, and that column's limit applies.
- Blocked and urgent marks stay until someone takes them off.
- `z` can't take back the line that added the card. For any other line it asks one question, and never
  about reopening or the date. The card keeps its present title, lane, urgency and block.
- Its `y` is refused if the card would go back to a full column that can't take it as it's now marked, be
  ready in what's no longer a work column, or go back to a column that has been removed. That can't be
  brought back, so the move out of it stays for good. Taking back a mark is subject to no limit.
- Deleting a card asks first, and takes its history out of the report and of what counts as old.
- A new card is refused if card numbers have run out, and so is `z` if the card's count of lines taken
  back has.

### Days and dates
- Days are calendar days in the user's time zone, weekends included.
- Age runs from the day that a card is added, when it's 0, until the card is finished. Reopening it asks
  first, and the days that it lay finished then count toward its age, in the last column.
- No card is old until there's a finished one to compare it with.
- A removed work column still starts the cards that were in it, but it isn't one that the board has. If
  no other is left, only the history and the report show days in progress.
- Ready days stay in the history and the report after their column stops being a work column.
- The report covers finished and unfinished cards. A column's average is over the cards that have
  been in it.
- A question about the date goes by the saved board, whose ready marks count as dates too. It comes after
  "Reopen?", and before any limit is checked. Outside a work column, `d` is refused without one.
- It shows today, and the board's nearest date, the earlier on a tie, or the date that the line would get.
  If both are due, they're asked as one question.
- `y` covers only the dates that were shown, so it asks again if the clock or the card's latest line has
  since gone to another far date. If no question is needed any more, because the clock was put right or
  a teammate took the wrong line back, `y` goes ahead.

### Teammates
- A change is refused if a teammate has just removed its card, column or lane. So is a move or a `d` of
  a card that they've just moved, and a pull of one that they've just blocked, or left not ready in a
  work column.
- An edit of a title, name or limit is refused if a teammate has changed it since the edit was begun.
  Press Esc and begin again. So is a swap of two columns or lanes that are no longer as they were seen.
- If a teammate has just done what `d` or `w` asks, it stays done, and no second mark is listed.
- `z`'s `y` is refused if a teammate has changed the card's history, but not for their other edits. For
  both `z` and `x`, a history that was changed and changed back counts as changed. A title, name, lane,
  urgency or block doesn't.
- A question stays open if its `y` is refused, with two exceptions. `z`'s always closes, and `x`'s closes
  if a teammate has changed or removed the card, column or lane.
- When a teammate rearranges the board, whatever is selected stays selected. The list that `m` opens
  has the columns that there were when it opened.

### The file
- A missing file is a new board, which is first saved when it's changed. If the file disappears while
  the board is open, the board says so, and the next change writes it again. One that was under way as
  the file went may be refused.
- Anything but an ordinary file, or a link to one, is refused, at the start or later. So is a file that's
  damaged or was edited to break a rule, and it's left alone.
- A file from before there were work columns opens with none.
- During a save, there's a hidden temporary file beside the board's.
- "Not saved" always means that the change wasn't made. If the disk fails so late in a save that the
  change may be in the file, the board says "May not be saved", and shows whatever the file holds.
- The question of which board to keep stands below the board or the setup page, whose keys still work.
  An answer isn't taken if the file has changed since the question was shown, or if a board can't be set
  aside. If the file goes or can't be read, the question gives way to the warning about that.
- A board that's set aside gets the lowest number that's free. If the file is a link, it goes beside the
  file that this leads to. The program never removes one.
- A board that's set aside or written again gets the mode, group and access control list that the file had
  when it was last seen holding that board. It belongs to whoever saved it, and is for them alone if those
  can't be set. A new board whose file hasn't been seen since its first save gets a new file's permissions.
- After `1`, the file keeps its permissions, unless they would let more people read your board. It then
  gets your board's, which may shut out whoever put the other board there.
- `q` looks at the file once more, and sets the board aside if that's replaced, missing, damaged or
  unreadable. If that fails, it says so and doesn't quit. A new board that was never changed isn't set
  aside. Ctrl-C, SIGINT, SIGQUIT, SIGTERM, SIGHUP and a closed terminal do the same, but end the program
  even if it fails.

### The screen
- On a tile with too little room, the marks come first: the card's number gives way, and then its days.
- Whatever is cut short ends in `…`. A lane's name is cut only at the screen's edge.
- In a heading, the name gives way to the count and limit. If those don't fit even so, each gets half.
- A lane's line counts each column's hidden cards, as "+3". A count that the lane's name pushes out of
  its column follows the name, as "+3 in To do". It's cut short or left out if the line is full.
