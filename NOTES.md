# Notes

## Rules that must always hold
1. A full column accepts only an urgent card, and just one of those at a time. So no column is ever
   over its limit by more than one card, and that card is urgent.
2. The suggested card can really be pulled, and none further to the right can. A blocked card is never
   suggested.
3. No card is suggested or pulled from a work column unless it's ready, by a mark made since it last
   entered that column. A ready card is always in a work column, and the last column is never one.
4. A card's days in each column add up to its age, even after it has moved backward. Its ready days in
   a column are never negative, or more than its days there.
5. A card is flagged as old exactly when it's started, unfinished, and has more days in progress than
   most finished cards that were started. While the board has no work column, it's exactly when it's
   unfinished, and older than most finished cards were.
6. A change does what was asked and nothing else, and one that's refused does nothing.
7. Taking back removes only the line that was shown, and the card's column, ready mark and days are then
   as if that line had never been made. No other change removes or alters a line of a card that stays on
   the board.
8. `y` never deletes a card that has changed since its question was shown, or removes a lane or column
   that has been renamed since.
9. No move or mark is dated over 30 days after today unless the user confirmed that very date.
10. A change that an open board has shown is never lost, even if a teammate has the same board open or
    the file is replaced. The user may then choose the other board, but both can still be opened afterward.
11. Teammates who only use the program on one file are never asked which board to keep.
12. The program saves only the board's file, and the boards set aside beside it.
13. Setting a board aside, or writing its deleted file again, never lets more people read it.

## Other rules

### Columns, lanes and limits
- A limit is a whole number from 1 up, and counts the column's cards in every lane, blocked or not. One
  below what the column holds is refused, unless the one card too many is urgent.
- A full column takes an urgent card only if it holds none, however that got there. Two columns may each
  be over their limit at once. A card can't lose its urgent mark while that's what lets its column be over.
- A card in the last column is finished. That column can be renamed, but not moved, removed or limited.
- Only an empty column can be removed, and its days are still reported. A removed lane's cards go to
  the top lane. A board keeps at least two columns and one lane.
- A title or name of only spaces and zero-width or invisible characters is refused as blank. One that's
  already in a file stays.

### Cards
- A new card starts in the first column, in the cursor's lane, and that column's limit applies.
- Blocked and urgent marks stay until someone takes them off.
- The suggestion is always a move of one column to the right. A card further right comes before an
  urgent one further left.
- `z` asks before any limit or column is checked, and the limit goes by whether the card is urgent now.
  Taking back a mark enters no column, so no limit applies to it. A removed column can't be brought back,
  so a move out of one stays for good, as do the lines before it.
- A deleted card's history no longer counts in the report, or toward what's old.

### Days and dates
- Days are calendar days in the user's time zone, weekends included.
- Age runs from the day that a card is added, when it's 0, until the card is finished. Reopening it asks
  first, and the days that it lay finished then count toward its age, in the last column.
- No card is old until there's a finished one to compare it with.
- A removed work column isn't one that the board has. If no other is left, only the history and the
  report show days in progress.
- Ready days stay in the history and the report after their column stops being a work column.
- The report covers finished and unfinished cards. A column's average is over the cards that have
  been in it.
- A question about the date goes by the saved board. It comes after "Reopen?", and before any limit is
  checked. Outside a work column, `d` is refused without one.
- `y` covers only the dates that were shown, so it asks again if the clock or the card's latest line has
  since gone to another far date. If no question is needed any more, because the clock was put right or
  a teammate took the wrong line back, `y` goes ahead.

### Teammates
- A change is refused if a teammate has just removed its card, column or lane. So is a move or a `d` of
  a card that they've just moved, and a pull of one that they've just blocked, or left not ready in a
  work column.
- An edit of a title, name or limit is refused if a teammate has changed it since the edit was begun.
  Press Esc and begin again. So is a swap of two columns or lanes that are no longer as they were seen.
- If a teammate has just done what `d` or `w` asks, it stays done, and no second mark is listed.
- A history that a teammate has changed and then changed back counts as changed, for both `z` and `x`. A
  title, name, lane, urgency or block doesn't. Only a change to the history stops `z`.
- A question stays open if its `y` is refused, with two exceptions. `z`'s always closes, and `x`'s closes
  if a teammate has changed or removed the card, column or lane.
- When a teammate rearranges the board, whatever is selected stays selected. The list that `m` opens
  has the columns that there were when it opened.

### The file
- A missing file is a new board, which is first saved when it's changed. If the file disappears while
  the board is open, the board says so, and the next change writes it again. One that was under way as
  the file went may be refused.
- Anything but an ordinary file, or a link to one, is refused, at the start or later.
- "Not saved" always means that the change wasn't made. If the disk fails so late in a save that the
  change may be in the file, the board says "May not be saved", and shows whatever the file holds.
- A board is shared on one machine only. On a network or synced folder, copies don't take turns.
- The question of which board to keep stands below the board or the setup page, whose keys still work.
  An answer isn't taken if the file has changed since the question was shown. If the file goes or can't
  be read, the question gives way to the warning about that.
- A board is set aside as FILE.aside-N, with the lowest N that's free. If FILE is a link, that's beside
  the file that it leads to. The program never removes one.
- A board that's set aside or written again keeps its access control list along with its mode and group.
  It belongs to whoever saved it. A new board whose file hasn't been seen since its first save gets a new
  file's permissions again.
- After `1`, the file keeps its permissions, unless they would let more people read your board. It then
  gets your board's, which may shut out whoever put the other board there.
- `q` looks at the file once more, and sets the board aside if that's replaced, missing, damaged or
  unreadable. If that fails, it says so and doesn't quit. A new board that was never changed isn't set
  aside. Ctrl-C, SIGINT, SIGQUIT, SIGTERM, SIGHUP and a closed terminal do the same, but end the program
  even if it fails.

### The screen
- In a heading, the name gives way to the count and limit. If those don't fit even so, each gets half.
- A lane's line counts each column's hidden cards, as "+3". A count that the lane's name pushes out of
  its column follows the name, as "+3 in To do". It's cut short or left out if the line is full.
