# Notes

## Open questions about the spec
- Is the answer `1` an ordinary save, which keeps the permissions of the file that it replaces? It's
  treated as one, unless that would let more people read your board. Then, going by rule 19, the file
  gets the permissions that your board had, which may shut out whoever put the other board there.
- Should `z` put a card back in a column that's now full, has been removed, or is no longer a work
  column though the card was ready there? It's refused, since rules 1, 13 and 15 come first. A removed
  column can't be brought back, so a move out of one stays for good, as do the lines before it.

## Rules that must always hold
1. A full column accepts only an urgent card, and just one of those at a time. So no column is ever
   over its limit by more than one card, and that card is urgent.
2. A blocked card is never suggested.
3. The suggested card can really be pulled, and none further to the right can.
4. A card's days in each column add up to its age, even after it has moved backward.
5. A card is flagged as old exactly when it's started, unfinished, and has more days in progress than
   most finished cards that were started. While the board has no work column, it's exactly when it's
   unfinished, and older than most finished cards were.
6. A change that the board has shown is never lost, even if a teammate has the same board open.
7. A change does what was asked and nothing else, and one that's refused does nothing.
8. An open board never drops a change that it has shown because its file was replaced, unless its
   user chooses that. A file from before there were stamps has this from its first new save.
9. Whichever board the user keeps, both can still be opened afterward.
10. Teammates who only use the program on one file are never asked which board to keep.
11. No card is suggested or pulled from a work column unless it's ready, by a mark made since it last
    entered that column.
12. A card's ready days in a column are never negative, or more than its days there.
13. A ready card is always in a work column, and the last column is never one.
14. The program saves only the board's file, and the boards set aside beside it.
15. Once a line is taken back, the card's column, ready mark and days are as if that line had never
    been made.
16. Taking back removes only the line that was shown. No other change removes or alters a line of a card
    that stays on the board.
17. `y` never deletes a card that has changed since its question was shown, or removes a lane or column
    that has been renamed since.
18. No move or mark is dated over 30 days after today unless the user confirmed that very date.
19. Setting a board aside, or writing its deleted file again, never lets more people read it.

## Other rules
- A limit is a whole number from 1 up, and counts the column's cards in every lane, blocked or not.
- The one urgent card is counted for each column: a full column takes one only if it holds none,
  however that got there. Two columns may each be over their limit at once.
- A limit below what the column holds is refused, unless the one card too many is urgent.
- A title or name of only spaces and zero-width or invisible characters is refused as blank. One that's
  already in a file stays.
- A new card starts in the first column, in the cursor's lane, and that column's limit applies.
- A card in the last column is finished. That column can be renamed, but not moved, removed or limited.
- A card can't lose its urgent mark while that's what lets its column be over the limit.
- A blocked card can still be moved by hand. Blocked and urgent marks stay until someone takes them off.
- If a teammate has just done what `d` or `w` asks, it stays done, and no second mark is listed.
- A removed work column still starts the cards that were in it, but it isn't one that the board has. If
  no other is left, tiles, order and flags go by age, and only the history and the report show days in
  progress.
- Ready days stay in the history and the report after their column stops being a work column.
- The suggestion is always a move of one column to the right. A card further right comes before an
  urgent one further left, and a tie goes to the lowest number.
- In a heading, the name gives way to the count and limit. If those don't fit even so, each gets half.
- A lane's line counts each column's hidden cards, as "+3". A count that the lane's name pushes out of
  its column follows the name, as "+3 in To do". It's cut short or left out if the line is full.
- Days are calendar days in the user's time zone, weekends included. A card added today is 0 days old.
- No move or ready mark is dated before the card's last one of either kind, even if the clock is behind.
- Adding a card, moving or pulling one to another column, or `d` in a work column, asks first if the
  saved board has cards and none of their dates is within 30 days of today. That comes before any limit
  is checked, and after "Reopen?". `y` covers only the date that was shown, so it asks again if the
  clock has since gone to another far one.
- The question about a line that would be dated over 30 days ahead comes at the same point. `y` asks
  again if the line would by then get another such date. If its date no longer needs a question, because
  the clock was put right or a teammate took the wrong line back, `y` goes ahead.
- Age begins on the day that a card is added, and not when work starts.
- Age stops when a card is finished. Reopening it asks first, and the days that it lay finished then
  count toward its age, in the last column.
- "Most" finished cards means more than half. No card is old until there's a finished one to compare
  it with.
- The report covers finished and unfinished cards. A column's average is over the cards that have
  been in it.
- `z` asks before any limit or column is checked, and the limit goes by whether the card is urgent now.
  Taking back a mark enters no column, so no limit applies to it.
- `y` closes `z`'s question even if it's refused. It's refused if a teammate has changed the card's
  history and then changed it back, but not for their other edits.
- Deleting a card asks first, and takes its history out of the report and of what counts as old. Its
  number isn't used again.
- `x`'s question closes if `y` is refused because a teammate has changed or removed the card, column or
  lane. After any other refusal it stays. A title, name, lane, urgency or block that was changed and
  changed back is as it was, but as for `z`, a history isn't.
- Only an empty column can be removed, and its days are still reported. A removed lane's cards go to
  the top lane. A board keeps at least two columns and one lane.
- A change that can't be saved isn't made. Nor is one to a card, column or lane that a teammate has
  just removed, a move or a `d` of a card that they've just moved, or a pull of one that they've just
  blocked, or left not ready in a work column.
- An edit of a title, name or limit is refused if a teammate has changed it since the edit was begun.
  Press Esc and begin again. So is a swap of two columns or lanes that are no longer as they were seen.
- When a teammate rearranges the board, whatever is selected stays selected. The list that `m` opens
  has the columns that there were when it opened.
- If the disk fails so late in a save that the change may be in the file, the board says "May not be
  saved", and shows whatever the file holds. "Not saved" always means that the change wasn't made.
- Anything but an ordinary file, or a link to one, is refused, at the start or later.
- A missing file is a new board, which is first saved when it's changed. If the file disappears while
  the board is open, the board says so, and the next change writes it again. One that was under way as
  the file went may be refused.
- A board is shared on one machine only. On a network or synced folder, copies don't take turns.
- The question of which board to keep stands below the board or the setup page, whose keys still work.
  An answer isn't taken if the file has changed since the question was shown. If the file goes or can't
  be read, the question gives way to the warning about that.
- A board is set aside as FILE.aside-N, with the lowest N that's free. If FILE is a link, that's beside
  the file that it leads to. The program never removes one.
- A board that's set aside or written again keeps its access control list along with its mode and group.
  It belongs to whoever saved it. A new board whose file hasn't been seen since its first save gets a new
  file's permissions again.
- `q` looks at the file once more, and sets the board aside if that's replaced, missing, damaged or
  unreadable. If that fails, it says so and doesn't quit. A new board that was never changed isn't set
  aside. Ctrl-C, a signal and a closed terminal do the same, but end the program even if it fails.
