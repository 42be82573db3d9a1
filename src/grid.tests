import json
import ./flags { Flag }
import ./helpers { day, doing, put, rearranged_board, review, sample_board, to_do }
import ./layout { Name }

fn drawn(board: Board, size: (Int, Int), cursor: Cursor = Cursor {}) -> Text {
  var frame = Frame.new(size)
  draw(edit frame, board, Overview.new(board, day(20)), cursor)
  frame.text().lines().map(line => line.trim_end()).join("\n")
}

test "each card shows its number, age and flags, and an arrow marks the one to pull" {
  expect drawn(sample_board(), (80, 11)) == """
     To do 1           │ Doing 3/3 full    │ Review 1/2        │ Done 2
     Features ─────────┼───────────────────┼───────────────────┼────────────────────
     Invite a teammate…│ Dark mode         │→Export to CSV     │ Sign-up form
      #7 2d            │  #4 5d            │  #3 17d old       │  #1 6d
                       │                   │                   │
                       │                   │                   │
     Fixes ────────────┼───────────────────┼───────────────────┼────────────────────
                       │ Crash at login    │                   │ Typo in footer
                       │  #6 1d urgent     │                   │  #2 2d
                       │ Slow search       │                   │
                       │  #5 4d blocked    │                   │
    """
}

test "columns and lanes are drawn in the team's order, each with its own cards" {
  expect drawn(rearranged_board(), (100, 6)) == """
     To do 1           │ Test 0            │ Review 1/2        │ Doing 3/3 full    │ Done 2
     Fixes ────────────┼───────────────────┼───────────────────┼───────────────────┼────────────────────
     (empty)           │                   │                   │→Crash at login !1d│ Typo in footer   2d
                       │                   │                   │ Slow search    ✗4d│
     Features ─────────┼───────────────────┼───────────────────┼───────────────────┼────────────────────
     Invite a teamm… 2d│                   │ Export to CSV *17d│ Dark mode       5d│ Sign-up form     6d
    """
}

test "a card shows all of its flags, and has no arrow while it's blocked" {
  var board = Board.new()
  board.move_card(put(edit board, review), layout.done, day(1))
  index = put(edit board, review, is_urgent: true)
  board.set_blocked(index, true)
  board.set_ready(index, true, day(1))
  expect drawn(board, (160, 7)).contains("#2 19d ready urgent blocked old")
  expect drawn(board, (80, 5)).contains("✓!✗*19d")
  expect not drawn(board, (80, 7)).contains("→")
}

test "finished cards are listed with the latest first" {
  var board = Board.new()
  for moved in [5, 9, 7] { _ = put(edit board, layout.done, moved: moved) }
  expect Overview.new(board, day(20)).cells[3][0] == [1, 2, 0]
}

test "cards shrink to one row before any work in progress is hidden" {
  expect drawn(sample_board(), (80, 6)) == """
     To do 1           │ Doing 3/3 full    │ Review 1/2        │ Done 2
     Features ─────────┼───────────────────┼───────────────────┼────────────────────
     Invite a teamm… 2d│ Dark mode       5d│→Export to CSV *17d│ Sign-up form     6d
     Fixes ────────────┼───────────────────┼───────────────────┼────────────────────
                       │ Crash at login !1d│                   │ Typo in footer   2d
                       │ Slow search    ✗4d│                   │
    """
}

test "a small screen scrolls to the cursor, and says what's out of sight" {
  expect drawn(sample_board(), (40, 3), Cursor { column: 1, lane: 1, row: 1 }) == """
     To do 1           │ Doing 3/3 full    ›
     Fixes ────────────┼─────────────── +1 ▲
                       │ Slow search     ✗4d
    """
}

type Extent = Int where 0 <= it <= 100

test "the selected card is on a screen of any size that has room for it" (
  width: Extent,
  height: Extent,
) {
  var board = sample_board()
  for _ in 0..30 { _ = put(edit board, to_do, added: 19) }
  screen = drawn(board, (width, height), Cursor { row: 30 })
  expect width < min_column_width or height < 3 or screen.contains("Card 37")
}

// ## Where there's little room

fn with_qa() -> Board {
  var board = Board.new()
  board.arrange(:add_column("QA", review))
  board
}

// Adds a finished card that took a day, and #1234, which is urgent, blocked and 120 days in Doing.
fn with_late_card(take board: Board, is_ready: Bool) -> Board {
  board.move_card(put(edit board, doing), layout.done, day(2))
  while board.next_card_id < 1234 { board.delete_card(put(edit board, to_do)) }
  index = put(edit board, doing, is_urgent: true, added: -100, moved: -100)
  board.set_blocked(index, true)
  board.set_ready(index, is_ready, day(20))
  board
}

test "a narrow tile shortens its number, and keeps its days and every mark" {
  expect drawn(with_late_card(with_qa(), false), (80, 20)).contains("│  #12… 120d !✗*│")
  expect drawn(with_late_card(with_qa(), true), (80, 20)).contains("│  #1… 120d ✓!✗*│")
  expect drawn(with_late_card(Board.new(), true), (80, 20)).contains("│  #1234 120d ✓!✗*  │")
}

test "the days give way next, and on a screen too narrow even for the marks, it says they're cut" {
  board = with_late_card(Board.new(), true)
  (width, in_two_rows, in_one_row) = each(
    (11, "  120d ✓!✗*", " … ✓!✗*120d"),
    (10, "  12… ✓!✗*", "  ✓!✗*120d"),
    (7, "   ✓!✗*", "✓!✗*12…"),
    (4, "✓!✗*", "✓!✗*"),
    (3, "✓!…", "✓!…"),
  )
  expect drawn(board, (width, 7), Cursor { column: 1 }).lines()[3] == in_two_rows
  expect drawn(board, (width, 5), Cursor { column: 1 }).lines()[2] == in_one_row
}

test "a limit of 19 digits is cut short inside its column" {
  var board = Board.new()
  board.arrange(:set_limit(doing, 3, Int.max_value()))
  expect drawn(board, (80, 20)).lines()[0]
    == " To do 0           │ Doing 0/92233720… │ Review 0/2        │ Done 0"
}

test "the arrow to more lanes doesn't cover the end of a tile" {
  var board = sample_board()
  board.arrange(:add_lane("Chores", 1))
  expect drawn(board, (80, 5)).ends_with("│ Typo in footer  2d▼")
}

// Whether the word is the whole text, or its start and then "…".
fn stands_for(word: Str, whole: Str) -> Bool {
  word == whole or (word.strip_suffix("…") is some(start) and whole.starts_with(start))
}

// The rows of one column, without the arrows at the screen's edge.
fn column_rows(screen: Str, column: Band) -> List<Text> {
  screen.lines().map(line => {
    inside = line.char_list().first_items(column.start + column.size)
    shown = inside[min(column.start, inside.size)..].filter(char => char is not '‹' | '›' | '▼')
    shown.map(char => "{char}").join("")
  })
}

type Digits = Int where 1 <= it <= 15
type Width = Int where 6 <= it <= 100
type Height = Int where 3 <= it <= 8

fn with_digits(count: Digits) -> Int { "123456789123456"[..count].to_int() else panic("digits") }

test "at any size, a tile has all its marks, and no number there or in a heading reads as another" (
  id_digits: Digits,
  day_digits: Digits,
  limit_digits: Digits,
  is_marked: [Bool; 4],
  more_lanes: Bool,
  width: Width,
  height: Height,
) {
  (id, days) = (with_digits(id_digits) + 1, with_digits(min(day_digits, 6)) + 1)
  limit = with_digits(limit_digits) + 1
  var board = with_qa()
  board.arrange(:set_limit(doing, 3, limit))
  if more_lanes { board.arrange(:add_lane("Chores", 1)) }
  finished = put(edit board, doing)
  if is_marked[3] { board.move_card(finished, layout.done, day(2)) } else { board.delete_card(0) }
  index = put(edit board, doing, is_marked[1], added: 20 - days, moved: 20 - days)
  board.set_ready(index, is_marked[0], day(20))
  board.set_blocked(index, is_marked[2])
  board.set_title(index, "T")
  numbered = json.encode(board).replace(`"id":2`, "\"id\":{id}")
  board =
    json.decode_saved<Board>(numbered.replace(`"next_card_id":3`, "\"next_card_id\":{id + 1}"))

  screen = drawn(board, (width, height), Cursor { column: 1 })
  for band in column_bands(5, 1, width) {
    rows = column_rows(screen, band)
    (name, load) = [
      ("To do", "0"),
      ("Doing", "1/{limit}"),
      ("Review", "0/2"),
      ("QA", "0"),
      ("Done", "{board.count_in(layout.done)}"),
    ][band.position]
    (shown_name, shown_load) = rows[0].trim().cut_last(' ')
    expect rows[0].starts_with(" ") or band.start == 0
    expect stands_for(shown_name, name) and stands_for(shown_load else "", load)
    if band.position != 1 { continue }

    (_, shape) = lane_bands(Overview.new(board, day(20)), 0, height - 1)
    var tile = rows[2..2 + shape.rows].join(" ")
    for at, flag in Flag.all {
      expect (flag, tile.contains(flag.mark) or tile.contains(flag.name)) == (flag, is_marked[at])
      tile = tile.replace(flag.mark, " ").replace(flag.name, " ")
    }

    // The days give way only once the number has gone, and never in a column of the usual width.
    words = tile.replace("→", " ").replace("T", " ").words().map(word => "{word}")
    expect words.all(word => stands_for(word, "#{id}") or stands_for(word, "{days}d"))
    expect words.has("{days}d") or (width < min_column_width and not tile.contains("#"))
  }
}

// The sample's cards in five columns, with these names for its two lanes.
fn with_lane_names(upper: Name, lower: Name) -> Board {
  var board = sample_board()
  board.arrange(:add_column("QA", review))
  board.arrange(:rename_lane(0, "Features", upper))
  board.arrange(:rename_lane(1, "Fixes", lower))
  board
}

test "a lane's name runs on past the first column, and each card stays in its cell" {
  expect drawn(with_lane_names("Customer bugs", "Customer requests"), (80, 9)) == """
     To do 1       │ Doi… 3/3 full │ Review 1/2    │ QA 0          │ Done 2
     Customer bugs ┼───────────────┼───────────────┼───────────────┼────────────────
     Invite a team…│ Dark mode     │→Export to CSV │               │ Sign-up form
      #7 2d        │  #4 5d        │  #3 17d old   │               │  #1 6d
     Customer requests ────────────┼───────────────┼───────────────┼────────────────
                   │ Crash at login│               │               │ Typo in footer
                   │  #6 1d urgent │               │               │  #2 2d
                   │ Slow search   │               │               │
                   │  #5 4d blocked│               │               │
    """
}

test "a name of 100 letters is cut at the screen's edge, and takes one line" {
  usual = drawn(with_lane_names("A", "B"), (80, 20)).lines().map(line => "{line}")
  screen = drawn(with_lane_names(Name("a".repeat(100)), "B"), (80, 20))
  expect screen == ([usual[0], " {"a".repeat(78)}…"] + usual[2..]).join("\n")
}

type Letters = Int where 1 <= it <= 110

test "at any width, a lane's name is cut only at the edge, and hidden cards are still counted" (
  letters: Letters,
  is_wide: Bool,
  is_scrolled: Bool,
  width: Width,
) {
  name = Name((if is_wide { "字" } else { "a" }).repeat(letters))
  var board = with_lane_names("Above", name)
  for _ in 0..12 { board.add_card("More", 1, false, day(20)) }

  // The lane has room for one card. If it's the only lane shown, its line ends in an arrow.
  (height, row, arrow) = if is_scrolled { (3, 1, "▲") } else { (5, 3, "") }
  line = copy drawn(board, (width, height), Cursor { lane: 1 }).lines()[row]
  expect line.ends_with(arrow)
  text = line.trim_suffix(arrow)
  spare = width - tui.display_width(" {name}{arrow}")
  if spare >= 0 {
    expect "{text} ".starts_with(" {name} ")
  } else {
    expect text.trim().ends_with("…") and stands_for(text.trim(), name)
    expect tui.display_width(text.trim_end() + arrow) >= width - if is_wide { 1 } else { 0 }
  }

  // The count is over its column, or else says which that is.
  if spare >= " +11 in To do".size {
    at = tui.display_width(text.cut_text("+11").0)
    expect text.contains(" +11 in To do") or at + 3 <= column_bands(5, 0, width)[0].size
  }
}

test "a count of hidden cards that a name pushes out of its column says which that is" {
  var board = with_lane_names("Above", "Customer requests")
  for _ in 0..3 { board.add_card("More", 1, false, day(20)) }
  expect drawn(board, (80, 5)).lines()[3]
    == " Customer requests +2 in To do +1 in Doing ────┼───────────────┼────────────────"
}
