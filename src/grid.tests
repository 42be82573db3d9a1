import ./helpers { day, doing, put, rearranged_board, review, sample_board, to_do }

fn drawn(board: Board, size: (Int, Int), cursor: Cursor = Cursor {}) -> Text {
  var frame = Frame.new(size)
  draw(edit frame, board, Overview.new(board, day(20)), cursor)
  frame.text().lines().map(line => line.trim_end()).join("\n")
}

test "each card shows its number, age and flags, and an arrow marks the one to pull" {
  expect drawn(sample_board(), (80, 11)) == """
     To do 1           │ Doing 3/3 full    │ Review 1/2        │ Done 2
     Features ─────────┼───────────────────┼───────────────────┼────────────────────
     Invite a teammate…│ Dark mode         │→Export to CSV     │ Sign-up form
      #7 2d            │  #4 5d            │  #3 17d old       │  #1 6d
                       │                   │                   │
                       │                   │                   │
     Fixes ────────────┼───────────────────┼───────────────────┼────────────────────
                       │ Crash at login    │                   │ Typo in footer
                       │  #6 1d urgent     │                   │  #2 2d
                       │ Slow search       │                   │
                       │  #5 4d blocked    │                   │
    """
}

test "columns and lanes are drawn in the team's order, each with its own cards" {
  expect drawn(rearranged_board(), (100, 6)) == """
     To do 1           │ Test 0            │ Review 1/2        │ Doing 3/3 full    │ Done 2
     Fixes ────────────┼───────────────────┼───────────────────┼───────────────────┼────────────────────
     (empty)           │                   │                   │→Crash at login !1d│ Typo in footer   2d
                       │                   │                   │ Slow search    ✗4d│
     Features ─────────┼───────────────────┼───────────────────┼───────────────────┼────────────────────
     Invite a teamm… 2d│                   │ Export to CSV *17d│ Dark mode       5d│ Sign-up form     6d
    """
}

test "a card shows all of its flags, and has no arrow while it's blocked" {
  var board = Board.new()
  board.move_card(put(edit board, review), layout.done, day(1))
  index = put(edit board, review, is_urgent: true)
  board.set_blocked(index, true)
  board.set_ready(index, true, day(1))
  expect drawn(board, (160, 7)).contains("#2 19d ready urgent blocked old")
  expect drawn(board, (80, 5)).contains("✓!✗*19d")
  expect not drawn(board, (80, 7)).contains("→")
}

test "finished cards are listed with the latest first" {
  var board = Board.new()
  for moved in [5, 9, 7] { _ = put(edit board, layout.done, moved: moved) }
  expect Overview.new(board, day(20)).cells[3][0] == [1, 2, 0]
}

test "cards shrink to one row before any work in progress is hidden" {
  expect drawn(sample_board(), (80, 6)) == """
     To do 1           │ Doing 3/3 full    │ Review 1/2        │ Done 2
     Features ─────────┼───────────────────┼───────────────────┼────────────────────
     Invite a teamm… 2d│ Dark mode       5d│→Export to CSV *17d│ Sign-up form     6d
     Fixes ────────────┼───────────────────┼───────────────────┼────────────────────
                       │ Crash at login !1d│                   │ Typo in footer   2d
                       │ Slow search    ✗4d│                   │
    """
}

test "a small screen scrolls to the cursor, and says what's out of sight" {
  expect drawn(sample_board(), (40, 3), Cursor { column: 1, lane: 1, row: 1 }) == """
     To do 1           │ Doing 3/3 full    ›
     Fixes ────────────┼─────────────── +1 ▲
                       │ Slow search     ✗4d
    """
}

type Extent = Int where 0 <= it <= 100

test "the selected card is on a screen of any size that has room for it" (
  width: Extent,
  height: Extent,
) {
  var board = sample_board()
  for _ in 0..30 { _ = put(edit board, to_do, added: 19) }
  screen = drawn(board, (width, height), Cursor { row: 30 })
  expect width < min_column_width or height < 3 or screen.contains("Card 37")
}

// ## Where there's little room

fn with_qa() -> Board {
  var board = Board.new()
  board.arrange(:add_column("QA", review))
  board
}

// Adds a finished card that took a day, and #1234, which is urgent, blocked and 120 days in Doing.
fn with_late_card(take board: Board, is_ready: Bool) -> Board {
  board.move_card(put(edit board, doing), layout.done, day(2))
  while board.next_card_id < 1234 { board.delete_card(put(edit board, to_do)) }
  index = put(edit board, doing, is_urgent: true, added: -100, moved: -100)
  board.set_blocked(index, true)
  board.set_ready(index, is_ready, day(20))
  board
}

test "a narrow tile shortens its number, and keeps its days and every mark" {
  expect drawn(with_late_card(with_qa(), false), (80, 20)).contains("│  #12… 120d !✗*│")
  expect drawn(with_late_card(with_qa(), true), (80, 20)).contains("│  #1… 120d ✓!✗*│")
  expect drawn(with_late_card(Board.new(), true), (80, 20)).contains("│  #1234 120d ✓!✗*  │")
}

test "a limit of 19 digits is cut short inside its column" {
  var board = Board.new()
  board.arrange(:set_limit(doing, 3, Int.max_value()))
  expect drawn(board, (80, 20)).lines()[0]
    == " To do 0           │ Doing 0/92233720… │ Review 0/2        │ Done 0"
}

test "the arrow to more lanes doesn't cover the end of a tile" {
  var board = sample_board()
  board.arrange(:add_lane("Chores", 1))
  expect drawn(board, (80, 5)).ends_with("│ Typo in footer  2d▼")
}
