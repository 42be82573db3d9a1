// What the tests of several modules share.
import time { Date }
import ./board { Board }
import ./layout { ColumnId, LaneId, Name, done }

// The columns of a new board, apart from `layout.done`.
pub const to_do: ColumnId = 1
pub const doing: ColumnId = 2
pub const review: ColumnId = 3

// Day 1 is 1 March 2027, the day on which a test's clock starts.
pub fn day(number: Int) -> Date {
  Date { year: 2027, month: 2, day: 28 }.plus_days(number) else panic("no such day")
}

// Adds a card to the first lane on day `added`, moves it to the column on day `moved`, and returns
// its index.
pub fn put(
  edit board: Board,
  column: ColumnId,
  is_urgent: Bool = false,
  added: Int = 1,
  moved: Int = 1,
) -> Size {
  board.add_card("Card {board.next_card_id}", 0, is_urgent, day(added))
  index = board.cards.size - 1
  if column != to_do { board.move_card(index, column, day(moved)) }
  index
}

// A new board's columns, as an earlier version's file has them.
pub fn without_work_columns() -> Board {
  var board = Board.new()
  for column in [doing, review] { board.arrange(:set_work(column, false)) }
  board
}

// A team's board as it stands on day 20. It has no work column.
pub fn sample_board() -> Board {
  var board = without_work_columns()
  rows: List<(Text, LaneId, Int, List<(ColumnId, Int)>)> = [
    ("Sign-up form", 0, 1, [(doing, 2), (review, 5), (done, 7)]),
    ("Typo in footer", 1, 2, [(doing, 3), (done, 4)]),
    ("Export to CSV", 0, 3, [(doing, 5), (review, 9), (doing, 10), (review, 16)]),
    ("Dark mode", 0, 15, [(doing, 17)]),
    ("Slow search", 1, 16, [(doing, 18)]),
    ("Crash at login", 1, 19, [(doing, 19)]),
    ("Invite a teammate by email", 0, 18, []),
  ]
  for index, (title, lane, added, moves) in rows {
    board.add_card(Name.of(title) else panic("it has a title"), lane, index == 5, day(added))
    for (column, number) in moves { board.move_card(index, column, day(number)) }
  }

  board.set_blocked(4, true)
  board
}

// The same cards, with Doing and Review as work columns.
pub fn working_board() -> Board {
  var board = sample_board()
  for column in [doing, review] { board.arrange(:set_work(column, true)) }
  board
}

// The same cards, after the team has added Test, put Review before Doing and Fixes on top. A
// position then can't pass for an id, as it can on a new board.
pub fn rearranged_board() -> Board {
  var board = sample_board()
  board.arrange(:add_column("Test", to_do))
  board.arrange(:swap_columns(doing, review))
  board.arrange(:swap_lanes(0, 1))
  board
}
