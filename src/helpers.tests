// What the tests of several modules share.
import time { Date }
import ./board { Board }
import ./layout { ColumnId }

// The columns of a new board, apart from `layout.done`.
pub const to_do: ColumnId = 1
pub const doing: ColumnId = 2
pub const review: ColumnId = 3

// Day 1 is 1 January 2027.
pub fn day(number: Int) -> Date {
  Date { year: 2026, month: 12, day: 31 }.plus_days(number) else panic("no such day")
}

// Adds a card to the first lane on day `added`, moves it to the column on day `moved`, and returns
// its index.
pub fn put(
  edit board: Board,
  column: ColumnId,
  is_urgent: Bool = false,
  added: Int = 1,
  moved: Int = 1,
) -> Size {
  board.add_card("Card {board.next_card_id}", 0, is_urgent, day(added))
  index = board.cards.size - 1
  if column != to_do { board.move_card(index, column, day(moved)) }
  index
}
