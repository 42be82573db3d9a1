// What the tests of several modules share.
import time { Date }
import ./layout { ColumnId }

// The columns of a new board, apart from `layout.done`.
pub const to_do: ColumnId = 1
pub const doing: ColumnId = 2
pub const review: ColumnId = 3

// Day 1 is 1 January 2027.
pub fn day(number: Int) -> Date {
  Date { year: 2026, month: 12, day: 31 }.plus_days(number) else panic("no such day")
}
