import ./helpers { day, doing, put, review, to_do, without_work_columns }
import ./layout { ColumnId, done }

// The suggested card's index, and the column that it should go to.
fn suggested(board: Board) -> (Size, ColumnId)? {
  pull = try suggest(board, day(20))
  (pull.index, board.layout.column_order[pull.position])
}

test "finishing comes before starting, even an urgent card" {
  var board = without_work_columns()
  expect suggested(board) is none
  for column in [to_do, doing, review] { _ = put(edit board, column, is_urgent: column == to_do) }
  var pulls = List<(Size, ColumnId)>()
  while suggested(board) is some((index, to)) {
    board.move_card(index, to, day(20))
    pulls.push((index, to))
  }

  expect pulls == [(2, done), (1, review), (1, done), (0, doing), (0, review), (0, done)]
}

test "urgent goes first, then the oldest, then the lowest number" {
  var board = without_work_columns()
  for added in [5, 2, 2] { _ = put(edit board, to_do, added: added) }
  expect suggested(board) == (1, doing)
  urgent = put(edit board, to_do, is_urgent: true, added: 9)
  expect suggested(board) == (urgent, doing)
  board.set_blocked(urgent, true)
  expect suggested(board) == (1, doing)
}

test "behind a full column of blocked cards, only an urgent card is suggested" {
  var board = without_work_columns()
  for _ in 0..2 { board.set_blocked(put(edit board, review), true) }
  for _ in 0..3 { _ = put(edit board, doing) }
  _ = put(edit board, to_do)
  expect suggested(board) is none
  board.set_urgent(3, true)
  expect suggested(board) == (3, review)
}
