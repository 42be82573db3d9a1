import ./board { Board }
import ./helpers { day, doing, put, without_work_columns }
import ./layout { done }

// Whether a card with these days is flagged, beside cards that took those days to finish. That's
// the same for ages on a board with no work column, and for days in progress after any wait.
fn is_flagged(days: Int, finished: [Int]) -> Bool {
  has_work = each(false, true)
  var board = if has_work { Board.new() } else { without_work_columns() }
  for taken in finished {
    index = put(edit board, doing, added: if has_work { -50 } else { 0 }, moved: 0)
    board.move_card(index, done, day(taken))
  }

  last = put(
    edit board,
    doing,
    added: if has_work { -9 } else { 100 - days },
    moved: if has_work { 100 - days } else { 100 },
  )
  usual = usual_days(board.cards, board.layout, day(100))
  expect board.cards[..last].all(card => not is_old(card, usual, board.layout, day(100)))
  is_old(board.cards[last], usual, board.layout, day(100))
}

test "nothing is old until a card has been finished" { expect not is_flagged(90, []) }

test "a card is old once it's older than most" {
  expect not is_flagged(5, [30, 2, 5]) and is_flagged(6, [30, 2, 5])
}

test "half isn't most" {
  expect not is_flagged(9, [9, 1, 12, 3]) and is_flagged(10, [9, 1, 12, 3])
}

test "as old isn't older" {
  expect not is_flagged(4, [4, 4, 4]) and not is_flagged(0, [0])
}
