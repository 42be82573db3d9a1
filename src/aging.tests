import ./board { Board }
import ./helpers { day, doing, put }
import ./layout { done }

// Whether a card of this age is flagged, beside cards that took these days to finish.
fn is_flagged(age: Int, finished: [Int]) -> Bool {
  var board = Board.new()
  for days in finished { _ = put(edit board, done, added: 0, moved: days) }
  index = put(edit board, doing, added: 100 - age, moved: 100)
  usual = usual_age(board.cards, day(100))
  expect board.cards[..index].all(card => not is_old(card, usual, day(100)))
  is_old(board.cards[index], usual, day(100))
}

test "nothing is old until a card has been finished" { expect not is_flagged(90, []) }

test "a card is old once it's older than most" {
  expect not is_flagged(5, [30, 2, 5]) and is_flagged(6, [30, 2, 5])
}

test "half isn't most" {
  expect not is_flagged(9, [9, 1, 12, 3]) and is_flagged(10, [9, 1, 12, 3])
}

test "as old isn't older" {
  expect not is_flagged(4, [4, 4, 4]) and not is_flagged(0, [0])
}
