import ./helpers { day, doing, put, review, to_do }

// Review's limit is 2.
fn with_full_review() -> Board {
  var board = Board.new()
  for _ in 0..2 { _ = put(edit board, review) }
  board
}

test "a full column refuses an ordinary card, from either side" {
  var board = with_full_review()
  index = put(edit board, each(to_do, doing, layout.done))
  before = copy board
  expect board.move_card(index, review, day(2)) fails :full("Review")
  expect board == before
}

test "a limit counts every lane, and blocked cards too" {
  var board = with_full_review()
  board.set_lane(0, 1)
  board.set_blocked(1, true)
  expect put(edit board, review) fails :full("Review")
}

test "a full column takes one urgent card at a time" {
  var board = with_full_review()
  first = put(edit board, review, is_urgent: true)
  second = put(edit board, doing, is_urgent: true)
  expect board.count_in(review) == 3
  expect board.move_card(second, review, day(2)) fails :has_urgent_card("Review")

  // It's no longer over its limit, but it's still full, and the first is still there.
  board.move_card(0, layout.done, day(2))
  expect board.move_card(second, review, day(2)) fails :has_urgent_card("Review")

  board.move_card(1, layout.done, day(2))
  board.move_card(second, review, day(2))
  expect board.cards[first].column() == review and board.count_in(review) == 2
}

test "the next urgent card gets in when the first has left" {
  var board = with_full_review()
  board.move_card(put(edit board, review, is_urgent: true), layout.done, day(2))
  _ = put(edit board, review, is_urgent: true)
  expect board.count_in(review) == 3
}

test "a card stays urgent while it's what puts a column over its limit" {
  var board = with_full_review()
  index = put(edit board, review, is_urgent: true)
  expect board.set_urgent(index, false) fails :only_urgent_card("Review")
  board.delete_card(0)
  board.set_urgent(index - 1, false)
  expect board.cards.all(card => not card.is_urgent)
}

test "a deleted card's number isn't used again" {
  var board = with_full_review()
  board.delete_card(1)
  _ = put(edit board, to_do)
  expect board.cards.map(card => card.id) == [1, 3]
}

test "there's an end to card numbers" {
  var board = Board { layout: Layout.new(), next_card_id: Size.largest() }
  expect board.add_card("One more", 0, false, day(1)) fails :out_of_card_numbers
}
