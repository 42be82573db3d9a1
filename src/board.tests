import ./helpers { day, doing, put, review, to_do }

// Review's limit is 2.
fn with_full_review() -> Board {
  var board = Board.new()
  for _ in 0..2 { _ = put(edit board, review) }
  board
}

test "a full column refuses an ordinary card, from either side" {
  var board = with_full_review()
  index = put(edit board, each(to_do, doing, layout.done))
  before = copy board
  expect board.move_card(index, review, day(2)) fails :full("Review")
  expect board == before
}

test "a limit counts every lane, and blocked cards too" {
  var board = with_full_review()
  board.set_lane(0, 1)
  board.set_blocked(1, true)
  expect put(edit board, review) fails :full("Review")
}

test "a full column takes one urgent card at a time" {
  var board = with_full_review()
  first = put(edit board, review, is_urgent: true)
  second = put(edit board, doing, is_urgent: true)
  expect board.count_in(review) == 3
  expect board.move_card(second, review, day(2)) fails :has_urgent_card("Review")

  // It's no longer over its limit, but it's still full, and the first is still there.
  board.move_card(0, layout.done, day(2))
  expect board.move_card(second, review, day(2)) fails :has_urgent_card("Review")

  board.move_card(1, layout.done, day(2))
  board.move_card(second, review, day(2))
  expect board.cards[first].column() == review and board.count_in(review) == 2
}

test "the next urgent card gets in when the first has left" {
  var board = with_full_review()
  board.move_card(put(edit board, review, is_urgent: true), layout.done, day(2))
  _ = put(edit board, review, is_urgent: true)
  expect board.count_in(review) == 3
}

test "a card stays urgent while it's what puts a column over its limit" {
  var board = with_full_review()
  index = put(edit board, review, is_urgent: true)
  expect board.set_urgent(index, false) fails :only_urgent_card("Review")
  board.delete_card(0)
  board.set_urgent(index - 1, false)
  expect board.cards.all(card => not card.is_urgent)
}

test "a deleted card's number isn't used again" {
  var board = with_full_review()
  board.delete_card(1)
  _ = put(edit board, to_do)
  expect board.cards.map(card => card.id) == [1, 3]
}

test "there's an end to card numbers" {
  var board = Board { layout: Layout.new(), next_card_id: Size.largest() }
  expect board.add_card("One more", 0, false, day(1)) fails :out_of_card_numbers
}

test "a limit can't be set below what the column holds, apart from one urgent card" {
  var board = with_full_review()
  expect board.arrange(:set_limit(review, 2, 1)) fails :limit_too_low("Review")
  board.set_urgent(0, true)
  board.arrange(:set_limit(review, 2, 1))
  board.arrange(:set_limit(review, 1, none))
  _ = put(edit board, review)
}

test "a limit on the first column holds for new cards" {
  var board = Board.new()
  board.arrange(:set_limit(to_do, none, 1))
  _ = put(edit board, to_do)
  expect put(edit board, to_do) fails :full("To do")
  _ = put(edit board, to_do, is_urgent: true)
  expect put(edit board, to_do, is_urgent: true) fails :has_urgent_card("To do")
}

test "only an empty column can be removed, and then nothing can enter it" {
  var board = with_full_review()
  expect board.arrange(:remove_column(review, "Review")) fails :not_empty("Review")
  board.arrange(:remove_column(doing, "Doing"))
  expect board.move_card(0, doing, day(2)) fails :outdated
  board.arrange(:remove_column(to_do, "To do"))
  expect board.arrange(:remove_column(review, "Review")) fails :last_column
}

test "no card is added to, or carried into, a lane that was removed" {
  var board = with_full_review()
  board.arrange(:remove_lane(1, "Fixes"))
  expect board.add_card("Too late", 1, false, day(2)) fails :outdated
  expect board.set_lane(0, 1) fails :outdated
}

test "the column for finished cards stays last, with no limit" {
  var board = Board.new()
  done = layout.done
  change: LayoutChange =
    each(:set_limit(done, none, 5), :swap_columns(review, done), :remove_column(done, "Done"))
  expect board.arrange(change) fails :done_is_fixed("Done")
  board.arrange(:add_column("Release", done))
  expect board.layout.column_order == [to_do, doing, review, 4, done]
}

test "a removed lane's cards go to the top lane" {
  var board = with_full_review()
  board.arrange(:add_lane("Chores", 0))
  board.set_lane(1, 1)
  board.arrange(:remove_lane(0, "Features"))
  expect board.layout.lane_order == [2, 1] and board.cards.map(card => card.lane) == [2, 1]
  board.arrange(:remove_lane(2, "Chores"))
  expect board.arrange(:remove_lane(1, "Fixes")) fails :last_lane
}

test "a move out of a column that has since filled is taken back only as its limit allows" {
  var board = with_full_review()
  for index in 0..2 { board.move_card(index, layout.done, day(2)) }
  for _ in 0..2 { _ = put(edit board, review) }
  before = copy board
  expect board.take_back(0) fails :full("Review")
  expect board == before
  for index in 0..2 { board.set_urgent(index, true) }
  board.take_back(0)
  expect board.count_in(review) == 3
  expect board.take_back(1) fails :has_urgent_card("Review")
}

test "a mark is taken back even in a full column, whether it was put on or off" {
  var board = with_full_review()
  for is_ready in [true, false] { board.set_ready(0, is_ready, day(2)) }
  for is_ready in [true, false] {
    board.take_back(0)
    expect board.cards[0].column() == review and board.cards[0].history.is_ready() == is_ready
  }
}

test "no card goes back to a removed column, or off the board" {
  var board = with_full_review()
  board.arrange(:remove_column(to_do, "To do"))
  expect board.take_back(0) fails :removed("To do")
  board.add_card("New", 0, false, day(2))
  expect board.take_back(2) fails :only_added
}

test "no card goes back to being ready in what's no longer a work column" {
  var board = with_full_review()
  board.set_ready(0, true, day(2))
  if each(true, false) {
    board.set_ready(0, false, day(3))
  } else {
    board.move_card(0, doing, day(3))
  }

  board.arrange(:set_work(review, false))
  expect board.take_back(0) fails :not_work("Review")
  board.arrange(:set_work(review, true))
  board.take_back(0)
  expect board.cards[0].history.latest() == Move { to: review, on: day(2), is_ready: true }
}
