// Chooses the card to pull next. Working from the right finishes work before it starts any.
import time { Date }
import ./board { Board, Card, accepts, is_released }
import ./layout { ColumnId, Layout }

// The card at `index` in the board's cards should go to the column at `position` from the left.
pub data Pull { index: Size, position: Size }

// Whether this card could be pulled into the column at this position, from the one to its left.
spec fn can_pull(board: Board, card: Card, position: Int) -> Bool {
  can_pull_if_ready(board, card, position) and is_released(board, card)
}

spec fn can_pull_if_ready(board: Board, card: Card, position: Int) -> Bool {
  order = board.layout.column_order
  1 <= position < order.size
    and card.column() == order[position - 1]
    and not card.is_blocked
    and accepts(board, order[position], card.is_urgent)
}

// The way into a column from the one to its left. Its room is worked out once, for all the cards.
data Gate { from: ColumnId, takes_ordinary: Bool, takes_urgent: Bool }

fn Gate.new(board: Board, position: Size) -> Gate {
  require 1 <= position < board.layout.column_order.size

  to = board.layout.column_order[position]
  Gate {
    from: board.layout.column_order[position - 1],
    takes_ordinary: board.entry_refusal(to, false) is none,
    takes_urgent: board.entry_refusal(to, true) is none,
  }
}

// Whether the card could be pulled through, given any ready mark that it needs.
fn Gate.lets_through(self, card: Card) -> Bool {
  card.column() == @from
    and not card.is_blocked
    and (if card.is_urgent { @takes_urgent } else { @takes_ordinary })
}

pub fn suggest(board: Board, today: Date) -> Pull? {
  claim if result is some(pull) {
    pull.index < board.cards.size and can_pull(board, board.cards[pull.index], pull.position)
  }

  // A blocked card is never suggested, and nor is a finished one.
  claim if result is some(pull) {
    not board.cards[pull.index].is_blocked and not board.cards[pull.index].history.is_finished()
  }

  // Nor is one that's still being worked on.
  claim if result is some(pull) { is_released(board, board.cards[pull.index]) }

  // Nothing can be pulled further to the right, or anywhere at all if there's no suggestion.
  claim every position in (result?.position else 0) + 1..board.layout.column_order.size {
    every card in board.cards { not can_pull(board, card, position) }
  }

  // Of the cards that could go there, none has a better right to.
  claim if result is some(pull) {
    every card in board.cards {
      if can_pull(board, card, pull.position) {
        not goes_before(board.layout, card, board.cards[pull.index], today)
      }
    }
  }

  // A tie goes to the lowest number.
  claim if result is some(pull) {
    every card in board.cards[..pull.index] {
      if can_pull(board, card, pull.position) {
        goes_before(board.layout, board.cards[pull.index], card, today)
      }
    }
  }

  for position in reverse 1..board.layout.column_order.size {
    if best_for(board, position, today) is some(index) { return Pull { index, position } }
  }

  none
}

// Returns the index of the best card to pull into the column at this position.
fn best_for(board: Board, position: Size, today: Date) -> Size? {
  require 1 <= position < board.layout.column_order.size
  claim match result {
    some(index) => index < board.cards.size and can_pull(board, board.cards[index], position)
    none => every card in board.cards { not can_pull(board, card, position) }
  }

  claim if result is some(index) {
    every card in board.cards {
      if can_pull(board, card, position) {
        not goes_before(board.layout, card, board.cards[index], today)
      }
    }
  }

  claim if result is some(index) {
    every card in board.cards[..index] {
      if can_pull(board, card, position) {
        goes_before(board.layout, board.cards[index], card, today)
      }
    }
  }

  gate = Gate.new(board, position)
  var best: Size? = none
  for index, card in board.cards {
    if not gate.lets_through(card) or board.needs_mark(card) { continue }
    if best is some(earlier) and not goes_before(board.layout, card, board.cards[earlier], today) {
      continue
    }

    best = index
  }

  best
}

// Whether some card lacks nothing but its ready mark to be pulled.
pub fn waits_for_mark(board: Board) -> Bool {
  claim result == any position in 1..board.layout.column_order.size {
    any card in board.cards {
      can_pull_if_ready(board, card, position) and not is_released(board, card)
    }
  }

  for position in 1..board.layout.column_order.size {
    gate = Gate.new(board, position)
    if board.cards.any(card => gate.lets_through(card) and board.needs_mark(card)) { return true }
  }

  false
}

// Within a column, urgent cards come first, then started ones, and then those with the most days.
spec fn standing(shown: Layout, card: Card, today: Date) -> (Bool, Bool, Int) {
  if shown.has_work_column() and card.history.days_in_progress(shown, today) is some(days) {
    return (card.is_urgent, true, days)
  }

  (card.is_urgent, false, card.history.age(today))
}

fn goes_before(shown: Layout, card: Card, other: Card, today: Date) -> Bool {
  claim result == (standing(shown, card, today) > standing(shown, other, today))

  rank(shown, card, today) < rank(shown, other, today)
}

// The card with the lowest goes first.
pub fn rank(shown: Layout, card: Card, today: Date) -> (Int, Int, Int) {
  urgency = if card.is_urgent { 0 } else { 1 }
  match card.history.counted_days(shown, today) {
    some(days) => (urgency, 0, -days)
    none => (urgency, 1, -card.history.age(today))
  }
}
