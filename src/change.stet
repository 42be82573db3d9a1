// Everything that a user can do to a board, as data.
//
// A change is made to the board as it's saved, which a teammate may have changed since the user
// last saw it. So a change names cards by number, and says what the user wanted and not "toggle".
// One that replaces or removes something also says what the user saw there, and is refused if that
// has changed.
import time { Date }
import ./board {
  Board, Card, CardId, card_numbers_are_unique, has_added, has_arranged, has_deleted, has_moved,
  has_replaced, has_set_ready, has_taken_back, is_released, may_add, may_arrange, may_move,
  may_take_back, must_stay_urgent,
}
import ./history { History }
import ./layout { ColumnId, LaneId, LayoutChange, Name }
import ./refusal { Refusal }

pub type Change =
  | add_card(title: Name, lane: LaneId, is_urgent: Bool)
  | card(CardId, CardChange)
  | layout(LayoutChange)

pub type CardChange =
  | move(from: ColumnId, to: ColumnId)
  // A move that follows a suggestion, which no longer stands if the card has since been blocked, or
  // is in a work column and isn't ready.
  | pull(from: ColumnId, to: ColumnId)
  | set_ready(column: ColumnId, Bool)
  // Takes back the latest line of the history that the user saw.
  | take_back(seen: History)
  | set_lane(from: LaneId, to: LaneId)
  | set_title(from: Name, to: Name)
  | set_urgent(Bool)
  | set_blocked(Bool)
  | delete(seen: Card)

pub spec fn is_allowed(was: Board, change: Change) -> Bool {
  match change {
    :add_card(_, lane, is_urgent) => may_add(was, lane, is_urgent)
    :card(id, wanted) => any card in was.cards {
      card.id == id and may_change_card(was, card, wanted)
    }
    :layout(wanted) => may_arrange(was, wanted)
  }
}

spec fn may_change_card(was: Board, card: Card, change: CardChange) -> Bool {
  match change {
    :move(from, to) => card.column() == from and may_move(was, card, to)
    :pull(from, to) => card.column() == from
      and may_move(was, card, to)
      and not card.is_blocked
      and is_released(was, card)
    :set_ready(column, _) => card.column() == column and was.layout.is_work(column)
    :take_back(seen) => card.history == seen and may_take_back(was, card)
    :set_lane(from, to) => card.lane == from and was.layout.lane_order.has(to)
    :set_title(from, _) => card.title == from
    :set_urgent(is_urgent) => is_urgent or not must_stay_urgent(was, card)
    :set_blocked(_) => true
    :delete(seen) => card == seen
  }
}

// Whether `now` is `was` with this change and no other.
pub spec fn has_made(was: Board, now: Board, change: Change, today: Date) -> Bool {
  match change {
    :add_card(title, lane, is_urgent) => has_added(was, now, title, lane, is_urgent, today)
    :card(id, wanted) => any index, card in was.cards {
      card.id == id and has_changed_card(was, now, index, wanted, today)
    }
    :layout(wanted) => has_arranged(was, now, wanted)
  }
}

spec fn has_changed_card(
  was: Board,
  now: Board,
  index: Int,
  change: CardChange,
  today: Date,
) -> Bool {
  card = was.cards.get(index) else return false
  match change {
    :move(_, to) | :pull(_, to) => has_moved(was, now, index, to, today)
    :set_ready(_, is_ready) => has_set_ready(was, now, index, is_ready, today)
    :take_back(_) => has_taken_back(was, now, index)
    :set_lane(_, lane) => has_replaced(was, now, index, Card { ..card, lane })
    :set_title(_, title) => has_replaced(was, now, index, Card { ..card, title })
    :set_urgent(is_urgent) => has_replaced(was, now, index, Card { ..card, is_urgent })
    :set_blocked(is_blocked) => has_replaced(was, now, index, Card { ..card, is_blocked })
    :delete(_) => has_deleted(was, now, index)
  }
}

// Each card that stays on the board has all the lines that it had, unless the user saw just that
// history and took back its last.
spec fn loses_only_shown_line(was: Board, now: Board, change: Change) -> Bool {
  every card in now.cards {
    every earlier in was.cards {
      if earlier.id == card.id and not earlier.history.moves.is_prefix_of(card.history.moves) {
        change is :card(id, :take_back(seen))
          and id == card.id
          and earlier.history == seen
          and card.history.moves + [seen.latest()] == seen.moves
      }
    }
  }
}

proof fn no_other_line_is_lost(was: Board, now: Board, change: Change, today: Date) {
  require identical(now, was) or (is_allowed(was, change) and has_made(was, now, change, today))
  claim loses_only_shown_line(was, now, change)

  card_numbers_are_unique(was)
}

// Whatever is no longer on the board was just as the user saw it, when they asked for it to go.
spec fn removes_only_what_was_shown(was: Board, now: Board, change: Change) -> Bool {
  cards = every card in was.cards {
    (change is :card(_, :delete(seen)) and seen == card)
      or any kept in now.cards { kept.id == card.id }
  }

  columns = every id in was.layout.column_order {
    now.layout.column_order.has(id)
      or (change is :layout(:remove_column(gone, name))
        and gone == id
        and name == was.layout.columns[id].name)
  }

  lanes = every id in was.layout.lane_order {
    now.layout.lane_order.has(id)
      or (change is :layout(:remove_lane(gone, name))
        and gone == id
        and name == was.layout.lanes[id])
  }

  cards and columns and lanes
}

pub fn apply(edit board: Board, change: Change, today: Date) {
  claim succeeds == is_allowed(old board, change)
  claim if succeeds { has_made(old board, board, change, today) }
  claim if fails { identical(board, old board) }
  claim board.stamps == (old board).stamps
  claim loses_only_shown_line(old board, board, change) by {
    no_other_line_is_lost(old board, board, change, today)
  }

  claim removes_only_what_was_shown(old board, board, change)

  match change {
    :add_card(title, lane, is_urgent) => board.add_card(title, lane, is_urgent, today)
    :card(id, card_change) => change_card(edit board, id, card_change, today)
    :layout(layout_change) => board.arrange(layout_change)
  }
}

fn change_card(edit board: Board, id: CardId, change: CardChange, today: Date) {
  index = board.find(id) else fail Refusal.outdated
  match change {
    :pull(_, _) if board.cards[index].is_blocked => fail Refusal.outdated
    :pull(_, _) if board.needs_mark(board.cards[index]) => fail Refusal.outdated
    :move(from, to) | :pull(from, to) => {
      if board.cards[index].column() != from { fail Refusal.outdated }
      board.move_card(index, to, today)
    }
    :set_ready(column, is_ready) => {
      if board.cards[index].column() != column { fail Refusal.outdated }
      board.set_ready(index, is_ready, today)
    }
    :take_back(seen) => {
      if board.cards[index].history != seen { fail Refusal.outdated }
      board.take_back(index)
    }
    :set_lane(from, to) => {
      if board.cards[index].lane != from { fail Refusal.outdated }
      board.set_lane(index, to)
    }
    :set_title(from, to) => {
      if board.cards[index].title != from { fail Refusal.outdated }
      board.set_title(index, to)
    }
    :set_urgent(is_urgent) => board.set_urgent(index, is_urgent)
    :set_blocked(is_blocked) => board.set_blocked(index, is_blocked)
    :delete(seen) => {
      if board.cards[index] != seen { fail Refusal.outdated }
      board.delete_card(index)
    }
  }
}
