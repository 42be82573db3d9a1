// Everything that a user can do to a board, as data.
//
// A change is made to the board as it's saved, which a teammate may have changed since the user
// last saw it. So a change names cards by number, and says what the user wanted and not "toggle".
import time { Date }
import ./board { Board, CardId }
import ./layout { ColumnId, LaneId, LayoutChange, Name }
import ./refusal { Refusal }

pub type Change =
  | add_card(title: Name, lane: LaneId, is_urgent: Bool)
  | card(CardId, CardChange)
  | layout(LayoutChange)

pub type CardChange =
  | move(from: ColumnId, to: ColumnId)
  // A move that follows a suggestion, which no longer stands if the card has been blocked since.
  | pull(from: ColumnId, to: ColumnId)
  | set_lane(LaneId)
  | set_title(Name)
  | set_urgent(Bool)
  | set_blocked(Bool)
  | delete

pub fn apply(edit board: Board, change: Change, today: Date) {
  claim if fails { identical(board, old board) }

  match change {
    :add_card(title, lane, is_urgent) => board.add_card(title, lane, is_urgent, today)
    :card(id, card_change) => change_card(edit board, id, card_change, today)
    :layout(layout_change) => board.arrange(layout_change)
  }
}

fn change_card(edit board: Board, id: CardId, change: CardChange, today: Date) {
  index = board.find(id) else fail Refusal.outdated
  match change {
    :pull(_, _) if board.cards[index].is_blocked => fail Refusal.outdated
    :move(from, to) | :pull(from, to) => {
      if board.cards[index].column() != from { fail Refusal.outdated }
      board.move_card(index, to, today)
    }
    :set_lane(lane) => board.set_lane(index, lane)
    :set_title(title) => board.set_title(index, title)
    :set_urgent(is_urgent) => board.set_urgent(index, is_urgent)
    :set_blocked(is_blocked) => board.set_blocked(index, is_blocked)
    :delete => board.delete_card(index)
  }
}
