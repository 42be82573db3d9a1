// What the screen needs to know about a board on one day. It's worked out when either changes, and
// not for each frame.
import time { Date }
import ./aging
import ./board { Board, Card }
import ./layout { Layout }
import ./pull { Pull }

pub data Overview {
  today: Date,
  layout: Layout,
  // For each column from the left, and each lane from the top, the indexes of the cards there.
  cells: List<List<List<Size>>>,
  suggestion: Pull?,
  waits_for_mark: Bool,
  usual_days: Int?,
}

pub fn Overview.new(board: Board, today: Date) -> Overview {
  // The screen is given the proved answers, for the whole board and for this day.
  claim result.today == today and result.suggestion == pull.suggest(board, today)
  claim result.layout == board.layout
  claim result.waits_for_mark == pull.waits_for_mark(board)
  claim every card in board.cards {
    result.is_old(card)
      == aging.is_old(card, aging.usual_days(board.cards, board.layout, today), board.layout, today)
  }

  lanes = board.layout.lane_order
  var cells = List.filled(board.layout.column_order.size, List.filled(lanes.size, List<Size>()))
  for index, card in board.cards {
    (column, lane) = cell_of(board, card)
    cells[column][lane].push(index)
  }

  for edit column in cells {
    for edit cell in column {
      cell.sort_by(index => rank(board.layout, board.cards[index], today))
    }
  }

  Overview {
    today,
    layout: board.layout,
    cells,
    suggestion: pull.suggest(board, today),
    waits_for_mark: pull.waits_for_mark(board),
    usual_days: aging.usual_days(board.cards, board.layout, today),
  }
}

// The positions of the card's column and lane.
pub fn cell_of(board: Board, card: Card) -> (Size, Size) {
  column = board.layout.column_order.find(card.column()) else panic("no card is out of sight")
  lane = board.layout.lane_order.find(card.lane) else panic("no card is out of sight")
  (column, lane)
}

// Work is listed in the order that it would be pulled in, and finished cards with the latest first.
fn rank(shown: Layout, card: Card, today: Date) -> (Int, Int, Int) {
  if card.history.is_finished() { return (-card.history.latest().on.day_number(), -card.id, 0) }
  pull.rank(shown, card, today)
}

pub fn Overview.count_at(self, column: Size) -> Int { @cells[column].sum(cell => cell.size) }

pub fn Overview.is_old(self, card: Card) -> Bool {
  aging.is_old(card, @usual_days, @layout, @today)
}
