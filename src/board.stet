// The cards on a board, and the limits that every change to them has to keep.
import json { Json }
import time { Date }
import ./history { History, Move, has_dropped_latest, has_marked, has_recorded }
import ./layout { ColumnId, LaneId, Layout, LayoutChange, Limit, Name }
import ./refusal { Refusal }

pub type CardId = Size

// A random number that tells one saved change from every other.
pub type Stamp = Int

pub data Card {
  id: CardId,
  title: Name,
  lane: LaneId,
  is_urgent: Bool = false,
  is_blocked: Bool = false,
  history: History,
}

pub fn Card.column(self) -> ColumnId { @history.column() }

pub type Board {
  pub readonly layout: Layout,
  pub readonly cards: List<Card> = [],
  pub readonly next_card_id: CardId = 1,
  // One for each change that was saved, oldest first. A file from before there were stamps has
  // none.
  pub readonly stamps: List<Stamp> = [],
}
  // No column is over its limit by more than one card, and that card is urgent.
  // allow(slow-guard): a team has a handful of columns.
  claim every id, column in @layout.columns { is_within_limit(@cards, id, column.limit) },
    "has a column that's over its limit"
  // No card is out of sight.
  // allow(slow-guard): a team has a handful of columns and lanes.
  claim every card in @cards {
    @layout.column_order.has(card.column()) and @layout.lane_order.has(card.lane)
  }
  claim every card in @cards {
    every move in card.history.moves { move.to < @layout.columns.size }
  }
  // A ready card is in a work column.
  claim every card in @cards {
    not card.history.is_ready() or @layout.is_work(card.column())
  }
  // No two cards have one number, and a number is never used again.
  claim every i in 1..@cards.size { @cards[i - 1].id < @cards[i].id }
  claim every card in @cards { card.id < @next_card_id }
  // The rest are about what an edit may do, and they also bind any method that's added later.
  claim every method { @next_card_id >= old @next_card_id }
  claim every method { lets_in_only_accepted(old self, self) }
  claim every method except [take_back] { keeps_histories(old self, self) }
  claim every method except [delete_card] { keeps_cards(old self, self) }
  claim every method except [set_blocked, set_urgent] { keeps_marks(old self, self) }
  claim every method except [stamp] { @stamps == old @stamps }

pub Board is Json { is_saved = true }

pub proof fn card_numbers_are_unique(board: Board) {
  claim every i, card in board.cards {
    every j, other in board.cards { card.id != other.id or i == j }
  }
}

// Each card is either where it was, or in a column that was willing to take it.
spec fn lets_in_only_accepted(was: Board, now: Board) -> Bool {
  every card in now.cards {
    accepts(was, card.column(), card.is_urgent)
      or any earlier in was.cards { earlier.id == card.id and earlier.column() == card.column() }
  }
}

// Each card either has a number that was never used, or still has all the moves that it had.
spec fn keeps_histories(was: Board, now: Board) -> Bool {
  every card in now.cards {
    card.id >= was.next_card_id or any earlier in was.cards {
      earlier.id == card.id and earlier.history.moves.is_prefix_of(card.history.moves)
    }
  }
}

spec fn keeps_cards(was: Board, now: Board) -> Bool {
  every earlier in was.cards {
    any card in now.cards { card.id == earlier.id }
  }
}

spec fn keeps_marks(was: Board, now: Board) -> Bool {
  every card in now.cards {
    card.id >= was.next_card_id or any earlier in was.cards {
      earlier.id == card.id
        and earlier.is_blocked == card.is_blocked
        and earlier.is_urgent == card.is_urgent
    }
  }
}

// Whether the column holds no more than its limit, or else just one more, and that one is urgent.
spec fn fits(cards: [Card], column: ColumnId, limit: Limit?) -> Bool {
  most = limit else return true
  count = cards.count(card => card.column() == column)
  count <= most
    or (count == most + 1 and cards.count(card => card.column() == column and card.is_urgent) >= 1)
}

fn is_within_limit(cards: [Card], column: ColumnId, limit: Limit?) -> Bool {
  // Both the code and the board's claim rely on this, so it's held to the rule's own words.
  claim result == fits(cards, column, limit)

  most = limit else return true
  cards.count(card => card.column() == column) - 1 <= most
    and cards.count(card => card.column() == column and not card.is_urgent) <= most
}

pub fn Board.new() -> Board { Board { layout: Layout.new() } }

pub fn Board.stamp(edit self, stamp: Stamp) {
  claim identical(self, Board { ..old self, stamps: @stamps }) and @stamps == old @stamps + [stamp]

  @stamps.push(stamp)
}

// Whether this is the earlier board, or was made from it by any number of saved changes.
pub fn Board.grew_from(self, earlier: Board) -> Bool {
  claim result == earlier.stamps.is_prefix_of(@stamps)

  @stamps.first_items(earlier.stamps.size) == earlier.stamps
}

pub fn Board.find(self, id: CardId) -> Size? {
  claim every index, card in @cards { (card.id == id) == (result == index) }

  @cards.find_where(card => card.id == id)
}

pub fn Board.count_in(self, column: ColumnId) -> Size {
  @cards.count(card => card.column() == column)
}

// Whether the card is still being worked on, and so can't be pulled.
pub fn Board.needs_mark(self, card: Card) -> Bool {
  @layout.is_work(card.column()) and not card.history.is_ready()
}

// The spec's rule: a full column accepts only an urgent card, and just one of those at a time.
pub spec fn accepts(board: Board, column: ColumnId, is_urgent: Bool) -> Bool {
  limit = board.layout.columns.get(column)?.limit else return true
  board.cards.count(card => card.column() == column) < limit
    or (is_urgent
      and every card in board.cards { not (card.column() == column and card.is_urgent) })
}

// Returns why the column wouldn't take another card now, or none if it would.
pub fn Board.entry_refusal(self, column: ColumnId, is_urgent: Bool) -> Refusal? {
  require column < @layout.columns.size
  claim (result is none) == accepts(self, column, is_urgent)

  target = @layout.columns[column]
  limit = try target.limit
  if @count_in(column) < limit { return none }
  if not is_urgent { return :full(target.name) }
  if @cards.any(card => card.column() == column and card.is_urgent) {
    return :has_urgent_card(target.name)
  }

  none
}

pub spec fn may_add(board: Board, lane: LaneId, is_urgent: Bool) -> Bool {
  board.layout.lane_order.has(lane)
    and accepts(board, board.layout.column_order[0], is_urgent)
    and board.next_card_id < Size.largest()
}

// Whether the two boards differ only in this new card, which has the next number and isn't blocked.
pub spec fn has_added(
  was: Board,
  now: Board,
  title: Name,
  lane: LaneId,
  is_urgent: Bool,
  today: Date,
) -> Bool {
  history = now.cards.last()?.history else return false
  card = Card { id: was.next_card_id, title, lane, is_urgent, is_blocked: false, history }
  now.cards == was.cards + [card]
    and history.moves == [Move { to: was.layout.column_order[0], on: today }]
    and now.layout == was.layout
    and now.next_card_id == was.next_card_id + 1
}

// A new card starts in the first column.
pub fn Board.add_card(edit self, title: Name, lane: LaneId, is_urgent: Bool, today: Date) {
  claim succeeds == may_add(old self, lane, is_urgent)
  claim if succeeds { has_added(old self, self, title, lane, is_urgent, today) }
  claim if fails { identical(self, old self) }

  if not @layout.lane_order.has(lane) { fail Refusal.outdated }
  column = @layout.column_order[0]
  if @entry_refusal(column, is_urgent) is some(refusal) { fail refusal }
  id = @next_card_id
  @next_card_id = CardId.of(id + 1) else fail Refusal.out_of_card_numbers
  @cards.push(Card { id, title, lane, is_urgent, history: History.new(column, today) })
}

// Whether the two boards differ only in the card at this index, which is now `card`.
pub spec fn has_replaced(was: Board, now: Board, index: Int, card: Card) -> Bool {
  0 <= index < was.cards.size
    and now.cards == was.cards.with_item_at(index, card)
    and now.layout == was.layout
    and now.next_card_id == was.next_card_id
}

// Whether the two boards differ only in one more move, to this column, of the card at this index.
pub spec fn has_moved(was: Board, now: Board, index: Int, to: ColumnId, today: Date) -> Bool {
  card = was.cards.get(index) else return false
  moved = now.cards.get(index)?.history else return false
  has_replaced(was, now, index, Card { ..card, history: moved })
    and has_recorded(card.history, moved, to, false, today)
}

pub spec fn may_move(board: Board, card: Card, to: ColumnId) -> Bool {
  to != card.column() and board.layout.column_order.has(to) and accepts(board, to, card.is_urgent)
}

// Moves the card at this index to another column, in either direction.
pub fn Board.move_card(edit self, index: Size, to: ColumnId, today: Date) {
  require index < @cards.size
  claim succeeds == may_move(old self, old @cards[index], to)
  claim if succeeds { @cards[index].column() == to } else { identical(self, old self) }
  claim if succeeds { has_moved(old self, self, index, to, today) }

  if to == @cards[index].column() or not @layout.column_order.has(to) { fail Refusal.outdated }

  if @entry_refusal(to, @cards[index].is_urgent) is some(refusal) { fail refusal }
  @cards[index].history.record(to, today)
}

// Whether the card is outside the work columns, or the last thing that happened to it was a ready
// mark in the column that it was already in.
pub spec fn is_released(board: Board, card: Card) -> Bool {
  moves = card.history.moves
  board.layout.columns.get(card.column())?.is_work != true
    or (moves.size >= 2
      and moves[moves.size - 1].is_ready
      and moves[moves.size - 2].to == card.column())
}

// Whether the two boards differ only in the ready mark of the card at this index.
pub spec fn has_set_ready(was: Board, now: Board, index: Int, is_ready: Bool, today: Date) -> Bool {
  card = was.cards.get(index) else return false
  marked = now.cards.get(index)?.history else return false
  has_replaced(was, now, index, Card { ..card, history: marked })
    and has_marked(card.history, marked, is_ready, today)
}

pub fn Board.set_ready(edit self, index: Size, is_ready: Bool, today: Date) {
  require index < @cards.size
  claim succeeds == (old @layout).is_work((old @cards[index]).column())
  claim if succeeds { has_set_ready(old self, self, index, is_ready, today) }
  claim if fails { identical(self, old self) }

  column = @cards[index].column()
  if not @layout.is_work(column) { fail Refusal.not_work(@layout.columns[column].name) }
  @cards[index].history.mark(is_ready, today)
}

// Whether the card can be as it was before its latest move, without breaking a rule of the board.
pub spec fn may_take_back(board: Board, card: Card) -> Bool {
  moves = card.history.moves
  if moves.size < 2 or card.history.taken_back == Size.largest() { return false }
  back = moves[moves.size - 2]
  (back.to == card.column() or may_move(board, card, back.to))
    and (not back.is_ready or board.layout.is_work(back.to))
}

// Whether the two boards differ only in that the card at this index has lost its latest move.
pub spec fn has_taken_back(was: Board, now: Board, index: Int) -> Bool {
  card = was.cards.get(index) else return false
  left = now.cards.get(index)?.history else return false
  has_replaced(was, now, index, Card { ..card, history: left })
    and has_dropped_latest(card.history, left)
}

// Takes back the latest move or mark of the card at this index. Going back to a column is entering
// it, so its limit applies.
pub fn Board.take_back(edit self, index: Size) {
  require index < @cards.size
  claim succeeds == may_take_back(old self, old @cards[index])
  claim if succeeds { has_taken_back(old self, self, index) }
  claim if fails { identical(self, old self) }

  card = @cards[index]
  back = card.history.previous() else fail Refusal.only_added
  name = @layout.columns[back.to].name
  if not @layout.column_order.has(back.to) { fail Refusal.removed(name) }
  if back.is_ready and not @layout.is_work(back.to) { fail Refusal.not_work(name) }
  if back.to != card.column() and @entry_refusal(back.to, card.is_urgent) is some(refusal) {
    fail refusal
  }

  @cards[index].history.take_back()
}

// Whether this card is in a column that's over its limit, and no other card there is urgent.
pub spec fn must_stay_urgent(board: Board, card: Card) -> Bool {
  limit = board.layout.columns.get(card.column())?.limit else return false
  card.is_urgent
    and board.cards.count(other => other.column() == card.column()) > limit
    and board.cards.count(other => other.column() == card.column() and other.is_urgent) == 1
}

// A card that puts its column over the limit has to stay urgent. Otherwise it could be called
// urgent just long enough to get in, and then the next, and so on.
pub fn Board.set_urgent(edit self, index: Size, is_urgent: Bool) {
  require index < @cards.size
  spec was = old @cards[index]
  claim fails == (not is_urgent and must_stay_urgent(old self, was))
  claim if succeeds {
    has_replaced(old self, self, index, Card { ..was, is_urgent })
  } else {
    identical(self, old self)
  }

  id = @cards[index].column()
  column = @layout.columns[id]
  proof count_by_urgency(@cards, id)
  if @cards[index].is_urgent
      and not is_urgent
      and column.limit is some(limit)
      and @cards.count(card => card.column() == id and not card.is_urgent) >= limit {
    fail Refusal.only_urgent_card(column.name)
  }

  @cards[index].is_urgent = is_urgent
}

proof fn count_by_urgency(cards: [Card], column: ColumnId) {
  claim cards.count(card => card.column() == column)
    == cards.count(card => card.column() == column and card.is_urgent)
      + cards.count(card => card.column() == column and not card.is_urgent)
}

pub fn Board.set_blocked(edit self, index: Size, is_blocked: Bool) {
  require index < @cards.size
  claim has_replaced(old self, self, index, Card { ..old @cards[index], is_blocked })

  @cards[index].is_blocked = is_blocked
}

pub fn Board.set_title(edit self, index: Size, title: Name) {
  require index < @cards.size
  claim has_replaced(old self, self, index, Card { ..old @cards[index], title })

  @cards[index].title = title
}

pub fn Board.set_lane(edit self, index: Size, lane: LaneId) {
  require index < @cards.size
  claim succeeds == (old @layout).lane_order.has(lane)
  claim if succeeds {
    has_replaced(old self, self, index, Card { ..old @cards[index], lane })
  } else {
    identical(self, old self)
  }

  if not @layout.lane_order.has(lane) { fail Refusal.outdated }
  @cards[index].lane = lane
}

// Whether the two boards differ only in that the card at this index has gone.
pub spec fn has_deleted(was: Board, now: Board, index: Int) -> Bool {
  0 <= index < was.cards.size
    and now.cards == was.cards.without(index)
    and now.layout == was.layout
    and now.next_card_id == was.next_card_id
}

pub fn Board.delete_card(edit self, index: Size) {
  require index < @cards.size
  claim has_deleted(old self, self, index)

  _ = @cards.remove(index)
}

pub spec fn may_arrange(board: Board, change: LayoutChange) -> Bool {
  layout.may_change(board.layout, change) and match change {
    :set_limit(id, _, limit) => fits(board.cards, id, limit)
    :set_work(id, false) => every card in board.cards {
      not (card.column() == id and card.history.is_ready())
    }
    :remove_column(id, _) => every card in board.cards { card.column() != id }
    else => true
  }
}

// Whether the two boards differ only by this change, and in the lane of any card that it left with
// none.
pub spec fn has_arranged(was: Board, now: Board, change: LayoutChange) -> Bool {
  layout.has_changed(was.layout, now.layout, change)
    and now.next_card_id == was.next_card_id
    and now.cards.size == was.cards.size
    and every i, card in was.cards {
      is_stranded = change is :remove_lane(lane, _) and card.lane == lane
      now.cards[i]
        == if is_stranded { Card { ..card, lane: now.layout.lane_order[0] } } else { card }
    }
}

// Changes the columns or lanes, if the cards would still fit. The cards of a lane that's removed go
// to the top lane, since finished ones would otherwise hold it for ever.
pub fn Board.arrange(edit self, change: LayoutChange) {
  claim succeeds == may_arrange(old self, change)
  claim if succeeds { has_arranged(old self, self, change) }
  claim if fails { identical(self, old self) }
  claim @cards.size == (old @cards).size
  claim every i, card in @cards { identical(card, Card { ..(old @cards)[i], lane: card.lane }) }

  var next = copy @layout
  next.apply(change)
  for id, column in next.columns {
    if not is_within_limit(@cards, id, column.limit) { fail Refusal.limit_too_low(column.name) }
  }

  if @cards.first_where(card => not next.column_order.has(card.column())) is some(stranded) {
    fail Refusal.not_empty(next.columns[stranded.column()].name)
  }

  if @cards.first_where(card => card.history.is_ready() and not next.is_work(card.column()))
      is some(ready) {
    fail Refusal.has_ready_card(next.columns[ready.column()].name)
  }

  for edit card in @cards {
    if not next.lane_order.has(card.lane) { card.lane = next.lane_order[0] }
  }

  @layout = next
}
