// A saved date can't be edited, so there are two questions that catch a wrong one first:
// - Is today right? That's asked if today is far from every date on the board.
// - Is the new line's date right? That's asked if it's far ahead of today, since no line is dated
//   before the card's last.
//
// `apply_or_ask` has the claim that enforces each.
import time { Date }
import ./board { Board, Card, card_numbers_are_unique }
import ./change { CardChange, Change, has_made, is_allowed }

const max_days_apart = 30

// What the user is asked about, for either of two reasons or both.
pub data FarDate {
  today: Date,
  // The date on the board that's nearest to today, if even that one is far from it.
  nearest: Date?,
  // The date that would be saved, if that's far ahead of today, as the card's latest line is.
  ahead: Date?,
}

spec fn days_apart(a: Date, b: Date) -> Int {
  max(a.day_number() - b.day_number(), b.day_number() - a.day_number())
}

// Whether the change adds or moves a card, or sets a ready mark in a work column, on a board whose
// dates are all over 30 days from today.
spec fn must_confirm_today(board: Board, change: Change, today: Date) -> Bool {
  (change is :add_card(_, _, _) | :card(_, :move(_, _)) | :card(_, :pull(_, _))
      or (change is :card(_, :set_ready(column, _)) and board.layout.is_work(column)))
    and board.cards.size > 0
    and every card in board.cards {
      every move in card.history.moves { days_apart(move.on, today) > 30 }
    }
}

// Whether each line that a card has gained is dated at most 30 days after today, or on this date.
spec fn adds_no_line_far_ahead(was: Board, now: Board, today: Date, agreed: Date?) -> Bool {
  every card in now.cards {
    every index, move in card.history.moves {
      move.on.day_number() - today.day_number() <= 30
        or agreed == move.on
        or any earlier in was.cards { earlier.id == card.id and index < earlier.history.moves.size }
    }
  }
}

proof fn no_other_date_is_ahead(was: Board, now: Board, wanted: Change, today: Date) {
  require is_allowed(was, wanted), has_made(was, now, wanted, today)
  claim adds_no_line_far_ahead(was, now, today, date_ahead(was, wanted, today))

  card_numbers_are_unique(was)
}

// Makes the change, or fails with the question that the user has to answer first. `confirmed` is
// the one that they have just said yes to.
pub fn apply_or_ask(edit board: Board, wanted: Change, today: Date, confirmed: FarDate?) {
  // No change is even tried on a far day, unless that day is confirmed.
  claim before change.apply(changed, made, date) {
    confirmed?.today == date or not must_confirm_today(changed, made, date)
  }

  // No line is dated far ahead, unless that date is confirmed.
  claim adds_no_line_far_ahead(old board, board, today, confirmed?.ahead) by {
    if succeeds { no_other_date_is_ahead(old board, board, wanted, today) }
  }

  claim if succeeds {
    has_made(old board, board, wanted, today)
  } else {
    identical(board, old board)
  }

  claim board.stamps == (old board).stamps

  // Nobody is asked for no reason, or asked the same thing again.
  spec due = far_date(old board, wanted, today)
  claim if due is none or due == confirmed { succeeds == is_allowed(old board, wanted) }

  if far_date(board, wanted, today) is some(far) and not far.is_settled_by(confirmed) { fail far }
  change.apply(edit board, wanted, today)
}

// A yes covers only the dates that its question was about.
fn FarDate.is_settled_by(self, confirmed: FarDate?) -> Bool {
  shown = confirmed else return false
  (@nearest is none or (shown.nearest is not none and shown.today == @today))
    and (@ahead is none or shown.ahead == @ahead)
}

// Returns what to ask the user before this change, or none if it can go ahead.
fn far_date(board: Board, change: Change, today: Date) -> FarDate? {
  claim (result?.nearest is not none) == must_confirm_today(board, change, today)
  claim result?.ahead == date_ahead(board, change, today)
  claim if result is some(far) {
    far.today == today
      and (far.nearest is not none or far.ahead is not none)
      and (far.nearest is none or far.nearest == nearest_date(board, today))
  }

  if not is_dated(board, change) { return none }
  closest = nearest_date(board, today)
  is_far = closest is some(date) and distance(date, today) > max_days_apart
  ahead = date_ahead(board, change, today)
  if not is_far and ahead is none { return none }
  FarDate { today, nearest: if is_far { closest } else { none }, ahead }
}

// The date that the change would give a card's new line, if that's over 30 days after today. The
// question about today goes by the kind of change alone, but this one names the line's own date. So
// it isn't asked about a new card, which is dated today, or if a teammate has left no line to add.
fn date_ahead(board: Board, change: Change, today: Date) -> Date? {
  claim if result is some(date) {
    change is :card(id, :move(_, _) | :pull(_, _) | :set_ready(_, _))
      and date.day_number() - today.day_number() > 30
      and any card in board.cards { card.id == id and card.history.latest().on == date }
  }

  if not is_dated(board, change) { return none }
  :card(id, wanted) = change else return none
  card = board.cards[try board.find(id)]
  if is_overtaken(card, wanted) { return none }
  date = card.history.current_date(today)
  if distance(date, today) > max_days_apart { date } else { none }
}

// Whether the card has left the column where it was seen, or already has the mark that's wanted.
fn is_overtaken(card: Card, wanted: CardChange) -> Bool {
  match wanted {
    :move(from, _) | :pull(from, _) => card.column() != from
    :set_ready(column, is_ready) => card.column() != column or card.history.is_ready() == is_ready
    else => false
  }
}

// Whether it's a kind of change that adds a dated line to a history. No other gets either question.
fn is_dated(board: Board, change: Change) -> Bool {
  match change {
    :add_card(_, _, _) | :card(_, :move(_, _) | :pull(_, _)) => true
    :card(_, :set_ready(column, _)) => board.layout.is_work(column)
    :card(_, :set_lane(_, _) | :set_title(_, _) | :set_urgent(_) | :set_blocked(_) | :delete(_)) =>
      false
    :card(_, :take_back(_)) | :layout(_) => false
  }
}

// On a tie, this is the earlier date.
fn nearest_date(board: Board, today: Date) -> Date? {
  claim (result is none) == board.cards.is_empty()
  claim if result is some(nearest) {
    any card in board.cards {
      any move in card.history.moves { move.on == nearest }
    }
  }

  claim if result is some(nearest) {
    every card in board.cards {
      every move in card.history.moves { is_as_near(nearest, move.on, today) }
    }
  }

  dates = board.cards.flat_map(card => card.history.moves.map(move => move.on))
  dates.min_by(date => (distance(date, today), date.day_number()))
}

spec fn is_as_near(date: Date, other: Date, today: Date) -> Bool {
  days_apart(date, today) < days_apart(other, today)
    or (days_apart(date, today) == days_apart(other, today)
      and date.day_number() <= other.day_number())
}

fn distance(a: Date, b: Date) -> Int { (a.day_number() - b.day_number()).abs() }
