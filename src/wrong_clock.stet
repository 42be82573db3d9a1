// A saved date can't be edited, so one that's far from all the others has to be confirmed.
import time { Date }
import ./board { Board }
import ./change { Change }

const max_days_apart = 30

// Today, and the date on the board that's nearest to it.
pub data FarDate { today: Date, nearest: Date }

spec fn days_apart(a: Date, b: Date) -> Int {
  max(a.day_number() - b.day_number(), b.day_number() - a.day_number())
}

// Whether the change adds or moves a card, or sets a ready mark in a work column, on a board whose
// dates are all over 30 days from today.
pub spec fn must_confirm(board: Board, change: Change, today: Date) -> Bool {
  (change is :add_card(_, _, _) | :card(_, :move(_, _)) | :card(_, :pull(_, _))
      or (change is :card(_, :set_ready(column, _)) and board.layout.is_work(column)))
    and board.cards.size > 0
    and every card in board.cards {
      every move in card.history.moves { days_apart(move.on, today) > 30 }
    }
}

// Whether each line that a card has gained is dated at most 30 days after today, or on this date.
spec fn adds_no_line_far_ahead(was: Board, now: Board, today: Date, agreed: Date?) -> Bool {
  every card in now.cards {
    every index, move in card.history.moves {
      move.on.day_number() - today.day_number() <= 30
        or agreed == move.on
        or any earlier in was.cards { earlier.id == card.id and index < earlier.history.moves.size }
    }
  }
}

// Makes the change, or fails with the `FarDate` that the user has to agree to first.
pub fn apply_or_ask(edit board: Board, wanted: Change, today: Date, confirmed: Date?) {
  claim adds_no_line_far_ahead(old board, board, today, confirmed)
  claim board.stamps == (old board).stamps

  if confirmed != today and far_date(board, wanted, today) is some(far) { fail far }
  change.apply(edit board, wanted, today)
}

// Returns what to ask the user before this change, or none if it can go ahead.
fn far_date(board: Board, change: Change, today: Date) -> FarDate? {
  claim (result is not none) == must_confirm(board, change, today)
  claim if result is some(far) {
    far.today == today and far.nearest == nearest_date(board, today)
  }

  if not saves_a_date(board, change) { return none }
  nearest = try nearest_date(board, today)
  if distance(nearest, today) <= max_days_apart { return none }
  FarDate { today, nearest }
}

fn saves_a_date(board: Board, change: Change) -> Bool {
  match change {
    :add_card(_, _, _) | :card(_, :move(_, _) | :pull(_, _)) => true
    :card(_, :set_ready(column, _)) => board.layout.is_work(column)
    :card(_, :set_lane(_, _) | :set_title(_, _) | :set_urgent(_) | :set_blocked(_) | :delete(_)) =>
      false
    :card(_, :take_back(_)) | :layout(_) => false
  }
}

// On a tie, this is the earlier date.
fn nearest_date(board: Board, today: Date) -> Date? {
  claim (result is none) == board.cards.is_empty()
  claim if result is some(nearest) {
    any card in board.cards {
      any move in card.history.moves { move.on == nearest }
    }
  }

  claim if result is some(nearest) {
    every card in board.cards {
      every move in card.history.moves { is_as_near(nearest, move.on, today) }
    }
  }

  dates = board.cards.flat_map(card => card.history.moves.map(move => move.on))
  dates.min_by(date => (distance(date, today), date.day_number()))
}

spec fn is_as_near(date: Date, other: Date, today: Date) -> Bool {
  days_apart(date, today) < days_apart(other, today)
    or (days_apart(date, today) == days_apart(other, today)
      and date.day_number() <= other.day_number())
}

fn distance(a: Date, b: Date) -> Int { (a.day_number() - b.day_number()).abs() }
