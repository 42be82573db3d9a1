// The dated moves of one card, and the days that follow from them.
import json { Json }
import time { Date }
import ./layout { ColumnId, done }

pub data Move { to: ColumnId, on: Date }

// The first move is the one that put the card on the board.
pub type History { pub readonly moves: List<Move> }
  claim @moves.size >= 1
  claim every i in 1..@moves.size { @moves[i - 1].on.day_number() <= @moves[i].on.day_number() }

pub History is Json

pub fn History.new(column: ColumnId, today: Date) -> History {
  History { moves: [Move { to: column, on: today }] }
}

pub fn History.latest(self) -> Move { @moves[@moves.size - 1] }

pub fn History.column(self) -> ColumnId { @latest().to }

pub fn History.is_finished(self) -> Bool { @column() == done }

// Time never runs backward for a card. A teammate in another time zone may have moved it on a day
// that hasn't begun here, and then that day stands in for today.
fn History.current_date(self, today: Date) -> Date {
  latest = @latest().on
  if today.day_number() < latest.day_number() { latest } else { today }
}

// Whether `now` is `was` with one more move, to this column. Earlier moves are never rewritten,
// even by a move backward.
pub spec fn has_recorded(was: History, now: History, column: ColumnId, today: Date) -> Bool {
  count = was.moves.size
  now.moves.size == count + 1
    and now.moves[..count] == was.moves
    and now.moves[count].to == column
    and now.moves[count].on.day_number()
      == max(today.day_number(), was.moves[count - 1].on.day_number())
}

pub fn History.record(edit self, column: ColumnId, today: Date) {
  claim has_recorded(old self, self, column, today)
  claim @column() == column

  @moves.push(Move { to: column, on: @current_date(today) })
}

// The number of the day that the card's age is counted to.
fn History.last_day(self, today: Date) -> time.DayNumber {
  (if @is_finished() { @latest().on } else { @current_date(today) }).day_number()
}

// The days since the card was added. They stop when it's finished.
pub fn History.age(self, today: Date) -> Int {
  spec added = @moves[0].on.day_number()
  spec last = @moves[@moves.size - 1]
  claim result >= 0
  claim if last.to == done { result == last.on.day_number() - added }
  claim if last.to != done {
    result == max(today.day_number(), last.on.day_number()) - added
  }

  @last_day(today) - @moves[0].on.day_number()
}

// The number of the day on which the move at this index was made. Past the last move, it's the day
// that the age is counted to.
fn History.day_of(self, index: Size, today: Date) -> time.DayNumber {
  if index < @moves.size { @moves[index].on.day_number() } else { @last_day(today) }
}

// How long the card stayed where the move at this index took it.
pub fn History.days_after(self, index: Size, today: Date) -> Int {
  require index < @moves.size
  claim result >= 0

  @day_of(index + 1, today) - @day_of(index, today)
}

// The days that the card has spent in each column that it has been in, over all of its visits, in
// the order of its first visits.
pub fn History.days_by_column(self, today: Date) -> Map<ColumnId, Int> {
  claim result.values().sum() == @age(today)
  claim every _, days in result { days >= 0 }

  var days_in = Map<ColumnId, Int>()
  for index, move in @moves {
    invariant days_in.values().sum() == @day_of(index, today) - @day_of(0, today)
    invariant every _, days in days_in { days >= 0 }

    days_in.get_or_insert(move.to, 0) += @days_after(index, today)
  }

  days_in
}
