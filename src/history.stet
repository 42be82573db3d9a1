// The dated moves of one card, and the days that follow from them.
import json { Json }
import time { Date }
import ./layout { ColumnId, Layout, done }
import ./refusal { Refusal }

// Putting the ready mark on or off is a move within the card's column. So marks and other moves
// have one order, and a card is ready just when its latest move says so.
pub data Move { to: ColumnId, on: Date, is_ready: Bool = false }

pub Move is Json { omits_defaults = true }

// The first move is the one that put the card on the board.
pub type History {
  pub readonly moves: List<Move>,
  // How many moves have been taken back. Without it, a move that a teammate took back and made
  // again would pass for the one that the user was asked about.
  pub readonly taken_back: Size = 0,
}
  claim @moves.size >= 1
  claim every i in 1..@moves.size { @moves[i - 1].on.day_number() <= @moves[i].on.day_number() }
  // No card enters a column ready.
  claim every i, move in @moves { not move.is_ready or (i > 0 and @moves[i - 1].to == move.to) }
  // A history that has changed is never the same again.
  claim every method {
    self == old self or count_changes(self) > count_changes(old self)
  }

pub History is Json { omits_defaults = true }

// A move that was taken back was first made, so it counts twice.
spec fn count_changes(history: History) -> Int { history.moves.size + 2 * history.taken_back }

pub fn History.new(column: ColumnId, today: Date) -> History {
  History { moves: [Move { to: column, on: today }] }
}

pub fn History.latest(self) -> Move { @moves[@moves.size - 1] }

pub fn History.column(self) -> ColumnId { @latest().to }

pub fn History.is_finished(self) -> Bool { @column() == done }

pub fn History.is_ready(self) -> Bool { @latest().is_ready }

// Time never runs backward for a card. A teammate in another time zone may have moved it on a day
// that hasn't begun here, and then that day stands in for today.
pub fn History.current_date(self, today: Date) -> Date {
  latest = @latest().on
  if today.day_number() < latest.day_number() { latest } else { today }
}

// Whether `now` is `was` with one more move, to this column. Earlier moves are never rewritten,
// even by a move backward.
pub spec fn has_recorded(
  was: History,
  now: History,
  column: ColumnId,
  is_ready: Bool,
  today: Date,
) -> Bool {
  count = was.moves.size
  now.moves.size == count + 1
    and now.moves[..count] == was.moves
    and now.moves[count].to == column
    and now.moves[count].is_ready == is_ready
    and now.moves[count].on.day_number()
      == max(today.day_number(), was.moves[count - 1].on.day_number())
}

pub fn History.record(edit self, column: ColumnId, today: Date) {
  claim has_recorded(old self, self, column, false, today)
  claim @column() == column

  @moves.push(Move { to: column, on: @current_date(today) })
}

// A mark that's already as it's wanted isn't recorded again.
pub spec fn has_marked(was: History, now: History, is_ready: Bool, today: Date) -> Bool {
  if was.is_ready() == is_ready { return now == was }
  has_recorded(was, now, was.column(), is_ready, today)
}

pub fn History.mark(edit self, is_ready: Bool, today: Date) {
  claim has_marked(old self, self, is_ready, today)
  claim @column() == (old self).column() and @is_ready() == is_ready

  if @is_ready() == is_ready { return }
  @moves.push(Move { to: @column(), on: @current_date(today), is_ready })
}

// The move that would be the latest if one were taken back, or none if the card was only added.
pub fn History.previous(self) -> Move? { @moves.get(@moves.size - 2) }

// Whether `now` is `was` without its latest move.
pub spec fn has_dropped_latest(was: History, now: History) -> Bool {
  now.moves == was.moves[..was.moves.size - 1]
}

pub fn History.take_back(edit self) {
  require @moves.size >= 2
  claim succeeds == (old @taken_back < Size.largest())
  claim if succeeds { has_dropped_latest(old self, self) } else { identical(self, old self) }

  @taken_back = Size.of(@taken_back + 1) else fail Refusal.too_many_taken_back
  _ = @moves.pop()
}

// The number of the day that the card's age is counted to.
fn History.last_day(self, today: Date) -> time.DayNumber {
  (if @is_finished() { @latest().on } else { @current_date(today) }).day_number()
}

// The days since the card was added. They stop when it's finished.
pub fn History.age(self, today: Date) -> Int {
  spec added = @moves[0].on.day_number()
  spec last = @moves[@moves.size - 1]
  claim result >= 0
  claim if last.to == done { result == last.on.day_number() - added }
  claim if last.to != done {
    result == max(today.day_number(), last.on.day_number()) - added
  }

  @last_day(today) - @moves[0].on.day_number()
}

// The days since the card first entered what's now a work column, or none if it never has. They
// stop and resume as its age does.
pub fn History.days_in_progress(self, shown: Layout, today: Date) -> Int? {
  claim (result is none) == every move in @moves { not shown.is_work(move.to) }
  claim every index, move in @moves {
    if shown.is_work(move.to)
        and every earlier in @moves[..index] { not shown.is_work(earlier.to) } {
      waited = move.on.day_number() - @moves[0].on.day_number()
      result is some(days) and days == @age(today) - waited
    }
  }

  claim if result is some(days) { 0 <= days <= @age(today) }

  start = try @moves.first_where(move => shown.is_work(move.to))
  @last_day(today) - start.on.day_number()
}

// The days that cards are compared by. A board with no work column can't tell work from waiting,
// so there every card counts from the day that it was added.
pub fn History.counted_days(self, shown: Layout, today: Date) -> Int? {
  if shown.has_work_column() { @days_in_progress(shown, today) } else { @age(today) }
}

pub fn History.days_on_tile(self, shown: Layout, today: Date) -> Int {
  @counted_days(shown, today) else @age(today)
}

// The number of the day on which the move at this index was made. Past the last move, it's the day
// that the age is counted to.
fn History.day_of(self, index: Size, today: Date) -> time.DayNumber {
  if index < @moves.size { @moves[index].on.day_number() } else { @last_day(today) }
}

// How long the card stayed where the move at this index took it.
pub fn History.days_after(self, index: Size, today: Date) -> Int {
  require index < @moves.size
  claim result >= 0

  @day_of(index + 1, today) - @day_of(index, today)
}

// Where the card was when the day with this number ended.
spec fn column_on(history: History, day: Int) -> ColumnId? {
  history.moves.last_where(move => move.on.day_number() <= day)?.to
}

// How many of the days from `first` up to `end` ended with the card in this column.
spec fn days_between(history: History, column: Int, first: Int, end: Int) -> Int {
  range_list(first, end).count(day => column_on(history, day) is some(there) and there == column)
}

// Each day of a card's age belongs to the column where the card was when that day ended.
pub spec fn days_spent(history: History, column: Int, today: Date) -> Int {
  added = history.moves[0].on.day_number()
  days_between(history, column, added, added + history.age(today))
}

pub spec fn has_visited(history: History, column: Int) -> Bool {
  history.moves.any(move => move.to == column)
}

// The days that the card has spent in each column that it has been in, over all of its visits, in
// the order of its first visits.
pub fn History.days_by_column(self, today: Date) -> Map<ColumnId, Int> {
  claim result.values().sum() == @age(today)
  claim every _, days in result { days >= 0 }
  claim every column: ColumnId { result.has(column) == has_visited(self, column) }
  claim every column: ColumnId {
    (result.get(column) else 0) == days_spent(self, column, today)
  }

  var days_in = Map<ColumnId, Int>()
  for index, move in @moves {
    invariant days_in.values().sum() == @day_of(index, today) - @day_of(0, today)
    invariant every _, days in days_in { days >= 0 }
    invariant every column: ColumnId {
      days_in.has(column) == @moves[..index].any(earlier => earlier.to == column)
    }

    invariant every column: ColumnId {
      (days_in.get(column) else 0)
        == days_between(self, column, @day_of(0, today), @day_of(index, today))
    }

    prove every column: ColumnId {
      days_between(self, column, @day_of(0, today), @day_of(index + 1, today))
        == days_between(self, column, @day_of(0, today), @day_of(index, today))
          + if column == move.to { @days_after(index, today) } else { 0 }
    } by {
      one_stay(self, index, column, @day_of(index + 1, today))
    }

    days_in.get_or_insert(move.to, 0) += @days_after(index, today)
  }

  days_in
}

// Until the next move, every day goes to the column of the move at this index, and to no other.
proof fn one_stay(history: History, index: Int, column: Int, end: Int) {
  require 0 <= index < history.moves.size

  spec added = history.moves[0].on.day_number()
  spec arrived = history.moves[index].on.day_number()

  require arrived <= end
  require if history.moves.get(index + 1) is some(next) { end <= next.on.day_number() }

  claim days_between(history, column, added, end)
    == days_between(history, column, added, arrived)
      + if column == history.moves[index].to { end - arrived } else { 0 }

  prove added <= arrived
  prove every later in index + 1..history.moves.size { end <= history.moves[later].on.day_number() }
  prove every day in arrived..end { column_on(history, day) == history.moves[index].to }
  prove days_between(history, column, arrived, end)
    == if column == history.moves[index].to { end - arrived } else { 0 }
}

// Whether the card was ready in this column when the day with this number ended.
spec fn was_ready_on(history: History, column: Int, day: Int) -> Bool {
  history.moves.last_where(move => move.on.day_number() <= day) is some(latest)
    and latest.to == column
    and latest.is_ready
}

spec fn ready_between(history: History, column: Int, first: Int, end: Int) -> Int {
  range_list(first, end).count(day => was_ready_on(history, column, day))
}

// How many of the card's days in this column ended with it ready.
pub fn History.ready_days(self, column: ColumnId, today: Date) -> Int {
  spec added = @moves[0].on.day_number()
  claim result == ready_between(self, column, added, added + @age(today))
  claim 0 <= result <= days_spent(self, column, today)

  var days = 0
  for index, move in @moves {
    invariant days == ready_between(self, column, added, @day_of(index, today))

    proof one_ready_stay(self, index, column, @day_of(index + 1, today))
    if move.is_ready and move.to == column { days += @days_after(index, today) }
  }

  days
}

// Until the next move, every day is a ready day or none is, as the move at this index says.
proof fn one_ready_stay(history: History, index: Int, column: Int, end: Int) {
  require 0 <= index < history.moves.size

  spec added = history.moves[0].on.day_number()
  spec move = history.moves[index]
  spec arrived = move.on.day_number()
  spec counts = move.is_ready and move.to == column

  require arrived <= end
  require if history.moves.get(index + 1) is some(next) { end <= next.on.day_number() }

  claim ready_between(history, column, added, end)
    == ready_between(history, column, added, arrived) + if counts { end - arrived } else { 0 }

  prove added <= arrived
  prove every later in index + 1..history.moves.size { end <= history.moves[later].on.day_number() }
  prove every day in arrived..end { was_ready_on(history, column, day) == counts }
  prove ready_between(history, column, arrived, end) == if counts { end - arrived } else { 0 }
}

// Whatever move or mark is made and then taken back, every later day's answers are as they'd have
// been without it. `slipped` may itself be what's left after other lines were taken back.
pub proof fn as_if_never_made(
  before: History,
  slip: Move,
  slipped: History,
  after: History,
  shown: Layout,
  column: ColumnId,
  today: Date,
) {
  require slipped.moves == before.moves + [slip], has_dropped_latest(slipped, after)
  claim after.moves == before.moves
  claim after.column() == before.column() and after.is_ready() == before.is_ready()
  claim after.age(today) == before.age(today)
  claim after.days_in_progress(shown, today) == before.days_in_progress(shown, today)
  claim after.days_by_column(today).get(column) == before.days_by_column(today).get(column)
  claim after.ready_days(column, today) == before.ready_days(column, today)
}
