// Reports the time spent in each column, for the whole board and for one card.
import time { Date }
import extra/term_ui as ui
import extra/tui { Style }
import ./aging
import ./board { Board, Card }
import ./history { Move, days_spent, has_visited }
import ./layout { ColumnId, Layout, done }
import ./overview { Overview }

// How many cards have been in a column, and their days there in all.
data ColumnTime { cards: Int = 0, days: Int = 0 }

// The result is indexed by ColumnId.
fn time_by_column(board: Board, today: Date) -> List<ColumnTime> {
  // Each day of each card is counted once.
  claim result.sum(total => total.days) == board.cards.sum(card => card.history.age(today))

  // It's counted in the column where it was spent, and an average is over the cards that were
  // there.
  claim result.size == board.layout.columns.size
  claim every column, total in result {
    total.days == board.cards.sum(card => days_spent(card.history, column, today))
      and total.cards == board.cards.count(card => has_visited(card.history, column))
  }

  var totals = List.filled(board.layout.columns.size, ColumnTime {})
  for index, card in board.cards {
    invariant every column, total in totals {
      total.days == board.cards[..index].sum(earlier => days_spent(earlier.history, column, today))
    }

    invariant every column, total in totals {
      total.cards == board.cards[..index].count(earlier => has_visited(earlier.history, column))
    }

    add_card(edit totals, card.history.days_by_column(today))
  }

  totals
}

fn add_card(edit totals: List<ColumnTime>, days_in: Map<ColumnId, Int>) {
  claim totals.sum(total => total.days)
    == (old totals).sum(total => total.days) + days_in.values().sum()
  claim totals.size == (old totals).size
  claim every column, total in totals {
    was = (old totals)[column]
    total.days == was.days + (days_in.get(column) else 0)
      and total.cards == was.cards + if days_in.has(column) { 1 } else { 0 }
  }

  for column, days in days_in {
    invariant every id, total in totals {
      was = (old totals)[id]
      if days_in.get(id) is some(added) and not _rest.has(id) {
        total.days == was.days + added and total.cards == was.cards + 1
      } else {
        total == was
      }
    }

    totals[column] = ColumnTime {
      cards: totals[column].cards + 1,
      days: totals[column].days + days,
    }
  }
}

fn ready_days(board: Board, column: ColumnId, today: Date) -> Int {
  claim 0 <= result <= board.cards.sum(card => days_spent(card.history, column, today))

  board.cards.sum(card => card.history.ready_days(column, today))
}

const heading = Style { bold: true }

pub fn show_board(board: Board, seen: Overview) {
  totals = time_by_column(board, seen.today)
  all_days = totals.sum(total => total.days)
  ready = List.filled_by(totals.size, id => ready_days(board, id, seen.today))
  row(
    "Column",
    ["Cards", "Days", "Ready", "Average"],
    heading,
    () => ui.label("Share", style: heading),
  )

  // Done and removed columns have a row only if cards have waited there, as a reopened one has.
  order = board.layout.column_order
  removed = List.filled_by(totals.size, id => ColumnId(id)).filter(id => not order.has(id))
  for id in order + removed {
    total = totals[id]
    if total.days == 0 and (id == done or removed.has(id)) { continue }
    average = if total.cards == 0 { "-" } else { (F64(total.days) / F64(total.cards)).to_fixed(1) }
    row(
      column_label(board.layout, id),
      ["{total.cards}", "{total.days}", "{ready[id]}", average],
      Style {},
      () => share(total.days, all_days),
    )
  }

  row("All", ["{board.cards.size}", "{all_days}", "{ready.sum()}"], heading, () => {})
  ui.separator()
  show_finished(board, seen)
}

fn show_finished(board: Board, seen: Overview) {
  age = aging.usual_age(board.cards, seen.today)
    else return ui.text("No card is finished yet, so none counts as old.")
  ui.text("Finished: {board.count_in(done)}, most of them in {or_less(age)}.")

  // The count of old cards follows the line that they're judged by.
  old_cards = board.cards.count(card => seen.is_old(card))
  started = started_line(board, seen.today)
  if board.layout.has_work_column() {
    show_old_by_progress(old_cards, started)
  } else {
    show_old_by_age(old_cards, started)
  }
}

fn show_old_by_progress(old_cards: Int, started: Str?) {
  line = started else return ui.text("No started card is finished yet, so none counts as old.")
  ui.text(line)
  ui.text("Unfinished and in progress for longer, so old: {old_cards}.")
}

// Cards may still have been started, in a work column that has since been removed.
fn show_old_by_age(old_cards: Int, started: Str?) {
  ui.text("Unfinished and older than that: {old_cards}.")
  if started is some(line) { ui.text(line) }
}

// Returns none if no started card is finished.
fn started_line(board: Board, today: Date) -> Text? {
  days = try aging.usual_progress(board.cards, board.layout, today)
  count = aging.days_taken(board.cards, board.layout, today).size
  "Started and finished: {count}, most with {or_less(days)} in progress."
}

fn or_less(days: Int) -> Text { "{days.with_noun("day", "days")} or less" }

// The moves come last, since a long list of them runs off the screen.
pub fn show_card(card: Card, shown: Layout, today: Date) {
  ui.text(card.title, style: heading)
  ui.separator()
  age = card.history.age(today)
  for id, days in card.history.days_by_column(today) {
    if id == done and days == 0 { continue }
    ready = "{card.history.ready_days(id, today)}d ready".pad_start(12)
    row(column_label(shown, id), ["{days}d", ready], Style {}, () => share(days, age))
  }

  row("Age", ["{age}d"], heading, () => {})
  if card.history.days_in_progress(shown, today) is some(days) {
    row("In progress", ["{days}d"], heading, () => {})
  }

  ui.separator()
  moves = card.history.moves
  for index in 0..moves.size { ui.label(history_line(moves, index, shown)) }
}

pub fn history_line(moves: [Move], index: Size, shown: Layout) -> Text {
  "{moves[index].on}  {verb(moves, index)} {column_label(shown, moves[index].to)}"
}

fn verb(moves: [Move], index: Size) -> Text {
  if index == 0 { return "added to" }
  if moves[index].to != moves[index - 1].to { return "moved to" }
  if moves[index].is_ready { "marked ready in" } else { "no longer ready in" }
}

fn column_label(shown: Layout, id: ColumnId) -> Text {
  name = shown.columns[id].name
  if shown.column_order.has(id) { name } else { "{name} (removed)" }
}

fn row(name: Str, numbers: [Text], style: Style, rest: fn()) {
  ui.row(gap: 2, () => {
    ui.label(name, style: style, width: :fixed(20))
    for number in numbers {
      ui.label(number, style: style, align: :right, width: :fixed(max(7, number.size)))
    }

    rest()
  })
}

fn share(days: Int, all_days: Int) {
  if all_days > 0 {
    ui.progress_bar(days, all_days, style: Style { color: :cyan })
  }
}
