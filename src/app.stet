// The state of the interface, and what the user can do to it.
import io
import json
import time { Date }
import zone { Zone }
import ./board { Board, Card, CardId }
import ./board_file { BoardFile, ChangedAgain, HalfKept, Replaced, Unconfirmed }
import ./change { CardChange, Change }
import ./grid { Cursor }
import ./history { History }
import ./layout { Column, ColumnId, LaneId, Name }
import ./overview { Overview, cell_of }
import ./refusal { Refusal }
import ./report
import ./wrong_clock { FarDate }

// What's open over the page. It holds ids and not positions, since a teammate's change may arrive
// while it's open.
pub type Dialog =
  | new_card(lane: LaneId, is_urgent: Bool)
  | retitle(CardId, from: Name)
  | move(CardId, from: ColumnId, choices: List<Destination>)
  | reopen(CardId, to: ColumnId)
  | take_back(CardId, seen: History, line: Text)
  | confirm_date(FarDate, Change)
  | delete(seen: Card)
  | history(CardId)
  | report
  | help
  | new_column(after: ColumnId)
  | rename_column(ColumnId, from: Name)
  | limit(ColumnId, from: Column)
  | remove_column(ColumnId, seen: Name)
  | new_lane(after: LaneId)
  | rename_lane(LaneId, from: Name)
  | remove_lane(LaneId, seen: Name)

pub data Destination { id: ColumnId, name: Text }

// Why a change didn't go through. It's outdated if a teammate has changed what it was about.
data Setback { message: Text, is_outdated: Bool }

// Whether the dialog closes though its change didn't go through. Most stay, with what was typed, so
// that the user can try again.
fn Dialog.closes_after(self, setback: Setback) -> Bool {
  match self {
    // Its line may no longer be the latest, and the next z has to ask about the one that is.
    :take_back(_, _, _) => true
    // It shows what's no longer there, so the next x has to ask afresh.
    :delete(_) | :remove_column(_, _) | :remove_lane(_, _) => setback.is_outdated
    else => false
  }
}

pub type App {
  file: BoardFile,
  zone: Frozen<Zone>,
  pub readonly seen: Frozen<Overview>,
  pub readonly cursor: Cursor = Cursor {},
  pub is_in_setup: Bool = false,
  // The selected rows of the setup page's lists.
  pub setup_column: Size = 0,
  pub setup_lane: Size = 0,
  pub readonly dialog: Dialog? = none,
  // The text in the dialog's field.
  pub typed: Text = "",
  // The selected row of the dialog's list.
  pub choice: Size = 0,
  // Why the last key did nothing.
  pub warning: Text? = none,
  // Where the last key set a board aside.
  pub notice: Text? = none,
  // Why the screen may be behind the file.
  pub readonly file_problem: Text? = none,
  // Where the board was set aside on the way out.
  pub readonly left_in: Path? = none,
}

pub fn App.new(take file: BoardFile, take zone: Zone) -> App {
  seen = Frozen.of(Overview.new(file.board(), today_in(zone)))
  App { file, zone: Frozen.of(zone), seen }
}

fn today_in(zone: Zone) -> Date { zone.to_local(Clock.now()).date }

pub fn App.board(self) -> read Board { @file.board() }

// ## The cursor

pub fn App.selected(self) -> read Card? {
  index = try @seen.cells[@cursor.column][@cursor.lane].get(@cursor.row)
  @board().cards[index]
}

// Moves the cursor as near to this place as the board allows.
fn App.go_near(edit self, column: Int, lane: Int, row: Int) {
  near_column = column.clamp(0, @seen.cells.size - 1)
  near_lane = lane.clamp(0, @seen.cells[near_column].size - 1)
  last_row = max(@seen.cells[near_column][near_lane].size - 1, 0)
  @cursor = Cursor { column: near_column, lane: near_lane, row: row.clamp(0, last_row) }
}

fn App.go_to_card(edit self, index: Size) {
  (column, lane) = cell_of(@board(), @board().cards[index])
  row = @seen.cells[column][lane].find(index) else panic("every card is in its cell")
  @cursor = Cursor { column, lane, row }
}

pub fn App.step_across(edit self, step: Int) {
  @go_near(@cursor.column + step, @cursor.lane, @cursor.row)
}

// Goes through a cell's cards, and then on to the next lane.
pub fn App.step_down(edit self, step: Int) {
  lanes = @seen.cells[@cursor.column]
  if 0 <= @cursor.row + step < lanes[@cursor.lane].size {
    @cursor.row += step
  } else if lanes.get(@cursor.lane + step) is some(cell) {
    @go_near(@cursor.column, @cursor.lane + step, if step > 0 { 0 } else { cell.size })
  }
}

// ## Keeping up with the file

// What's selected on both pages, by id, since a change may put it in another position.
data Selection {
  card: CardId?,
  column: ColumnId,
  lane: LaneId,
  setup_column: ColumnId?,
  setup_lane: LaneId?,
}

fn App.selection(self) -> Selection {
  shown = @board().layout
  Selection {
    card: @selected()?.id,
    column: shown.column_order[@cursor.column],
    lane: shown.lane_order[@cursor.lane],
    setup_column: shown.column_order.get(@setup_column),
    setup_lane: shown.lane_order.get(@setup_lane),
  }
}

// Catches up with teammates' changes, and with the date.
pub fn App.refresh(edit self) {
  selected = @selection()
  @file_problem = none
  @file.refresh() catch e {
    @file_problem = match e {
      io.Error { reason: :missing, .. } =>
        "The board's file has gone. Make a change before you quit, to save it again."
      Replaced(_) => "The file now holds a board that didn't grow from this one."
      else => "Can't read the board: {e}"
    }
  }

  @look_again(selected)
}

// Each selection stays with its card, column or lane, or where it was if that has gone.
fn App.look_again(edit self, selected: Selection) {
  @seen = Frozen.of(Overview.new(@board(), today_in(@zone.value)))
  (columns, lanes) = (@board().layout.column_order, @board().layout.lane_order)
  @setup_column = position_of(selected.setup_column, columns) else @setup_column
  @setup_lane = position_of(selected.setup_lane, lanes) else @setup_lane
  if selected.card is some(id) and @board().find(id) is some(index) { return @go_to_card(index) }
  @go_near(
    columns.find(selected.column) else @cursor.column,
    lanes.find(selected.lane) else @cursor.lane,
    @cursor.row,
  )
}

fn position_of(id: Size?, order: [Size]) -> Size? { order.find(try id) }

// ## Making a change

// Saves the change and closes any dialog, or else sets `warning` or asks about the date.
pub fn App.submit(edit self, wanted: Change, confirmed: FarDate? = none) {
  selected = @selection()
  @save(wanted, confirmed) catch e {
    match e {
      FarDate(far) => @open(:confirm_date(far, wanted))
      Setback(setback) => {
        @warning = setback.message
        if @dialog is some(dialog) and dialog.closes_after(setback) { @close() }
      }
    }

    // The reason may be a change that the screen doesn't show yet.
    return @refresh()
  }

  @close()
  @file_problem = none
  @look_again(selected)
  @select_added(wanted)
}

// Like `BoardFile.apply`, with its failures put in the user's words.
fn App.save(edit self, wanted: Change, confirmed: FarDate?) fails FarDate | Setback {
  @file.apply(wanted, today_in(@zone.value), confirmed) catch e {
    message = match e {
      FarDate(far) => fail far
      Refusal(refusal) => refusal.message()
      io.Error(problem) => "Not saved: {problem}"
      Replaced(_) => "Not saved, since the file now holds a different board."
      Unconfirmed(save) => "May not be saved, so look before you try again: {save.problem}"
      json.Error(problem) => "Not saved, since the file is damaged: {problem}"
    }

    fail Setback { message, is_outdated: e is Refusal(:outdated) }
  }
}

// Whatever was just added is what the user will want to work on.
fn App.select_added(edit self, made: Change) {
  shown = @board().layout
  match made {
    :add_card(_, _, _) => @go_to_card(@board().cards.size - 1)
    :layout(:add_column(_, _)) => {
      @setup_column =
        shown.column_order.find(ColumnId(shown.columns.size - 1)) else panic("it was just added")
    }
    :layout(:add_lane(_, _)) => {
      @setup_lane =
        shown.lane_order.find(LaneId(shown.lanes.size - 1)) else panic("it was just added")
    }
    else => {}
  }
}

// ## A file that was replaced

pub type Keep = mine | files

// The number of cards on the file's board, if the user has to choose between that and their own.
pub fn App.rival_cards(self) -> Size? { @file.rival?.board.cards.size }

pub fn App.keep(edit self, wanted: Keep) {
  selected = @selection()
  @notice = match wanted {
    :mine => "The file's board is set aside as\n{@file.keep_mine()}"
    :files => "Your board is set aside as\n{@file.take_rival()}"
  } catch e {
    @warning = match e {
      ChangedAgain(_) => "The file has changed again. Take another look."
      io.Error(problem) => not_set_aside(problem)
      HalfKept(half) => {
        @notice = "The file's board is set aside as\n{half.aside}"
        "Yours may not be saved: {half.problem}"
      }
    }

    return @refresh()
  }

  @file_problem = none
  @look_again(selected)
}

// Returns true if the program can end without losing the board, or else sets `warning`.
pub fn App.leave(edit self) -> Bool {
  selected = @selection()
  @left_in = @file.leave() catch problem {
    @warning = not_set_aside(problem)
    @refresh()
    return false
  }

  @look_again(selected)
  true
}

fn not_set_aside(problem: io.Error) -> Text { "Not saved: can't set the board aside: {problem}" }

// ## Dialogs

pub fn App.open(edit self, dialog: Dialog, typed: Str = "") {
  @dialog = dialog
  @typed = typed
  @choice = 0
}

pub fn App.close(edit self) { @dialog = none }

// ## Cards

pub fn App.begin_card(edit self, is_urgent: Bool) {
  @open(:new_card(@board().layout.lane_order[@cursor.lane], is_urgent))
}

// The list doesn't change while it's open, so the row that's chosen can't come to mean another
// column.
pub fn App.begin_move(edit self, card: Card) {
  shown = @board().layout
  others = shown.column_order.filter(id => id != card.column())
  choices = others.map(id => Destination { id, name: shown.columns[id].name })
  @open(:move(card.id, card.column(), choices))
}

pub fn App.begin_take_back(edit self, card: Card) {
  if card.history.previous() is none {
    @warning = Refusal.only_added.message()
    return
  }

  moves = card.history.moves
  line = report.history_line(moves, moves.size - 1, @board().layout)
  @open(:take_back(card.id, card.history, line))
}

pub fn App.change_selected(edit self, wanted: CardChange) {
  card = @selected() else return
  @submit(:card(card.id, wanted))
}

// Reopening a card changes its age, so a slip of the finger mustn't do it.
pub fn App.carry(edit self, id: CardId, from: ColumnId, to: ColumnId) {
  if from == layout.done { @open(:reopen(id, to)) } else { @submit(:card(id, :move(from, to))) }
}

pub fn App.carry_across(edit self, step: Int) {
  card = @selected() else return
  to = @board().layout.column_order.get(@cursor.column + step) else return
  @carry(card.id, card.column(), to)
}

pub fn App.carry_down(edit self, step: Int) {
  card = @selected() else return
  to = @board().layout.lane_order.get(@cursor.lane + step) else return
  @change_selected(:set_lane(card.lane, to))
}

// Takes the suggestion, which is the card that the arrow points to.
pub fn App.pull_suggested(edit self) {
  pull = @seen.suggestion else return
  @go_to_card(pull.index)
  order = @board().layout.column_order
  @change_selected(:pull(order[pull.position - 1], order[pull.position]))
}
