// What the screen shows, and what each key does.
import extra/term_ui as ui
import extra/tui { Style }
import ./app { App }
import ./board { Board, Card }
import ./dialogs { warning_style }
import ./direction { Direction }
import ./flags
import ./grid
import ./overview { Overview }
import ./setup

const refresh_interval = 1s

// This runs again after every key or timer, so change the state only inside a handler, such as
// `if ui.is_pressed(…)` or `if ui.every(…)`.
pub fn show(edit app: App) {
  // A warning or a notice stays until the next key.
  ui.intercept_keys(_ => {
    app.warning = none
    app.notice = none
    false
  })

  if ui.every("refresh", refresh_interval) { app.refresh() }

  // These come first, since q means something else on the setup page.
  if question(app) is not none { question_keys(edit app) }
  if app.is_in_setup { setup.show(edit app) } else { board_page(edit app) }
  status_line(app)
  if app.notice is some(notice) { ui.text(notice, style: Style { bold: true }) }
  if question(app) is some(choices) {
    ui.panel(
      "Which board do you want to keep?",
      border_style: warning_style,
      () => ui.text(choices),
    )
  }

  ui.key_help()
  if app.dialog is some(dialog) { dialogs.show(edit app, dialog) }
}

// This waits for a dialog to close, and isn't one itself, so the user can look over their board
// before they answer, and a title that they were about to type can't answer for them.
fn question(app: App) -> Text? {
  if app.dialog is not none { return none }
  theirs = (try app.rival_cards()).with_noun("card", "cards")
  mine = app.board().cards.size.with_noun("card", "cards")
  """
    1  Keep mine, with {mine}, and set the file's aside
    2  Take the file's, with {theirs}, and set mine aside
    q  Set mine aside and quit
    """
}

fn question_keys(edit app: App) {
  if ui.is_pressed(:char('1')) { app.keep(:mine) }
  if ui.is_pressed(:char('2')) { app.keep(:files) }
  if ui.is_pressed(:char('q')) { quit(edit app) }
}

fn quit(edit app: App) {
  if app.leave() { ui.quit() }
}

fn board_page(edit app: App) {
  ui.canvas((edit frame) => grid.draw(edit frame, app.board(), app.seen.value, app.cursor))
  ui.separator()
  selection_line(app)
  board_keys(edit app)
}

// A card on the board may have room for only the start of its title.
fn selection_line(app: App) {
  card = app.selected() else return ui.label("")
  ui.row(gap: 2, () => {
    ui.label("#{card.id} {card.title}", width: :fill)
    for flag in flags.of(card, app.seen.value) {
      ui.label(flags.explain(flag, app.seen.value), style: Style { color: flag.color, bold: true })
    }
  })
}

fn status_line(app: App) {
  // A dialog shows its own warnings.
  warning = if app.dialog is none { app.warning } else { none }
  if (warning else app.file_problem) is some(problem) {
    return ui.label(problem, style: warning_style)
  }

  ui.label(advice(app.board(), app.seen.value), style: Style { color: :green })
}

fn advice(board: Board, seen: Overview) -> Text {
  if seen.suggestion is some(pull) {
    card = board.cards[pull.index]
    to = board.layout.columns[board.layout.column_order[pull.position]]
    return "Pull next, into {to.name}: #{card.id} {card.title}"
  }

  if seen.waits_for_mark {
    return "Nothing to pull until a card is ready. Press d on one whose work is done."
  }

  if board.cards.all(card => card.history.is_finished()) {
    return "Nothing to pull. Press n to add a card."
  }

  "Nothing to pull: every card is blocked, or waits for a full column."
}

fn board_keys(edit app: App) {
  for way in Direction.all {
    if way.is_stepped() {
      if way.columns != 0 { app.step_across(way.columns) } else { app.step_down(way.rows) }
    }

    if way.is_carried() {
      if way.columns != 0 { app.carry_across(way.columns) } else { app.carry_down(way.rows) }
    }
  }

  if ui.is_pressed(:char('n'), help: "new") { app.begin_card(false) }
  if ui.is_pressed(:char('N')) { app.begin_card(true) }
  if app.seen.suggestion is not none and ui.is_pressed(:char('p'), help: "pull") {
    app.pull_suggested()
  }

  if app.selected() is some(card) { card_keys(edit app, card) }
  if ui.is_pressed(:char('r'), help: "report") { app.open(:report) }
  if ui.is_pressed(:char('s'), help: "setup") { app.is_in_setup = true }
  if ui.is_pressed(:char('?'), help: "keys") { app.open(:help) }
  if ui.is_pressed(:char('q'), help: "quit") { quit(edit app) }
}

fn card_keys(edit app: App, card: Card) {
  if ui.is_pressed(:char('m'), help: "move") { app.begin_move(card) }
  if ui.is_pressed(:char('b'), help: "block") {
    app.change_selected(:set_blocked(not card.is_blocked))
  }

  if ui.is_pressed(:char('u'), help: "urgent") {
    app.change_selected(:set_urgent(not card.is_urgent))
  }

  if ui.is_pressed(:char('d')) {
    app.change_selected(:set_ready(card.column(), not card.history.is_ready()))
  }

  if ui.is_pressed(:char('z')) { app.begin_take_back(card) }
  if ui.is_pressed(:enter) { app.open(:history(card.id)) }
  if ui.is_pressed(:char('e')) { app.open(:retitle(card.id, card.title), card.title) }
  if ui.is_pressed(:char('x')) { app.open(:delete(card)) }
}
