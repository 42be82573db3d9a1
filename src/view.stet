// What the screen shows, and what each key does.
import extra/term_ui as ui
import extra/tui { Key, Style }
import ./app { App }
import ./dialogs { warning_style }
import ./grid

const refresh_interval = 1s

// This runs again after every key or timer, so change the state only inside a handler, such as
// `if ui.is_pressed(…)` or `if ui.every(…)`.
pub fn show(edit app: App) {
  // A warning stays until the next key.
  ui.intercept_keys(_ => {
    app.warning = none
    false
  })

  if ui.every("refresh", refresh_interval) { app.refresh() }

  ui.canvas((edit frame) => grid.draw(edit frame, app.board(), app.seen.value, app.cursor))
  status_line(app)
  board_keys(edit app)
  ui.key_help()
  if app.dialog is some(dialog) { dialogs.show(edit app, dialog) }
}

fn status_line(app: App) {
  // A dialog shows its own warnings.
  warning = if app.dialog is none { app.warning } else { none }
  if (warning else app.file_problem) is some(problem) {
    return ui.label(problem, style: warning_style)
  }

  ui.label("")
}

// An arrow or its letter moves the cursor, and with Shift it carries the card along.
table Direction | arrow: Key | letter: Char | capital: Char | columns: Int | rows: Int {
  left          | :left      | 'h'          | 'H'           | -1           | 0
  down          | :down      | 'j'          | 'J'           | 0            | 1
  up            | :up        | 'k'          | 'K'           | 0            | -1
  right         | :right     | 'l'          | 'L'           | 1            | 0
}

fn board_keys(edit app: App) {
  for way in Direction.all {
    if ui.is_pressed(way.arrow) or ui.is_pressed(:char(way.letter)) {
      if way.columns != 0 { app.step_across(way.columns) } else { app.step_down(way.rows) }
    }

    if ui.is_pressed(way.arrow, mods: :shift) or ui.is_pressed(:char(way.capital)) {
      if way.columns != 0 { app.carry_across(way.columns) } else { app.carry_down(way.rows) }
    }
  }

  if ui.is_pressed(:char('n'), help: "new") { app.begin_card(false) }
  if ui.is_pressed(:char('N')) { app.begin_card(true) }
  if ui.is_pressed(:char('q'), help: "quit") { ui.quit() }
}
