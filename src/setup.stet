// The page for setting up columns, limits and lanes.
import extra/term_ui as ui
import extra/tui { Style }
import ./app { App }
import ./direction { Direction, step_in_list }
import ./layout

pub fn show(edit app: App) {
  ui.row(height: :fill, () => {
    ui.panel("Columns, from left to right", width: :fill, () => columns(edit app))
    ui.panel("Lanes, from top to bottom", width: :fill, () => lanes(edit app))
  })

  ui.label("Tab switches lists. J and K, or Shift and an arrow, change the order.", style: Style {
    dim: true,
  })

  if ui.is_pressed(:escape, help: "back") or ui.is_pressed(:char('q')) { app.is_in_setup = false }
}

fn columns(edit app: App) {
  shown = copy app.board().layout
  order = shown.column_order
  app.setup_column = ui.list("columns", order.size, app.setup_column, row => {
    column = shown.columns[order[row]]
    ui.row(() => {
      ui.label(column.name, width: :fill)
      if column.is_work { ui.label(" work  ", style: Style { color: :cyan }) }
      ui.label(match column.limit {
        some(limit) => "limit {limit}"
        none => if order[row] == layout.done { "finished cards" } else { "no limit" }
      })
    })
  })

  id = order[app.setup_column]
  column = shown.columns[id]
  if ui.is_pressed(:char('a'), help: "add") { app.open(:new_column(id)) }
  if ui.is_pressed(:char('e'), help: "rename") {
    app.open(:rename_column(id, column.name), column.name)
  }

  if ui.is_pressed(:char('l'), help: "limit") { app.open(:limit(id, column)) }
  if ui.is_pressed(:char('w'), help: "work") {
    app.submit(:layout(:set_work(id, not column.is_work)))
  }

  if ui.is_pressed(:char('x'), help: "remove") { app.open(:remove_column(id, column.name)) }
  app.setup_column = step_in_list(app.setup_column, order.size)
  if carried_pair(order, app.setup_column) is some((left, right)) {
    app.submit(:layout(:swap_columns(left, right)))
  }
}

fn lanes(edit app: App) {
  shown = copy app.board().layout
  order = shown.lane_order
  app.setup_lane =
    ui.list("lanes", order.size, app.setup_lane, row => ui.label(shown.lanes[order[row]]))

  id = order[app.setup_lane]
  name = shown.lanes[id]
  if ui.is_pressed(:char('a'), help: "add") { app.open(:new_lane(id)) }
  if ui.is_pressed(:char('e'), help: "rename") { app.open(:rename_lane(id, name), name) }
  if ui.is_pressed(:char('x'), help: "remove") { app.open(:remove_lane(id, name)) }
  app.setup_lane = step_in_list(app.setup_lane, order.size)
  if carried_pair(order, app.setup_lane) is some((upper, lower)) {
    app.submit(:layout(:swap_lanes(upper, lower)))
  }
}

// Returns the two neighbors to swap, if a key carries the selected row along, as on the board.
fn carried_pair(order: [Size], row: Size) -> (Size, Size)? {
  if row > 0 and Direction.up.is_carried() { return (order[row - 1], order[row]) }
  if row + 1 < order.size and Direction.down.is_carried() { return (order[row], order[row + 1]) }
  none
}
