// Draws the board as a grid of columns and lanes. Whatever doesn't fit scrolls with the cursor.
import extra/tui { Frame, Run, Style }
import ./board { Board }
import ./fit { cut }
import ./layout { Column, Layout }
import ./overview { Overview }
import ./tile { Shape, Tile }

// The positions of the selected column and lane, and of the card among those that are there.
pub data Cursor { column: Size = 0, lane: Size = 0, row: Size = 0 }

// A column or a lane that's on the screen: its position on the board, and the cells that it covers.
data Band { position: Size, start: Int, size: Int }

const min_column_width = 16
const muted = Style { dim: true }

pub fn draw(edit frame: Frame, board: Board, seen: Overview, cursor: Cursor) {
  columns = column_bands(board.layout.column_order.size, cursor.column, frame.columns)
  (lanes, shape) = lane_bands(seen, cursor.lane, max(frame.rows - 1, 0))

  // Arrows at the edges point to the columns and lanes that are off the screen. These are the ones
  // on the right, by row. Text has to end before them.
  var arrows = Map<Int, Text>()
  if columns[columns.size - 1].position + 1 < seen.cells.size { arrows[0] = "›" }
  if lanes[0].position > 0 { arrows[1] = "▲" }
  if lanes[lanes.size - 1].position + 1 < board.layout.lane_order.size {
    arrows[frame.rows - 1] = "▼"
  }

  for lane in lanes { frame.put(0, lane.start, "─".repeat(frame.columns), muted) }

  for column in columns {
    shown = board.layout.columns[board.layout.column_order[column.position]]
    frame.put_row(
      column.start + 1,
      0,
      heading(shown, seen.count_at(column.position), column.size - 2),
    )
    if column.start > 0 {
      for row in 0..frame.rows {
        is_rule = lanes.any(lane => lane.start == row)
        frame.put(column.start - 1, row, if is_rule { "┼" } else { "│" }, muted)
      }
    }
  }

  for lane in lanes {
    hidden = columns.map(column => {
      draw_cell(edit frame, board, seen, cursor, column, lane, shape, arrows)
    })

    label_lane(edit frame, board.layout, lane, columns, hidden, row_end(frame, arrows, lane.start))
  }

  if columns[0].position > 0 { frame.put(0, 0, "‹", Style {}) }
  for row, arrow in arrows { frame.put(frame.columns - 1, row, arrow, Style {}) }
}

fn row_end(frame: Frame, arrows: Map<Int, Text>, row: Int) -> Int {
  frame.columns - if arrows.has(row) { 1 } else { 0 }
}

// Returns the first of `shown` items out of `count`, with the selected one near their middle.
fn first_shown(count: Int, shown: Int, selected: Int) -> Int {
  max(min(selected - shown / 2, count - shown), 0)
}

// Shares the width equally, with a cell between each two columns for a line.
fn column_bands(count: Size, selected: Size, width: Size) -> List<Band> {
  shown = max(min(count, width / min_column_width), 1)
  first = first_shown(count, shown, selected)
  List.filled_by(shown, i => {
    start = i * (width + 1) / shown
    Band { position: first + i, start, size: (i + 1) * (width + 1) / shown - 1 - start }
  })
}

// Shares the rows below the headings among the lanes, each of which begins with a line. Work in
// progress gets room first, and then the first column. It also returns the shape of the tiles,
// which are tall unless that would hide work in progress.
fn lane_bands(seen: Overview, selected: Size, rows: Size) -> (List<Band>, Shape) {
  count = seen.cells[0].size
  shown = max(min(count, rows / 2), 1)
  first = first_shown(count, shown, selected)
  in_progress = List.filled_by(shown, i => {
    seen.cells[1..seen.cells.size - 1].map(column => column[first + i].size).max() else 0
  })

  tall_rows = shown + in_progress.sum(cards => Shape.tall.rows * max(cards, 1))
  shape = if tall_rows <= rows { Shape.tall } else { Shape.short }

  var slots = List.filled(shown, 1)
  for _ in shown..(rows - shown) / shape.rows {
    claims = List.filled_by(shown, i => {
      (slots[i] >= in_progress[i], slots[i] >= seen.cells[0][first + i].size, slots[i])
    })

    slots[claims.find_min_by(key => key) else panic("a lane is shown")] += 1
  }

  var bands = List<Band>(), start = 1
  for i, cards in slots {
    bands.push(Band { position: first + i, start, size: 1 + cards * shape.rows })
    start += 1 + cards * shape.rows
  }

  (bands, shape)
}

fn heading(column: Column, count: Int, width: Int) -> List<Run> {
  load = match column.limit {
    none => Run { text: " {count}", style: muted }
    some(limit) if count < limit => Run { text: " {count}/{limit}", style: Style { color: :green } }
    some(limit) if count == limit => Run {
      text: " {count}/{limit} full",
      style: Style { color: :yellow },
    }
    some(limit) => Run { text: " {count}/{limit} over", style: Style { color: :red, bold: true } }
  }

  // The name gives way to the load, unless that's too long to show in any case.
  name = cut(column.name, if load.text.size < width { width - load.text.size } else { width / 2 })
  [
    Run { text: name, style: Style { bold: true } },
    Run { ..load, text: cut(load.text, width - tui.display_width(name)) },
  ]
}

// Returns how many of the cell's cards there's no room for.
fn draw_cell(
  edit frame: Frame,
  board: Board,
  seen: Overview,
  cursor: Cursor,
  column: Band,
  lane: Band,
  shape: Shape,
  arrows: Map<Int, Text>,
) -> Int {
  cell = seen.cells[column.position][lane.position]
  has_cursor = cursor.column == column.position and cursor.lane == lane.position
  if has_cursor and cell.is_empty() {
    frame.put(column.start, lane.start + 1, " (empty)".pad_end(column.size), Style {
      reverse: true,
    })
  }

  shown = min((lane.size - 1) / shape.rows, cell.size)
  first = if has_cursor { first_shown(cell.size, shown, cursor.row) } else { 0 }
  for i in 0..shown {
    index = cell[first + i]
    top = lane.start + 1 + i * shape.rows
    is_selected = has_cursor and cursor.row == first + i
    tile = Tile.new(board.cards[index], seen, seen.suggestion?.index == index, is_selected)
    details_end = min(column.size, row_end(frame, arrows, top + shape.rows - 1) - column.start)
    frame.put_frame(column.start, top, tile.draw(shape, column.size, details_end))
  }

  cell.size - shown
}

// A lane's line has its name, and says how many cards are scrolled out of sight in each column.
fn label_lane(
  edit frame: Frame,
  shown: Layout,
  lane: Band,
  columns: [Band],
  hidden: [Int],
  end: Int,
) {
  title = cut(shown.lanes[shown.lane_order[lane.position]], end - 1)
  frame.put(0, lane.start, " {title} ", Style { color: :cyan, bold: true })
  var free = tui.display_width(title) + 2
  for i, column in columns {
    if hidden[i] == 0 { continue }
    var count = "+{hidden[i]}"
    at = max(column.start + column.size - 2 - count.size, free)

    // A count that's pushed out of its column mustn't pass for the next one's.
    if at + count.size > column.start + column.size {
      count += " in {cut(shown.columns[shown.column_order[column.position]].name, column.size)}"
    }

    frame.put(at - 1, lane.start, " {cut(count, end - at)} ", Style { bold: true })
    free = at + tui.display_width(count) + 1
  }
}
