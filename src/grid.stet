// Draws the board as a grid of columns and lanes. Whatever doesn't fit scrolls with the cursor.
import extra/tui { Frame, Run, Style }
import ./board { Board }
import ./fit { cut }
import ./layout { Column }
import ./overview { Overview }
import ./tile { Shape, Tile }

// The positions of the selected column and lane, and of the card among those that are there.
pub data Cursor { column: Size = 0, lane: Size = 0, row: Size = 0 }

// A column or a lane that's on the screen: its position on the board, and the cells that it covers.
data Band { position: Size, start: Int, size: Int }

// A board as it's laid out for one frame.
data Grid {
  board: read Board,
  seen: read Overview,
  cursor: Cursor,
  width: Size,
  height: Size,
  columns: List<Band>,
  lanes: List<Band>,
  shape: Shape,
}

const min_column_width = 16
const muted = Style { dim: true }

pub fn draw(edit frame: Frame, board: Board, seen: Overview, cursor: Cursor) {
  (width, height) = (frame.columns, frame.rows)
  columns = column_bands(board.layout.column_order.size, cursor.column, width)
  (lanes, shape) = lane_bands(seen, cursor.lane, max(height - 1, 0))
  grid = Grid { board, seen, cursor, width, height, columns, lanes, shape }

  grid.draw_headings_and_lines(edit frame)
  for lane in grid.lanes {
    hidden = grid.columns.map(column => grid.draw_cell(edit frame, column, lane))
    grid.label_lane(edit frame, lane, hidden)
  }

  grid.draw_arrows(edit frame)
}

// ## Sharing out the room

// Returns the first of `visible` items out of `count`, with the selected one near their middle.
fn first_visible(count: Int, visible: Int, selected: Int) -> Int {
  max(min(selected - visible / 2, count - visible), 0)
}

// Shares the width equally, with a cell between each two columns for a line.
fn column_bands(count: Size, selected: Size, width: Size) -> List<Band> {
  visible = max(min(count, width / min_column_width), 1)
  first = first_visible(count, visible, selected)
  List.filled_by(visible, i => {
    start = i * (width + 1) / visible
    Band { position: first + i, start, size: (i + 1) * (width + 1) / visible - 1 - start }
  })
}

// How many tiles a lane has room for, and how many it would need.
data Share {
  position: Size,
  tiles: Int = 1,
  // The cards in its fullest cell, between the first column and the last.
  in_progress: Int,
  in_first_column: Int,
}

fn Share.new(seen: Overview, position: Size) -> Share {
  middle = seen.cells[1..seen.cells.size - 1]
  in_progress = middle.map(column => column[position].size).max() else 0
  Share { position, in_progress, in_first_column: seen.cells[0][position].size }
}

// The lane with the lowest gets the next tile. That's one that hides work in progress, or else one
// that hides cards in the first column, and of those the smallest.
fn Share.rank(self) -> (Bool, Bool, Int) {
  (@tiles >= @in_progress, @tiles >= @in_first_column, @tiles)
}

// A lane begins with a line, and its tiles are below that.
fn lane_height(tiles: Int, shape: Shape) -> Int { 1 + tiles * shape.rows }

// Shares the rows below the headings among the lanes. It also returns the shape of the tiles, which
// are tall unless that would hide work in progress.
fn lane_bands(seen: Overview, selected: Size, rows: Size) -> (List<Band>, Shape) {
  count = seen.cells[0].size
  visible = max(min(count, rows / lane_height(1, :short)), 1)
  first = first_visible(count, visible, selected)
  var shares = List.filled_by(visible, i => Share.new(seen, first + i))

  rows_if_tall = shares.sum(share => lane_height(max(share.in_progress, 1), :tall))
  shape = if rows_if_tall <= rows { Shape.tall } else { Shape.short }
  spare_rows = rows - visible * lane_height(1, shape)
  for _ in 0..spare_rows / shape.rows {
    neediest = shares.find_min_by(share => share.rank()) else panic("a lane is visible")
    shares[neediest].tiles += 1
  }

  var bands = List<Band>(), start = 1
  for share in shares {
    size = lane_height(share.tiles, shape)
    bands.push(Band { position: share.position, start, size })
    start += size
  }

  (bands, shape)
}

// ## Arrows to the columns and lanes that are off the screen

fn Grid.right_arrow(self, row: Int) -> Str? {
  last_column = @columns[@columns.size - 1].position
  last_lane = @lanes[@lanes.size - 1].position
  if row == @height - 1 and last_lane + 1 < @board.layout.lane_order.size { return "▼" }
  if row == 1 and @lanes[0].position > 0 { return "▲" }
  if row == 0 and last_column + 1 < @board.layout.column_order.size { return "›" }
  none
}

// Where a row's text has to end, so that no arrow covers it.
fn Grid.row_end(self, row: Int) -> Int {
  if @right_arrow(row) is none { @width } else { @width - 1 }
}

fn Grid.draw_arrows(self, edit frame: Frame) {
  if @columns[0].position > 0 { frame.put(0, 0, "‹", Style {}) }
  for row in 0..@height {
    if @right_arrow(row) is some(arrow) { frame.put(@width - 1, row, arrow, Style {}) }
  }
}

// ## Headings, cells and lanes

fn Grid.column_at(self, band: Band) -> read Column {
  @board.layout.columns[@board.layout.column_order[band.position]]
}

fn Grid.draw_headings_and_lines(self, edit frame: Frame) {
  for lane in @lanes { frame.put(0, lane.start, "─".repeat(@width), muted) }

  for column in @columns {
    count = @seen.count_at(column.position)
    frame.put_row(column.start + 1, 0, heading(@column_at(column), count, column.size - 2))
    if column.start == 0 { continue }
    for row in 0..@height {
      is_crossing = @lanes.any(lane => lane.start == row)
      frame.put(column.start - 1, row, if is_crossing { "┼" } else { "│" }, muted)
    }
  }
}

fn heading(column: Column, count: Int, width: Int) -> List<Run> {
  load = match column.limit {
    none => Run { text: " {count}", style: muted }
    some(limit) if count < limit => Run { text: " {count}/{limit}", style: Style { color: :green } }
    some(limit) if count == limit => Run {
      text: " {count}/{limit} full",
      style: Style { color: :yellow },
    }
    some(limit) => Run { text: " {count}/{limit} over", style: Style { color: :red, bold: true } }
  }

  // The name gives way to the load, unless that's too long to show in any case.
  name = cut(column.name, if load.text.size < width { width - load.text.size } else { width / 2 })
  [
    Run { text: name, style: Style { bold: true } },
    Run { ..load, text: cut(load.text, width - tui.display_width(name)) },
  ]
}

// Returns how many of the cell's cards there's no room for.
fn Grid.draw_cell(self, edit frame: Frame, column: Band, lane: Band) -> Int {
  cell = @seen.cells[column.position][lane.position]
  has_cursor = @cursor.column == column.position and @cursor.lane == lane.position
  if has_cursor and cell.is_empty() {
    frame.put(column.start, lane.start + 1, " (empty)".pad_end(column.size), Style {
      reverse: true,
    })
  }

  visible = min((lane.size - 1) / @shape.rows, cell.size)
  first = if has_cursor { first_visible(cell.size, visible, @cursor.row) } else { 0 }
  for i in 0..visible {
    index = cell[first + i]
    is_selected = has_cursor and @cursor.row == first + i
    tile = Tile.new(@board.cards[index], @seen, @seen.suggestion?.index == index, is_selected)
    top = lane.start + lane_height(i, @shape)
    details_end = min(column.size, @row_end(top + @shape.rows - 1) - column.start)
    frame.put_frame(column.start, top, tile.draw(@shape, column.size, details_end))
  }

  cell.size - visible
}

// A lane's line has its name, and says how many cards are scrolled out of sight in each column.
fn Grid.label_lane(self, edit frame: Frame, lane: Band, hidden: [Int]) {
  end = @row_end(lane.start)
  title = cut(@board.layout.lanes[@board.layout.lane_order[lane.position]], end - 1)
  frame.put(0, lane.start, " {title} ", Style { color: :cyan, bold: true })
  var free = tui.display_width(title) + 2
  for i, column in @columns {
    if hidden[i] == 0 { continue }
    var count = "+{hidden[i]}"
    at = max(column.start + column.size - 2 - count.size, free)

    // A count that's pushed out of its column mustn't pass for the next one's.
    if at + count.size > column.start + column.size {
      count += " in {cut(@column_at(column).name, column.size)}"
    }

    frame.put(at - 1, lane.start, " {cut(count, end - at)} ", Style { bold: true })
    free = at + tui.display_width(count) + 1
  }
}
