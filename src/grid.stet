// Draws the board as a grid of columns and lanes.
import extra/tui { Frame, Style }
import ./layout { Layout }

const muted = Style { dim: true }

pub fn draw(edit frame: Frame, shown: Layout) {
  width = frame.columns / shown.column_order.size
  lane_height = max(frame.rows - 1, 0) / shown.lane_order.size
  for position, id in shown.column_order {
    column = shown.columns[id]
    heading = if column.limit is some(limit) {
      "{column.name} 0/{limit}"
    } else {
      "{column.name} 0"
    }

    frame.put(position * width + 1, 0, heading, Style { bold: true })
  }

  for position, id in shown.lane_order {
    top = 1 + position * lane_height
    frame.put(0, top, "─".repeat(frame.columns), muted)
    frame.put(1, top, " {shown.lanes[id]} ", Style { color: :cyan })
  }
}
