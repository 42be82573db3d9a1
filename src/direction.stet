import extra/term_ui as ui
import extra/tui { Key }

// An arrow or its letter moves the cursor, and with Shift it carries the card along.
pub table Direction | arrow: Key | letter: Char | capital: Char | columns: Int | rows: Int {
  left              | :left      | 'h'          | 'H'           | -1           | 0
  down              | :down      | 'j'          | 'J'           | 0            | 1
  up                | :up        | 'k'          | 'K'           | 0            | -1
  right             | :right     | 'l'          | 'L'           | 1            | 0
}

pub fn Direction.is_stepped(self) -> Bool { ui.is_pressed(@arrow) or ui.is_pressed(:char(@letter)) }

pub fn Direction.is_carried(self) -> Bool {
  ui.is_pressed(@arrow, mods: :shift) or ui.is_pressed(:char(@capital))
}

// Returns the row that's selected after any key that goes up or down a list.
pub fn step_in_list(row: Size, count: Size) -> Size {
  for way in [Direction.up, Direction.down] {
    if 0 <= row + way.rows < count and way.is_stepped() { return row + way.rows }
  }

  row
}
