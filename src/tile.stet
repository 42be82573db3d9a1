// Draws one card. A tall tile has its details below its title, and a short one has them beside it:
//
//     →Export to CSV           →Export to C… ✓*15d
//       #3 15d ready old
import extra/tui { Frame, Run, Style }
import ./board { Card }
import ./fit { cut }
import ./flags { Flag }
import ./overview { Overview }

pub table Shape | rows: Size {
  tall          | 2
  short         | 1
}

// The title comes after a cell that's kept for the suggestion's arrow.
const arrow_width = 1

// How far in a tall tile's details begin, if its marks leave room for that.
const details_indent = 2

// The space between a short tile's title and its details.
const details_gap = 1

pub type Tile {
  card: read Card,
  days: Text,
  raised: List<Flag>,
  is_suggested: Bool,
  is_selected: Bool,
}

pub fn Tile.new(card: Card, seen: Overview, is_suggested: Bool, is_selected: Bool) -> Tile {
  days = "{card.history.days_on_tile(seen.layout, seen.today)}d"
  Tile { card, days, raised: flags.of(card, seen), is_suggested, is_selected }
}

// The details end by `details_end`, which is less than the width if an arrow will cover their row.
pub fn Tile.draw(self, shape: Shape, width: Int, details_end: Int) -> Frame {
  var frame = Frame.new((width, shape.rows))
  for row in 0..frame.rows { frame.put(0, row, " ".repeat(frame.columns), @plain()) }
  if @is_suggested {
    frame.put(0, 0, "→", Style { ..@plain(), color: :green, bold: true })
  }

  match shape {
    :tall => @draw_tall(edit frame, details_end)
    :short => @draw_short(edit frame, details_end)
  }

  frame
}

// The flags are in words if those fit, and otherwise in marks.
fn Tile.draw_tall(self, edit frame: Frame, details_end: Int) {
  indent = (details_end - @raised.size).clamp(0, details_indent)
  room = details_end - indent
  var details = [@figures("#{@card.id} {@days}")] + @words()
  if tui.row_width(details) > room {
    text = shorten("#{@card.id}", @days, room - @raised.size, not @raised.is_empty())
    details = [@figures(text)] + @marks(room)
  }

  frame.put_row(indent, 1, details)
  @put_title(edit frame, frame.columns)
}

// The marks get room first, then the days, and then the title. There's no number.
fn Tile.draw_short(self, edit frame: Frame, details_end: Int) {
  room = details_end - if @is_suggested { arrow_width } else { 0 }
  details = @marks(room) + [@figures(cut(@days, room - @raised.size))]
  details_start = details_end - tui.row_width(details)
  frame.put_row(details_start, 0, details)
  @put_title(edit frame, details_start - details_gap)
}

fn Tile.put_title(self, edit frame: Frame, end: Int) {
  style = Style { ..@plain(), dim: @card.history.is_finished() and not @is_selected }
  frame.put(arrow_width, 0, cut(@card.title, end - arrow_width), style)
}

fn Tile.plain(self) -> Style { Style { reverse: @is_selected } }

fn Tile.figures(self, take text: Text) -> Run {
  Run { text, style: Style { ..@plain(), dim: not @is_selected } }
}

fn Tile.flag_style(self, flag: Flag) -> Style {
  Style { ..@plain(), color: flag.color, bold: true }
}

fn Tile.words(self) -> List<Run> {
  @raised.map(flag => Run { text: " {flag.name}", style: @flag_style(flag) })
}

// Each mark takes one cell. If they don't all fit, the last cell has "…".
fn Tile.marks(self, room: Int) -> List<Run> {
  marks = @raised.map(flag => Run { text: flag.mark, style: @flag_style(flag) })
  if marks.size <= room { return marks }
  marks.first_items(max(room - 1, 0)) + [Run { text: cut("…", room) }]
}

// Fits a card's number and days in the room that its marks leave. The number gives way first.
fn shorten(number: Str, days: Str, room: Int, has_marks: Bool) -> Text {
  gap = if has_marks and room > 0 { " " } else { "" }
  parts = [cut(number, room - gap.size - " {days}".size), cut(days, room - gap.size)]
  parts.filter(part => not part.is_empty()).join(" ") + gap
}
