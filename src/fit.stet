// Fits text in a number of cells.
import extra/tui

// Ends in "…" if it's too long, or is empty if there's no room at all.
pub fn cut(text: Str, room: Int) -> Text {
  if room > 0 { tui.truncate(text, room) } else { "" }
}
