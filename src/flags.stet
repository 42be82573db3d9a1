// How a card's flags are shown. Each has a word and a mark, so that none depends on color.
import extra/tui { Color }
import ./board { Card }
import ./overview { Overview }

pub table Flag | mark: Str | color: Color {
  ready        | "✓"       | :green
  urgent       | "!"       | :red
  blocked      | "✗"       | :magenta
  old          | "*"       | :yellow
}

pub fn of(card: Card, seen: Overview) -> List<Flag> {
  Flag.all.filter(flag => match flag {
    :ready => card.history.is_ready()
    :urgent => card.is_urgent
    :blocked => card.is_blocked
    :old => seen.is_old(card)
  })
}

pub fn explain(flag: Flag, seen: Overview) -> Text {
  if flag is :old and seen.usual_days is some(days) { return "old: most took {days}d or less" }
  flag.name
}
