// The columns and lanes of a board.
//
// A column's or a lane's id is its index in a list that only grows, so a card's history can still
// name a column that has been removed. A second list says which are shown, and in what order.
import json { Json }
import unicode

pub type ColumnId = Size
pub type LaneId = Size
pub type Name = Text where not it.is_empty(), "can't be blank"
pub type Limit = Int where it >= 1, "must be at least 1"

// A card in this column is finished. It can be renamed, but it's always the last.
pub const done: ColumnId = 0

pub data Column { name: Name, limit: Limit? = none }

pub type Layout {
  pub readonly columns: List<Column>,
  pub readonly column_order: List<ColumnId>,
  pub readonly lanes: List<Name>,
  pub readonly lane_order: List<LaneId>,
}
  // There's a column to start in, and another to finish in, which always has room.
  claim @column_order.size >= 2 and @column_order[@column_order.size - 1] == done
  claim @columns.size > 0 and @columns[done].limit is none
  claim @lane_order.size >= 1
  // Whatever is shown exists, and is shown once.
  // allow(slow-guard): a team has a handful of these.
  claim every id in @column_order {
    id < @columns.size and @column_order.count(it => it == id) == 1
  }
  // allow(slow-guard): a team has a handful of these.
  claim every id in @lane_order { id < @lanes.size and @lane_order.count(it => it == id) == 1 }

pub Layout is Json

// What a new board starts with.
pub fn Layout.new() -> Layout {
  Layout {
    columns: [
      Column { name: "Done" },
      Column { name: "To do" },
      Column { name: "Doing", limit: 3 },
      Column { name: "Review", limit: 2 },
    ],
    column_order: [1, 2, 3, done],
    lanes: ["Features", "Fixes"],
    lane_order: [0, 1],
  }
}

// Returns what the user typed without the spaces around it, or none if that leaves nothing.
pub fn parse_name(typed: Str) -> Name? { Name.of(unicode.trim(typed)) }

expect parse_name("  Code review ") == "Code review"
expect parse_name(" \u{a0}") is none
