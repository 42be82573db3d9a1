// The columns and lanes of a board.
//
// A column's or a lane's id is its index in a list that only grows, so a card's history can still
// name a column that has been removed. A second list says which are shown, and in what order.
import json { Json }
import unicode
import ./refusal { Refusal }

pub type ColumnId = Size
pub type LaneId = Size
pub type Name = Text where not it.is_empty(), "can't be blank"
pub type Limit = Int where it >= 1, "must be at least 1"

// A card in this column is finished. It can be renamed, but it's always the last.
pub const done: ColumnId = 0

// Cards are worked on in a work column, and only wait in any other.
pub data Column { name: Name, limit: Limit? = none, is_work: Bool = false }

pub type Layout {
  pub readonly columns: List<Column>,
  pub readonly column_order: List<ColumnId>,
  pub readonly lanes: List<Name>,
  pub readonly lane_order: List<LaneId>,
}
  // There's a column to start in, and another to finish in, which always has room.
  claim @column_order.size >= 2 and @column_order[@column_order.size - 1] == done
  claim @columns.size > 0 and @columns[done].limit is none
  claim not @columns[done].is_work
  claim @lane_order.size >= 1
  // Whatever is shown exists, and is shown once.
  // allow(slow-guard): a team has a handful of these.
  claim every id in @column_order {
    id < @columns.size and @column_order.count(it => it == id) == 1
  }
  // allow(slow-guard): a team has a handful of these.
  claim every id in @lane_order { id < @lanes.size and @lane_order.count(it => it == id) == 1 }

pub Layout is Json

// What a new board starts with.
pub fn Layout.new() -> Layout {
  Layout {
    columns: [
      Column { name: "Done" },
      Column { name: "To do" },
      Column { name: "Doing", limit: 3, is_work: true },
      Column { name: "Review", limit: 2, is_work: true },
    ],
    column_order: [1, 2, 3, done],
    lanes: ["Features", "Fixes"],
    lane_order: [0, 1],
  }
}

pub fn Layout.is_work(self, id: ColumnId) -> Bool { @columns.get(id)?.is_work == true }

// One that has been removed doesn't count.
pub fn Layout.has_work_column(self) -> Bool {
  claim result == any id in @column_order { @columns[id].is_work }

  @column_order.any(id => @is_work(id))
}

// A new column or lane goes after the one that's named, though never after the last column.
// `from` and `seen` are what the user saw, and a swap names two neighbors as they were seen.
pub type LayoutChange =
  | add_column(Name, after: ColumnId)
  | rename_column(ColumnId, from: Name, to: Name)
  | set_limit(ColumnId, from: Limit?, to: Limit?)
  | set_work(ColumnId, Bool)
  | swap_columns(left: ColumnId, right: ColumnId)
  | remove_column(ColumnId, seen: Name)
  | add_lane(Name, after: LaneId)
  | rename_lane(LaneId, from: Name, to: Name)
  | swap_lanes(upper: LaneId, lower: LaneId)
  | remove_lane(LaneId, seen: Name)

// Whether the change would be allowed on a board with no cards.
pub spec fn may_change(layout: Layout, change: LayoutChange) -> Bool {
  columns = layout.column_order
  lanes = layout.lane_order
  match change {
    :add_column(_, id) => columns.has(id)
    :rename_column(id, from, _) => columns.has(id) and layout.columns[id].name == from
    :set_limit(id, from, _) => columns.has(id) and id != done and layout.columns[id].limit == from
    :set_work(id, _) => columns.has(id) and id != done
    :swap_columns(left, right) => is_just_before(columns, left, right) and right != done
    :remove_column(id, seen) =>
      columns.has(id) and layout.columns[id].name == seen and id != done and columns.size > 2
    :add_lane(_, id) => lanes.has(id)
    :rename_lane(id, from, _) => lanes.has(id) and layout.lanes[id] == from
    :swap_lanes(upper, lower) => is_just_before(lanes, upper, lower)
    :remove_lane(id, seen) => lanes.has(id) and layout.lanes[id] == seen and lanes.size > 1
  }
}

spec fn is_just_before(order: [Size], first: Size, second: Size) -> Bool {
  order.find(first) is some(i) and order.find(second) is some(j) and j == i + 1
}

// Whether `now` is `was` with this change and no other.
pub spec fn has_changed(was: Layout, now: Layout, change: LayoutChange) -> Bool {
  columns = match change {
    :add_column(name, _) =>
      now.columns == was.columns + [Column { name, limit: none, is_work: false }]
    :rename_column(id, _, name) => was.columns.get(id) is some(column)
      and now.columns == was.columns.with_item_at(id, Column { ..column, name })
    :set_limit(id, _, limit) => was.columns.get(id) is some(column)
      and now.columns == was.columns.with_item_at(id, Column { ..column, limit })
    :set_work(id, is_work) => was.columns.get(id) is some(column)
      and now.columns == was.columns.with_item_at(id, Column { ..column, is_work })
    else => now.columns == was.columns
  }

  column_order = match change {
    :add_column(_, after) => was.column_order.find(after) is some(at)
      and has_inserted(
        was.column_order,
        now.column_order,
        was.columns.size,
        if after == done { at } else { at + 1 },
      )
    :swap_columns(a, b) => has_swapped(was.column_order, now.column_order, a, b)
    :remove_column(id, _) => has_removed(was.column_order, now.column_order, id)
    else => now.column_order == was.column_order
  }

  lanes = match change {
    :add_lane(name, _) => now.lanes == was.lanes + [name]
    :rename_lane(id, _, name) =>
      id < was.lanes.size and now.lanes == was.lanes.with_item_at(id, name)
    else => now.lanes == was.lanes
  }

  lane_order = match change {
    :add_lane(_, after) => was.lane_order.find(after) is some(at)
      and has_inserted(was.lane_order, now.lane_order, was.lanes.size, at + 1)
    :swap_lanes(a, b) => has_swapped(was.lane_order, now.lane_order, a, b)
    :remove_lane(id, _) => has_removed(was.lane_order, now.lane_order, id)
    else => now.lane_order == was.lane_order
  }

  columns and column_order and lanes and lane_order
}

spec fn has_inserted(was: [Size], now: [Size], id: Int, at: Int) -> Bool {
  now.get(at) is some(found) and found == id and now.without(at) == was
}

spec fn has_swapped(was: [Size], now: [Size], a: Size, b: Size) -> Bool {
  was.find(a) is some(i)
    and was.find(b) is some(j)
    and now == was.with_item_at(i, b).with_item_at(j, a)
}

spec fn has_removed(was: [Size], now: [Size], id: Size) -> Bool {
  was.find(id) is some(at) and now == was.without(at)
}

// This knows nothing of the cards. `Board.arrange` sees that they still fit.
pub fn Layout.apply(edit self, change: LayoutChange) {
  claim @columns.size >= (old @columns).size
  claim succeeds == may_change(old self, change)
  claim if succeeds { has_changed(old self, self, change) }

  match change {
    :add_column(name, after) => {
      position = min(position_in(@column_order, after) + 1, @column_order.size - 1)
      @column_order.insert(position, @columns.size)
      @columns.push(Column { name })
    }
    :rename_column(id, from, to) => {
      _ = position_in(@column_order, id)
      if @columns[id].name != from { fail Refusal.outdated }
      @columns[id].name = to
    }
    :set_limit(id, from, to) => {
      _ = @unfinished_position(id)
      if @columns[id].limit != from { fail Refusal.outdated }
      @columns[id].limit = to
    }
    :set_work(id, is_work) => {
      if id == done { fail Refusal.done_is_not_work(@columns[done].name) }
      _ = position_in(@column_order, id)
      @columns[id].is_work = is_work
    }
    :swap_columns(left, right) => {
      position = @unfinished_position(left)
      if @unfinished_position(right) != position + 1 { fail Refusal.outdated }
      @column_order.swap(position, position + 1)
    }
    :remove_column(id, seen) => {
      if @columns.get(id)?.name != seen { fail Refusal.outdated }
      position = @unfinished_position(id)
      if @column_order.size == 2 { fail Refusal.last_column }
      _ = @column_order.remove(position)
    }
    :add_lane(name, after) => {
      @lane_order.insert(position_in(@lane_order, after) + 1, @lanes.size)
      @lanes.push(name)
    }
    :rename_lane(id, from, to) => {
      _ = position_in(@lane_order, id)
      if @lanes[id] != from { fail Refusal.outdated }
      @lanes[id] = to
    }
    :swap_lanes(upper, lower) => {
      position = position_in(@lane_order, upper)
      if position_in(@lane_order, lower) != position + 1 { fail Refusal.outdated }
      @lane_order.swap(position, position + 1)
    }
    :remove_lane(id, seen) => {
      position = position_in(@lane_order, id)
      if @lanes[id] != seen { fail Refusal.outdated }
      if @lane_order.size == 1 { fail Refusal.last_lane }
      _ = @lane_order.remove(position)
    }
  }
}

// Fails if a teammate has removed the column or lane.
fn position_in(order: [Size], id: Size) -> Size { order.find(id) else fail Refusal.outdated }

// The position of any column but the one for finished cards.
fn Layout.unfinished_position(self, id: ColumnId) -> Size {
  if id == done { fail Refusal.done_is_fixed(@columns[done].name) }
  position_in(@column_order, id)
}

// Returns what the user typed without the spaces around it, or none if nothing in it can be seen.
// That isn't a rule of `Name`, since a file that already has such a name still has to open.
pub fn parse_name(typed: Str) -> Name? {
  if typed.chars.all(is_invisible) { return none }
  Name.of(unicode.trim(typed))
}

fn is_invisible(char: Char) -> Bool {
  char.is_space() or unicode.char_width(char) == 0 or unicode.is_default_ignorable(char)
}

expect parse_name("  Code review ") == "Code review"
expect parse_name(" \u{a0}") is none
